// What was seen of a run: the bytes in each pipe, and how each stage ended.
import ./comments { has_no_comments, without_comments }
import ./limits { Limit }
import ./lines { Lines, ends_at_line_end, ends_inside_line }
import ./pipeline { Destination, Pipe, Pipeline, pipes_to }
import ./records { records_in, unreadable_in }

// All that came out of one pipe. It's closed if every process that could write to the pipe had let
// go of it. One that went over a limit has only the lines that fit, and is never closed.
pub data Tape {
  bytes: Lines = [],  // What went on from the pipe, which leaves out any comments.
  is_closed: Bool = false,
  with_comments: Lines? = none,  // All that was written, if the stage may comment.
}

pub spec fn written_on(tape: Tape) -> [u8] {
  if tape.with_comments is some(written) { written } else { tape.bytes }
}

// All that was written went on, apart from the comments of a stage that may comment.
pub spec fn omits_just_comments(tape: Tape, may_comment: Bool, input: [u8]) -> Bool {
  opaque
  if may_comment {
    tape.bytes == without_comments(written_on(tape), input) and has_no_comments(tape.bytes, input)
  } else {
    tape.bytes == written_on(tape)
  }
}

pub fn Tape.as_written(self) -> [u8] {
  if @with_comments is some(written) { written } else { @bytes }
}

// A stage is `stopped` if it was still running when the run was cut short.
pub type Ending = exited(Int) | killed(Int) | stopped

pub data Overrun { pipe: Pipe, limit: Limit }

// `overrun` is the first of the stage's pipes to go over a limit. It's only kept for the report.
pub data StageRun { main: Tape, reject: Tape, ending: Ending, overrun: Overrun? = none }

pub fn StageRun.outputs_closed(self) -> Bool { @main.is_closed and @reject.is_closed }

// `runs` is in the order of the pipeline's stages.
pub data Traffic { input: Lines, runs: List<StageRun> }

// Claims use these three, and not the code's own routing, so that a slip there can't change them
// too.
pub spec fn carried_by(pipe: Pipe, seen: Traffic) -> [u8] {
  match pipe {
    :input => seen.input
    :main(at) => if seen.runs.get(at) is some(run) { run.main.bytes } else { [] }
    :reject(at) => if seen.runs.get(at) is some(run) { run.reject.bytes } else { [] }
  }
}

pub spec fn written_in(pipe: Pipe, seen: Traffic) -> [u8] {
  match pipe {
    :input => seen.input
    :main(at) => if seen.runs.get(at) is some(run) { written_on(run.main) } else { [] }
    :reject(at) => if seen.runs.get(at) is some(run) { written_on(run.reject) } else { [] }
  }
}

pub spec fn routed_to(place: Destination, plan: Pipeline, seen: Traffic) -> [u8] {
  pipes_to(place, plan.stages, plan.stages.size).flat_map(pipe => carried_by(pipe, seen))
}

pub fn Traffic.bytes_in(self, pipe: Pipe) -> [u8] {
  claim result == carried_by(pipe, self)

  match pipe {
    :input => @input
    :main(at) => @runs[at].main.bytes
    :reject(at) => @runs[at].reject.bytes
  }
}

// Only the saved copy of a pipe has its comments.
pub fn Traffic.written_to(self, pipe: Pipe) -> [u8] {
  claim result == written_in(pipe, self)

  match pipe {
    :input => @input
    :main(at) => @runs[at].main.as_written()
    :reject(at) => @runs[at].reject.as_written()
  }
}

// A stage answers for all that was sent its way, even if it stopped reading before the end.
pub fn Traffic.sent_to(self, place: Destination, plan: Pipeline) -> List<u8> {
  claim result == routed_to(place, plan, self)

  var sent = List<u8>()
  for pipe in plan.pipes_into(place) { sent.extend(@bytes_in(pipe)) }
  sent
}

pub data BadInput { message: Text }

// Every line is a whole claim, with its own number.
pub spec fn can_be_followed(input: [u8]) -> Bool {
  claims = records_in(input)
  unreadable_in(input).size == 0
    and (every record in claims { record.item == "" })
    and every j in 0..claims.size {
      every i in 0..j { claims[i].number != claims[j].number }
    }
}

pub fn check_input(input: [u8]) {
  claim succeeds == (ends_at_line_end(input) and can_be_followed(input))

  // This comes first, since the cut would explain whatever else is wrong with that line.
  if ends_inside_line(input) {
    position = input.count(byte => byte == '\n') + 1
    fail BadInput {
      message: "line {position}: it has no newline at its end, so the file may be cut short",
    }
  }

  contents = records.parse(input)
  if contents.bad_lines.first() is some(line) {
    fail BadInput { message: "line {line.position}: {line.flaw.message}" }
  }

  var numbers = Set<Text>()
  for record in contents.records {
    if not record.is_whole() {
      fail BadInput { message: "claim {record.number} is already split: its ITEM has to be empty" }
    }

    if not numbers.add(record.number) {
      fail BadInput { message: "claim {record.number} is there more than once" }
    }
  }
}
