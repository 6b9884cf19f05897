// What was seen of a run: the bytes in each pipe, and how each stage ended.
import ./pipeline { Destination, Pipe, Pipeline }
import ./records { records_in, unreadable_in }

// All that came out of one pipe, as whole lines that each end in a newline. It's closed if every
// process that could write to the pipe had let go of it.
pub data Tape { bytes: List<u8> = [], is_closed: Bool = false }

// A stage is `stopped` if it was still running when the run was cut short.
pub type Ending = exited(Int) | killed(Int) | stopped

pub data StageRun { main: Tape, reject: Tape, ending: Ending }

pub fn StageRun.outputs_closed(self) -> Bool { @main.is_closed and @reject.is_closed }

// `runs` is in the order of the pipeline's stages.
pub data Traffic { input: List<u8>, runs: List<StageRun> }

pub fn Traffic.bytes_in(self, pipe: Pipe) -> [u8] {
  match pipe {
    :input => @input
    :main(at) => @runs[at].main.bytes
    :reject(at) => @runs[at].reject.bytes
  }
}

// A stage answers for all that was sent its way, even if it stopped reading before the end.
pub fn Traffic.sent_to(self, place: Destination, plan: Pipeline) -> List<u8> {
  var sent = List<u8>()
  for pipe in plan.pipes_into(place) { sent.extend(@bytes_in(pipe)) }
  sent
}

// Ends a last line that has no newline, so that it can't run into a line from another pipe.
pub fn end_last_line(edit bytes: List<u8>) {
  if bytes.last() is some(last) and last != '\n' { bytes.push('\n') }
}

pub data BadInput { message: Text }

// Every line is a whole claim, with its own number.
pub spec fn can_be_followed(input: [u8]) -> Bool {
  claims = records_in(input)
  unreadable_in(input).size == 0
    and (every record in claims { record.item == "" })
    and every j in 0..claims.size {
      every i in 0..j { claims[i].number != claims[j].number }
    }
}

pub fn check_input(input: [u8]) {
  claim succeeds == can_be_followed(input)

  contents = records.parse(input)
  if contents.bad_lines.first() is some(line) {
    fail BadInput { message: "line {line.position}: {line.flaw.message}" }
  }

  var numbers = Set<Text>()
  for record in contents.records {
    if not record.is_whole() {
      fail BadInput { message: "claim {record.number} is already split: its ITEM has to be empty" }
    }

    if not numbers.add(record.number) {
      fail BadInput { message: "claim {record.number} is there more than once" }
    }
  }
}
