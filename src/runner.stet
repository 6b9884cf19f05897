// Runs all the stages at once, and stands between them. No stage is connected to another, so every
// line goes through here and onto a tape.
import net
import tasks
import ./comments { CommentRule, has_no_comments, without_comments }
import ./inboxes { AllInboxes, Inboxes }
import ./limits { Limits, fits }
import ./lines { Lines, end_last_line, ends_at_line_end }
import ./logs { StageLog, while_logging }
import ./pipeline { Destination, Pipe, Pipeline, may_have_comments, pipes_to }
import ./processes { CannotStart, Leftovers }
import ./run_folder { RunFolder }
import ./traffic { Overrun, StageRun, Tape, Traffic, omits_just_comments }

// The pipes that have gone over a limit, in the order that they were seen to.
type OverrunLog { all: List<Overrun> = [], changed: tasks.Notify }

shared port Overruns = OverrunLog { add, first_of, is_empty }

fn OverrunLog.add(edit self, take overrun: Overrun) {
  @all.push(overrun)
  @changed.wake_all()
}

fn OverrunLog.is_empty(self) -> Bool { @all.is_empty() }

fn OverrunLog.first_of(self, stage: Int) -> Overrun? {
  @all.first_where(overrun => overrun.pipe == :main(stage) or overrun.pipe == :reject(stage))
}

// The stages' logs go in the run's `folder`. If the task is canceled, or a pipe goes over a limit,
// this stops the stages and returns what it has seen so far.
pub fn run(plan: Pipeline, take input: Lines, folder: RunFolder, limits: Limits) -> Traffic {
  claim if succeeds {
    result.input == input and result.runs.size == plan.stages.size
  }

  claim if succeeds {
    every at, found in result.runs {
      any run_stage(_, stage, _, _, _) returned seen { stage == at and seen.run == found }
    }
  }

  // The audit, the batch and the rejects are made from these tapes.
  claim if succeeds {
    every at, found in result.runs {
      omits_just_comments(found.main, plan.stages[at].may_comment, input)
        and omits_just_comments(found.reject, plan.stages[at].may_comment, input)
    }
  }

  claim before relay(_, _, _, _, given) { given == limits }

  leftovers = Leftovers.adopt() catch reason {
    fail CannotStart { stage: plan.stages[0].name, reason }
  }

  logs = plan.stages.map(stage => StageLog.open(folder, stage))
  comment_rule = CommentRule.of(input)
  changed = tasks.Notify.new()
  with Inboxes = AllInboxes.new(plan), Overruns = OverrunLog { changed } {
    Inboxes.deliver(plan.end_of(:input), input)
    Inboxes.close_pipe(plan.end_of(:input))
    runs = while_logging(
      logs,
      () => tasks.cancel_when(
        () => {
          ended = tasks.map_index(
            plan.stages.size,
            at => run_stage(plan, at, comment_rule, logs[at], limits),
          )

          // What `run_stage` claims of one stage's comments holds for them all.
          prove every at, seen in ended {
            omits_just_comments(seen.run.main, plan.stages[at].may_comment, input)
              and omits_just_comments(seen.run.reject, plan.stages[at].may_comment, input)
          }

          if tasks.is_canceled() { leftovers.stop() }
          ended.map(each => each.run)
        },
        () => {
          _ = changed.wait_until(forever, () => not Overruns.is_empty())
        },
      ),
    )

    Traffic { input, runs }
  }
}

// A stopped stage's `input` is kept open until what it left behind is stopped too.
type EndedStage { run: StageRun, input: net.Conn }

fn run_stage(
  plan: Pipeline,
  at: Int,
  comment_rule: CommentRule,
  log: StageLog,
  limits: Limits,
) -> EndedStage {
  claim if succeeds {
    relay(pipe: :main(at)) returned result.run.main
      and relay(pipe: :reject(at)) returned result.run.reject
  }

  claim if succeeds {
    omits_just_comments(result.run.main, plan.stages[at].may_comment, comment_rule.input)
      and omits_just_comments(result.run.reject, plan.stages[at].may_comment, comment_rule.input)
  }

  claim before feed(_, fed) { fed == at }

  stage = plan.stages[at]

  // A cancel would make the start fail. The stage is stopped below instead, like the others.
  (child, input, reject_pipe) = tasks.uncanceled(forever, () => processes.start(stage, log.its_end))
  Net.close(log.its_end)
  input_id = input.id()
  main_pipe = processes.main_pipe_of(child)

  // The pipes are read until they close, even after the command has exited, since a process that it
  // left behind may have more to write. Once they have, no more input can make a difference.
  (main, reject) = tasks.cancel_when(
    () => tasks.all(
      () => relay(main_pipe, :main(at), plan, comment_rule, limits),
      () => relay(reject_pipe, :reject(at), plan, comment_rule, limits),
    ),
    () => {
      feed(input_id, at)
      _ = tasks.sleep(forever)
    },
  )

  // A stage that's about to be stopped keeps its input open, or it could take a part for the whole.
  if main.is_closed and reject.is_closed { Net.close(input) }
  EndedStage {
    run: StageRun { main, reject, ending: processes.finish(child), overrun: Overruns.first_of(at) },
    input,
  }
}

// Returns when the stage has had all its lines, or has stopped reading them.
fn feed(input: net.ConnId, at: Int) {
  // Each delivery is written once, before the next is asked for.
  claim before inboxes.next(stage) {
    stage == at and Net.write.calls.size == inboxes.next.calls.size
  }

  claim before Net.write(_, bytes) {
    last inboxes.next returned some(:lines(lines)) and bytes == lines
  }

  claim before Net.close(_) { last inboxes.next returned some(:end) }

  while inboxes.next(at) is some(delivery) {
    :lines(lines) = delivery else return Net.close(input)
    if Net.write(input, lines) is not :sent { return }
  }
}

// Records what comes out of a pipe, and passes it on a whole line at a time.
fn relay(
  source: net.Conn,
  pipe: Pipe,
  plan: Pipeline,
  comment_rule: CommentRule,
  limits: Limits,
) -> Tape {
  // It passes on exactly what's on the tape, to the place where the audit will look for it.
  claim Inboxes.deliver.calls.flat_map(call => call.args.lines) == result.bytes
  claim before Inboxes.deliver(to, lines) {
    pipes_to(to, plan.stages, plan.stages.size).has(pipe)
      and ends_at_line_end(lines)
      and Inboxes.close_pipe never called
  }

  // No comment is ever passed on, and nothing else is held back.
  claim omits_just_comments(result, may_have_comments(pipe, plan.stages), comment_rule.input)
  claim before Inboxes.deliver(_, lines) {
    if may_have_comments(pipe, plan.stages) { has_no_comments(lines, comment_rule.input) }
  }

  // A pipe counts as closed exactly when the system has said so, and is read until then, a stop or
  // a limit.
  claim result.is_closed == Net.read returned :closed
  claim result.is_closed
    or last Net.read returned :timed_out | :canceled
    or last Limits.first_excess returned some(_)
  claim Inboxes.close_pipe.calls.size == if result.is_closed { 1 } else { 0 }
  claim before Inboxes.close_pipe(to) { pipes_to(to, plan.stages, plan.stages.size).has(pipe) }

  // It only reads on while all that it has read fits, so a pipe that goes over is never seen to
  // close.
  claim before Net.read(_, held, _) {
    fits(held, limits)
      and held.size == Net.read.calls.sum(call => if call.result is :ok(n) { n } else { 0 })
  }

  // A pipe that goes over is always reported, which stops the run.
  claim Overruns.add called == Limits.first_excess returned some(_)

  to = plan.end_of(pipe)
  may_comment = plan.allows_comments(pipe)
  var bytes = List<u8>(), delivered = 0, newlines = 0
  proof comments.pieces_join([], [], comment_rule.input)
  loop {
    invariant 0 <= delivered <= bytes.size
    invariant ends_at_line_end(bytes[..delivered])
    invariant Inboxes.deliver.calls.flat_map(call => call.args.lines)
      == if may_comment {
        without_comments(bytes[..delivered], comment_rule.input)
      } else {
        bytes[..delivered]
      }

    invariant Inboxes.close_pipe.calls.size == 0 and not Net.read returned :closed
    invariant fits(bytes, limits) and newlines == bytes.count_of('\n')
    invariant bytes.size == Net.read.calls.sum(call => if call.result is :ok(n) { n } else { 0 })

    searched = bytes.size
    match Net.read(source, edit bytes, 1 << 16) {
      :ok(_) => {
        excess = limits.first_excess(bytes, searched, edit newlines)
        fitting = excess?.at else bytes.size
        if bytes[searched..fitting].find_last('\n') is some(at) {
          proof comments.pieces_join(
            bytes[..delivered],
            bytes[delivered..searched + at + 1],
            comment_rule.input,
          )
          pass_on(to, bytes[delivered..searched + at + 1], may_comment, comment_rule)
          delivered = searched + at + 1
        }

        if excess is some(found) {
          Overruns.add(Overrun { pipe, limit: found.limit })

          // Wait for the stop, or the run could end first and leave processes running.
          _ = tasks.sleep(forever)
          break
        }
      }
      :closed => {
        end_last_line(edit bytes)
        proof comments.pieces_join(bytes[..delivered], bytes[delivered..], comment_rule.input)
        pass_on(to, bytes[delivered..], may_comment, comment_rule)
        Inboxes.close_pipe(to)
        return Tape.of(bytes, may_comment, comment_rule, is_closed: true)
      }
      :timed_out | :canceled => break
      :malformed => panic("only this task reads or closes the pipe")
    }
  }

  bytes.truncate(delivered)  // Half a line could look like an altered amount.
  Tape.of(bytes, may_comment, comment_rule, is_closed: false)
}

fn pass_on(to: Destination, lines: [u8], may_comment: Bool, comment_rule: CommentRule) {
  proved require ends_at_line_end(lines)

  if may_comment {
    Inboxes.deliver(to, comments.remove(lines, comment_rule))
  } else {
    Inboxes.deliver(to, lines)
  }
}
