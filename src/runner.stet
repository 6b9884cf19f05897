// Runs all the stages at once, and stands between them. No stage is connected to another, so every
// line goes through a relay and onto a tape.
import net
import tasks
import ./comments { CommentRule }
import ./inboxes { AllInboxes, Inboxes }
import ./limits { Limits }
import ./lines { Lines }
import ./logs { StageLog, while_logging }
import ./overruns { OverrunLog, Overruns }
import ./pipeline { Pipeline }
import ./processes { CannotStart, Leftovers }
import ./relay { feed, relay }
import ./run_folder { RunFolder }
import ./traffic { StageRun, Traffic, omits_just_comments }

// The stages' logs go in the run's `folder`. If the task is canceled, or a pipe goes over a limit,
// this stops the stages and returns what it has seen so far.
pub fn run(plan: Pipeline, take input: Lines, folder: RunFolder, limits: Limits) -> Traffic {
  claim if succeeds {
    result.input == input and result.runs.size == plan.stages.size
  }

  claim if succeeds {
    every at, found in result.runs {
      any run_stage(_, stage, _, _, _) returned seen { stage == at and seen.run == found }
    }
  }

  // The audit, the batch and the rejects are made from these tapes.
  claim if succeeds {
    every at, found in result.runs {
      omits_just_comments(found.main, plan.stages[at].may_comment, input)
        and omits_just_comments(found.reject, plan.stages[at].may_comment, input)
    }
  }

  claim before relay(_, _, _, _, given) { given == limits }

  leftovers = Leftovers.adopt() catch reason {
    fail CannotStart { stage: plan.stages[0].name, reason }
  }

  logs = plan.stages.map(stage => StageLog.open(folder, stage))
  comment_rule = CommentRule.of(input)
  with Inboxes = AllInboxes.new(plan), Overruns = OverrunLog.new() {
    Inboxes.deliver(plan.end_of(:input), input)
    Inboxes.close_pipe(plan.end_of(:input))
    runs = while_logging(
      logs,
      () => tasks.cancel_when(
        () => {
          ended = tasks.map_index(
            plan.stages.size,
            at => run_stage(plan, at, comment_rule, logs[at], limits),
          )

          // What `run_stage` claims of one stage's comments holds for them all.
          prove every at, seen in ended {
            omits_just_comments(seen.run.main, plan.stages[at].may_comment, input)
              and omits_just_comments(seen.run.reject, plan.stages[at].may_comment, input)
          }

          if tasks.is_canceled() { leftovers.stop() }
          ended.map(each => each.run)
        },
        () => overruns.wait_for_first(),
      ),
    )

    Traffic { input, runs }
  }
}

// A stopped stage's `input` is kept open until what it left behind is stopped too.
type EndedStage { run: StageRun, input: net.Conn }

fn run_stage(
  plan: Pipeline,
  at: Int,
  comment_rule: CommentRule,
  log: StageLog,
  limits: Limits,
) -> EndedStage {
  claim if succeeds {
    relay(pipe: :main(at)) returned result.run.main
      and relay(pipe: :reject(at)) returned result.run.reject
  }

  claim if succeeds {
    omits_just_comments(result.run.main, plan.stages[at].may_comment, comment_rule.input)
      and omits_just_comments(result.run.reject, plan.stages[at].may_comment, comment_rule.input)
  }

  claim before feed(_, fed) { fed == at }

  stage = plan.stages[at]

  // A cancel would make the start fail. The stage is stopped below instead, like the others.
  (child, input, reject_pipe) = tasks.uncanceled(forever, () => processes.start(stage, log.its_end))
  Net.close(log.its_end)
  input_id = input.id()
  main_pipe = processes.main_pipe_of(child)

  // The pipes are read until they close, even after the command has exited, since a process that it
  // left behind may have more to write. Once they have, no more input can make a difference.
  (main, reject) = tasks.cancel_when(
    () => tasks.all(
      () => relay(main_pipe, :main(at), plan, comment_rule, limits),
      () => relay(reject_pipe, :reject(at), plan, comment_rule, limits),
    ),
    () => {
      feed(input_id, at)
      _ = tasks.sleep(forever)
    },
  )

  // A stage that's about to be stopped keeps its input open, or it could take a part for the whole.
  if main.is_closed and reject.is_closed { Net.close(input) }
  EndedStage {
    run: StageRun { main, reject, ending: processes.finish(child), overrun: Overruns.first_of(at) },
    input,
  }
}
