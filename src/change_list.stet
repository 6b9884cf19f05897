// Every change of a run, allowed or not, for its auditors.
import ./changes { Change, described, differences_across }
import ./journey
import ./pipeline { Pipeline }
import ./report
import ./run_folder { Release }
import ./traffic { Traffic, routed_to }

pub fn text(plan: Pipeline, seen: Traffic, release: Release) -> Text {
  var out = "", allowed = 0, forbidden = 0
  for at, stage in plan.stages {
    for change in made_by(at, plan, seen) {
      out.add("{stage.name} changed {report.change_text(change)}")
      if stage.may_change.has(change.field) {
        allowed += 1
        out.add("\n")
      } else {
        forbidden += 1
        out.add(" (not allowed)\n")
      }
    }
  }

  out.add("{allowed} allowed and {forbidden} not allowed. {journey.release_text(release)}\n")
  out
}

fn made_by(stage: Int, plan: Pipeline, seen: Traffic) -> List<Change> {
  claim described(result)
    == differences_across(plan.watched, routed_to(:stage(stage), plan, seen), seen.runs[stage])

  changes.made(plan.watched, seen.sent_to(:stage(stage), plan), seen.runs[stage])
}
