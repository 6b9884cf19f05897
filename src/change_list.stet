// Every change of a run, allowed or not, for its auditors.
import ./changes
import ./journey
import ./pipeline { Pipeline }
import ./report
import ./run_folder { Release }
import ./traffic { Traffic }

pub fn text(plan: Pipeline, seen: Traffic, release: Release) -> Text {
  var out = "", allowed = 0, forbidden = 0
  for at, stage in plan.stages {
    for change in changes.made(plan.watched, seen.sent_to(:stage(at), plan), seen.runs[at]) {
      out.add("{stage.name} changed {report.change_text(change)}")
      if stage.may_change.has(change.field) {
        allowed += 1
        out.add("\n")
      } else {
        forbidden += 1
        out.add(" (not allowed)\n")
      }
    }
  }

  out.add("{allowed} allowed and {forbidden} not allowed. {journey.release_text(release)}\n")
  out
}
