// Puts an audit into words.
import unicode
import ./audit { Audit, StageAudit, Totals }
import ./balance { Fault }
import ./changes { Change }
import ./escapes
import ./pipeline { Pipeline }
import ./records { BadLine, Record }
import ./shares { WrongShare }
import ./traffic { Ending, Overrun }

// A table of all the stages, and then up to `max_problems` problems for each one that isn't clean,
// or for the batch.
pub fn text(plan: Pipeline, audited: Audit, max_problems: Size) -> Text {
  var out = summary(plan, audited.stages)
  for at, stage in audited.stages {
    if stage.is_clean() { continue }
    out.add(section(plan.stages[at].name, stage, at_most(max_problems, problems(stage))))
  }

  if not audited.wrong_shares.is_empty() {
    lines = audited.wrong_shares.map(wrong => wrong_share_text(wrong))
    out.add(listing("Every stage balances, but", at_most(max_problems, lines)))
  }

  out
}

fn at_most(max_problems: Size, take lines: List<Text>) -> List<Text> {
  left_out = lines.size - max_problems
  if left_out > 0 {
    lines.truncate(max_problems)
    lines.push("and {left_out} more, which the saved report lists")
  }

  lines
}

// How a stage ended, with these lines below it.
pub fn section(name: Str, stage: StageAudit, lines: [Text]) -> Text {
  listing("{name} {outcome(stage)}", lines)
}

fn listing(heading: Str, lines: [Text]) -> Text {
  var out = "\n{heading}{if lines.is_empty() { "." } else { ":" }}\n"
  for line in lines { out.add("  {line}\n") }
  out
}

fn summary(plan: Pipeline, stages: [StageAudit]) -> Text {
  var rows: List<List<Text>> = [["stage", "in", "cents", "main", "cents", "reject", "cents", ""]]
  for at, stage in stages {
    figures = [stage.entered, stage.passed, stage.rejected].flat_map(each => cells(each))
    rows.push([plan.stages[at].name] + figures + [verdict(stage)])
  }

  unicode.format_table(rows, [:left, :right, :right, :right, :right, :right, :right])
}

fn cells(totals: Totals) -> List<Text> { ["{totals.records}", "{totals.cents}"] }

fn verdict(stage: StageAudit) -> Text {
  if stage.is_clean() { return "balanced" }
  if stage.ending is :stopped or not stage.outputs_closed { return "UNFINISHED" }
  if stage.ending is :exited(0) { "UNBALANCED" } else { "FAILED" }
}

fn outcome(stage: StageAudit) -> Text {
  ended = ending_text(stage.ending)
  if stage.outputs_closed { ended } else { "{ended} with an output still open" }
}

fn ending_text(ending: Ending) -> Text {
  match ending {
    :exited(0) => "exited successfully"
    :exited(code) => "exited with code {code}"
    :killed(signal) => "was killed by signal {signal}"
    :stopped => "was stopped"
  }
}

// One line for each thing that's wrong with the stage's records.
pub fn problems(stage: StageAudit) -> List<Text> {
  var lines = List<Text>()
  if stage.overrun is some(overrun) { lines.push(overrun_text(overrun)) }
  unsettled = stage.discrepancies.count((_, faults) => faults.has(:unsettled))
  if unsettled > 0 {
    lines.push("unsettled: {unsettled.with_noun("claim", "claims")} had yet to come out in full")
  }

  for number, faults in stage.discrepancies {
    has_extras = faults.any(fault => fault is :doubled(_))
    lines.append(faults.filter_map(fault => fault_text(number, fault, has_extras)))
  }

  for record in stage.forbidden_rejects {
    lines.push("not allowed: {subject(record)} was rejected")
  }

  lines.append(stage.bad_main_lines.map(line => bad_line_text("main", line)))
  lines.append(stage.bad_reject_lines.map(line => bad_line_text("reject", line)))
  lines.append(stage.forbidden_changes.map(change => "changed: {change_text(change)}"))
  lines
}

fn overrun_text(overrun: Overrun) -> Text {
  pipe = if overrun.pipe is :reject(_) { "reject" } else { "main" }
  option = match overrun.limit {
    :lines(most) => "--max-lines {most}"
    :bytes(most) => "--max-bytes {most}"
  }

  "over the limit: its {pipe} pipe went past {option}"
}

// Unsettled claims are only counted, since nothing is known against them.
fn fault_text(number: Str, fault: Fault, has_extras: Bool) -> Text? {
  match fault {
    :missing(record) => "missing: {subject(record)} went in and never came out"
    :doubled(record) => "doubled: an extra {subject(record)} came out"
    :invented(record) => "invented: {subject(record)} came out and never went in"
    :altered(from, to) => "altered: {subject(from)} came out as {to.cents} cents"
    :bad_total(claimed, itemized) => {
      caveat = if has_extras { " without the extras" } else { "" }
      "bad split: the items of {number} add up to {itemized} cents{caveat}, not {claimed}"
    }
    :forbidden_split => "not allowed: {number} was split"
    :unsettled => none
  }
}

fn wrong_share_text(wrong: WrongShare) -> Text {
  "wrong share: {subject(wrong.whole)} has {wrong.share} cents in the batch"
}

pub fn change_text(change: Change) -> Text {
  values = "from \"{escapes.text(change.from)}\" to \"{escapes.text(change.to)}\""
  "{change.field} of {subject(change.record)} {values}"
}

fn subject(record: Record) -> Text {
  item = if record.is_whole() { "" } else { " \"{record.item}\"" }
  "{record.number}{item} ({record.cents} cents)"
}

fn bad_line_text(pipe: Str, line: BadLine) -> Text {
  shown = escapes.text(quoted_part(line.bytes))
  "unreadable: \"{shown}\" in its {pipe} pipe: {line.flaw.message}"
}

const max_quoted_bytes = 60

// A character that was cut in two would be shown as bytes that aren't UTF-8.
fn quoted_part(line: [u8]) -> [u8] {
  for at in max_quoted_bytes - 3..max_quoted_bytes {
    if line.decode_char(at) is some((_, size)) and at + size > max_quoted_bytes {
      return line[..at]
    }
  }

  line.first_items(max_quoted_bytes)
}
