// The lines on their way to each stage. They wait here until the stage reads them, so a stage that
// hangs doesn't hold up the ones before it, and is the first that a report shows as unfinished.
import tasks
import ./lines { ends_at_line_end, line_of, without_return }
import ./pipeline { Destination, Pipeline, pipes_to }

type Inbox { lines: List<u8> = [], open_pipes: Int, changed: tasks.Notify }
  // A stage may add a field to each line that it reads, which would make an empty one unreadable.
  claim has_no_empty_lines(@lines) and ends_at_line_end(@lines)

// No line ends, by LF or by CR LF, where it begins.
spec fn has_no_empty_lines(bytes: [u8]) -> Bool {
  every at, byte in bytes {
    if at == 0 or bytes[at - 1] == '\n' {
      byte != '\n' and not (byte == '\r' and bytes.get(at + 1) == '\n')
    }
  }
}

// Each line that isn't empty keeps its exact bytes, and its ending.
spec fn filled_lines(parts: [List<u8>]) -> [u8] {
  parts.flat_map(part => if without_return(part).size == 0 { [] } else { part + ['\n'] })
}

fn without_empty_lines(lines: [u8]) -> List<u8> {
  claim result == filled_lines(lines.parts('\n'))
  claim has_no_empty_lines(result) and ends_at_line_end(result)

  var kept = List<u8>()
  for raw_line in lines.split('\n') {
    if not line_of(raw_line).is_empty() {
      kept.extend(raw_line)
      kept.push('\n')
    }
  }

  kept
}

pub type AllInboxes { by_stage: List<Inbox> }

pub shared port Inboxes = AllInboxes { deliver, close_pipe, collect, changes }

pub fn AllInboxes.new(plan: Pipeline) -> AllInboxes {
  claim result.by_stage.size == plan.stages.size
  claim every at, inbox in result.by_stage {
    inbox.lines.size == 0
      and inbox.open_pipes == pipes_to(:stage(at), plan.stages, plan.stages.size).size
  }

  AllInboxes {
    by_stage: List.filled_by(plan.stages.size, at => {
      Inbox { open_pipes: plan.pipes_into(:stage(at)).size, changed: tasks.Notify.new() }
    }),
  }
}

// `lines` have to be whole, since other pipes may lead to the same place. The batch and the rejects
// have no inbox: they're made from the tapes, after the audit, and so keep their empty lines.
pub fn AllInboxes.deliver(edit self, to: Destination, lines: [u8]) {
  claim @by_stage.size == old @by_stage.size
  claim every at, inbox in old @by_stage {
    added = if to == :stage(at) { filled_lines(lines.parts('\n')) } else { [] }
    @by_stage[at].lines == inbox.lines + added and @by_stage[at].open_pipes == inbox.open_pipes
  }

  :stage(at) = to else return
  @by_stage[at].lines.append(without_empty_lines(lines))
  @by_stage[at].changed.wake_all()
}

pub fn AllInboxes.close_pipe(edit self, to: Destination) {
  claim @by_stage.size == old @by_stage.size
  claim every at, inbox in old @by_stage {
    @by_stage[at].open_pipes
        == (if to == :stage(at) { inbox.open_pipes - 1 } else { inbox.open_pipes })
      and @by_stage[at].lines == inbox.lines
  }

  :stage(at) = to else return
  @by_stage[at].open_pipes -= 1
  @by_stage[at].changed.wake_all()
}

pub type Delivery = lines(List<u8>) | end

pub fn AllInboxes.collect(edit self, stage: Int) -> Delivery? {
  // A stage's input ends only when it has had every line, and every pipe into it has closed.
  claim match result {
    some(:lines(lines)) => lines == (old @by_stage)[stage].lines
    some(:end) => (old @by_stage)[stage].lines.size == 0 and @by_stage[stage].open_pipes == 0
    none => (old @by_stage)[stage].lines.size == 0 and @by_stage[stage].open_pipes != 0
  }

  claim @by_stage.size == old @by_stage.size
  claim every at, inbox in old @by_stage {
    @by_stage[at].lines == (if at == stage { [] } else { inbox.lines })
      and @by_stage[at].open_pipes == inbox.open_pipes
  }

  edit inbox = @by_stage[stage]
  if not inbox.lines.is_empty() { return :lines(replace(edit inbox.lines, [])) }
  if inbox.open_pipes == 0 { :end } else { none }
}

pub fn AllInboxes.changes(self, stage: Int) -> tasks.Notify { @by_stage[stage].changed }

// Waits for more lines, or for every pipe into the stage to close. It's none if the wait is
// canceled.
pub fn next(stage: Int) -> Delivery? {
  :ok(delivery) =
    Inboxes.changes(stage).wait_for_item(() => Inboxes.collect(stage)) else return none
  delivery
}
