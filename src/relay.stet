// Moves lines from an inbox into its stage, and from a stage's pipe onto a tape and to the next
// inbox.
import net
import tasks
import ./comments { CommentRule, has_no_comments, without_comments }
import ./inboxes { Inboxes }
import ./limits { Limit, Limits, fits }
import ./lines { end_last_line, ends_at_line_end }
import ./overruns { Overruns }
import ./pipeline { Destination, Pipe, Pipeline, may_have_comments, pipes_to }
import ./traffic { Overrun, Tape, omits_just_comments, written_on }

// Returns when the stage has had all its lines, or has stopped reading them.
pub fn feed(input: net.ConnId, at: Int) {
  // Each delivery is written once, before the next is asked for.
  claim before inboxes.next(stage) {
    stage == at and Net.write.calls.size == inboxes.next.calls.size
  }

  claim before Net.write(_, bytes) {
    last inboxes.next returned some(:lines(lines)) and bytes == lines
  }

  claim before Net.close(_) { last inboxes.next returned some(:end) }

  while inboxes.next(at) is some(delivery) {
    :lines(lines) = delivery else return Net.close(input)
    if Net.write(input, lines) is not :sent { return }
  }
}

// Records what comes out of a pipe, and passes it on a whole line at a time.
pub fn relay(
  source: net.Conn,
  pipe: Pipe,
  plan: Pipeline,
  comment_rule: CommentRule,
  limits: Limits,
) -> Tape {
  // It passes on exactly what's on the tape, to the place where the audit will look for it.
  claim Inboxes.deliver.calls.flat_map(call => call.args.lines) == result.bytes
  claim before Inboxes.deliver(to, lines) {
    pipes_to(to, plan.stages, plan.stages.size).has(pipe)
      and ends_at_line_end(lines)
      and Inboxes.close_pipe never called
  }

  // No comment is ever passed on, and nothing else is held back.
  claim omits_just_comments(result, may_have_comments(pipe, plan.stages), comment_rule.input)
  claim before Inboxes.deliver(_, lines) {
    if may_have_comments(pipe, plan.stages) { has_no_comments(lines, comment_rule.input) }
  }

  // A pipe counts as closed exactly when the system has said so, and is read until then, a stop or
  // a limit.
  claim result.is_closed == Net.read returned :closed
  claim result.is_closed
    or last Net.read returned :timed_out | :canceled
    or last Limits.first_excess returned some(_)
  claim Inboxes.close_pipe.calls.size == if result.is_closed { 1 } else { 0 }
  claim before Inboxes.close_pipe(to) { pipes_to(to, plan.stages, plan.stages.size).has(pipe) }

  // It only reads on while all that it has read fits, so a pipe that goes over is never seen to
  // close.
  claim before Net.read(_, held, _) {
    fits(held, limits)
      and held.size == Net.read.calls.sum(call => if call.result is :ok(n) { n } else { 0 })
  }

  // A pipe that goes over is always reported, which stops the run.
  claim Overruns.add called == Limits.first_excess returned some(_)

  var intake = Intake {}, outlet = Outlet.of(pipe, plan)
  proof comments.pieces_join([], [], comment_rule.input)
  loop {
    invariant is_within(intake, limits) and outlet.done == intake.ready
    invariant outlet.to == plan.end_of(pipe)
    invariant (outlet.kept is not none) == may_have_comments(pipe, plan.stages)
    invariant has_kept_up(outlet, intake.bytes[..intake.ready], comment_rule.input)
    invariant Inboxes.deliver.calls.flat_map(call => call.args.lines)
      == if outlet.kept is some(kept) { kept } else { intake.bytes[..intake.ready] }
    invariant Inboxes.close_pipe.calls.size == 0 and not Net.read returned :closed
    invariant intake.bytes.size
      == Net.read.calls.sum(call => if call.result is :ok(n) { n } else { 0 })

    flow = intake.read(source, limits)
    outlet.pass_on(intake.bytes[..intake.ready], comment_rule)
    match flow {
      :open => continue
      :closed => Inboxes.close_pipe(outlet.to)
      :stopped => {}
      :over(limit) => {
        Overruns.add(Overrun { pipe, limit })

        // Wait for the stop, or the run could end first and leave processes running.
        _ = tasks.sleep(forever)
      }
    }

    proof comments.other_lines_stay(intake.bytes[..intake.ready], comment_rule.input)
    return tape_of(intake, outlet, is_closed: flow is :closed)
  }
}

// What has been read from a pipe. The first `ready` bytes are whole lines that fit the limits.
data Intake { bytes: List<u8> = [], newlines: Int = 0, ready: Size = 0 }

type Flow = open | closed | stopped | over(Limit)

spec fn is_within(intake: Intake, limits: Limits) -> Bool {
  fits(intake.bytes, limits)
    and intake.newlines == intake.bytes.count_of('\n')
    and intake.ready <= intake.bytes.size
    and ends_at_line_end(intake.bytes[..intake.ready])
}

// Waits for more bytes, and makes ready the lines that they finish.
fn Intake.read(edit self, source: net.Conn, limits: Limits) -> Flow {
  proved require is_within(self, limits)

  start = @bytes.size
  match Net.read(source, edit @bytes, 1 << 16) {
    :ok(_) => {
      excess = limits.first_excess(@bytes, start, edit @newlines)
      end = excess?.at else @bytes.size
      if @bytes[start..end].find_last('\n') is some(at) { @ready = start + at + 1 }
      if excess is some(found) { :over(found.limit) } else { :open }
    }
    :closed => {
      end_last_line(edit @bytes)
      @ready = @bytes.size
      :closed
    }
    :timed_out | :canceled => :stopped
    :malformed => panic("only this task reads or closes the pipe")
  }
}

// Where a pipe's lines go, and how many of its bytes have been dealt with. If its stage may
// comment, `kept` has those that went on.
data Outlet { to: Destination, done: Size = 0, kept: List<u8>? }

fn Outlet.of(pipe: Pipe, plan: Pipeline) -> Outlet {
  Outlet { to: plan.end_of(pipe), kept: if plan.allows_comments(pipe) { some([]) } else { none } }
}

spec fn has_kept_up(outlet: Outlet, lines: [u8], input: [u8]) -> Bool {
  kept = outlet.kept else return true
  kept == without_comments(lines, input)
}

// `lines` are all of the pipe's so far. This delivers the new ones, apart from any comments.
fn Outlet.pass_on(edit self, lines: [u8], comment_rule: CommentRule) {
  proved require @done <= lines.size
    and ends_at_line_end(lines[..@done])
    and ends_at_line_end(lines)

  fresh = lines[@done..]
  if fresh.is_empty() { return }
  proof comments.pieces_join(lines[..@done], fresh, comment_rule.input)
  @done = lines.size
  if edit @kept is some(kept) {
    start = kept.size
    kept.append(comments.remove(fresh, comment_rule))
    Inboxes.deliver(@to, kept[start..])
  } else {
    Inboxes.deliver(@to, fresh)
  }
}

fn tape_of(take intake: Intake, take outlet: Outlet, is_closed: Bool) -> Tape {
  proved require intake.ready <= intake.bytes.size
  claim written_on(result) == (old intake).bytes[..(old intake).ready]
  claim result.is_closed == is_closed

  var written = take intake.bytes
  written.truncate(intake.ready)  // Half a line could look like an altered amount.
  kept = take outlet.kept else return Tape { bytes: written, is_closed }
  Tape { bytes: kept, is_closed, with_comments: written }
}
