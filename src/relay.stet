// Moves lines from an inbox into its stage, and from a stage's pipe onto a tape and to the next
// inbox.
import net
import tasks
import ./comments { CommentRule, has_no_comments, without_comments }
import ./inboxes { Inboxes }
import ./limits { Limits, fits }
import ./lines { end_last_line, ends_at_line_end }
import ./overruns { Overruns }
import ./pipeline { Destination, Pipe, Pipeline, may_have_comments, pipes_to }
import ./traffic { Overrun, Tape, omits_just_comments }

// Returns when the stage has had all its lines, or has stopped reading them.
pub fn feed(input: net.ConnId, at: Int) {
  // Each delivery is written once, before the next is asked for.
  claim before inboxes.next(stage) {
    stage == at and Net.write.calls.size == inboxes.next.calls.size
  }

  claim before Net.write(_, bytes) {
    last inboxes.next returned some(:lines(lines)) and bytes == lines
  }

  claim before Net.close(_) { last inboxes.next returned some(:end) }

  while inboxes.next(at) is some(delivery) {
    :lines(lines) = delivery else return Net.close(input)
    if Net.write(input, lines) is not :sent { return }
  }
}

// Records what comes out of a pipe, and passes it on a whole line at a time.
pub fn relay(
  source: net.Conn,
  pipe: Pipe,
  plan: Pipeline,
  comment_rule: CommentRule,
  limits: Limits,
) -> Tape {
  // It passes on exactly what's on the tape, to the place where the audit will look for it.
  claim Inboxes.deliver.calls.flat_map(call => call.args.lines) == result.bytes
  claim before Inboxes.deliver(to, lines) {
    pipes_to(to, plan.stages, plan.stages.size).has(pipe)
      and ends_at_line_end(lines)
      and Inboxes.close_pipe never called
  }

  // No comment is ever passed on, and nothing else is held back.
  claim omits_just_comments(result, may_have_comments(pipe, plan.stages), comment_rule.input)
  claim before Inboxes.deliver(_, lines) {
    if may_have_comments(pipe, plan.stages) { has_no_comments(lines, comment_rule.input) }
  }

  // A pipe counts as closed exactly when the system has said so, and is read until then, a stop or
  // a limit.
  claim result.is_closed == Net.read returned :closed
  claim result.is_closed
    or last Net.read returned :timed_out | :canceled
    or last Limits.first_excess returned some(_)
  claim Inboxes.close_pipe.calls.size == if result.is_closed { 1 } else { 0 }
  claim before Inboxes.close_pipe(to) { pipes_to(to, plan.stages, plan.stages.size).has(pipe) }

  // It only reads on while all that it has read fits, so a pipe that goes over is never seen to
  // close.
  claim before Net.read(_, held, _) {
    fits(held, limits)
      and held.size == Net.read.calls.sum(call => if call.result is :ok(n) { n } else { 0 })
  }

  // A pipe that goes over is always reported, which stops the run.
  claim Overruns.add called == Limits.first_excess returned some(_)

  to = plan.end_of(pipe)
  may_comment = plan.allows_comments(pipe)
  var bytes = List<u8>(), delivered = 0, newlines = 0
  proof comments.pieces_join([], [], comment_rule.input)
  loop {
    invariant 0 <= delivered <= bytes.size
    invariant ends_at_line_end(bytes[..delivered])
    invariant Inboxes.deliver.calls.flat_map(call => call.args.lines)
      == if may_comment {
        without_comments(bytes[..delivered], comment_rule.input)
      } else {
        bytes[..delivered]
      }

    invariant Inboxes.close_pipe.calls.size == 0 and not Net.read returned :closed
    invariant fits(bytes, limits) and newlines == bytes.count_of('\n')
    invariant bytes.size == Net.read.calls.sum(call => if call.result is :ok(n) { n } else { 0 })

    searched = bytes.size
    match Net.read(source, edit bytes, 1 << 16) {
      :ok(_) => {
        excess = limits.first_excess(bytes, searched, edit newlines)
        fitting = excess?.at else bytes.size
        if bytes[searched..fitting].find_last('\n') is some(at) {
          proof comments.pieces_join(
            bytes[..delivered],
            bytes[delivered..searched + at + 1],
            comment_rule.input,
          )
          pass_on(to, bytes[delivered..searched + at + 1], may_comment, comment_rule)
          delivered = searched + at + 1
        }

        if excess is some(found) {
          Overruns.add(Overrun { pipe, limit: found.limit })

          // Wait for the stop, or the run could end first and leave processes running.
          _ = tasks.sleep(forever)
          break
        }
      }
      :closed => {
        end_last_line(edit bytes)
        proof comments.pieces_join(bytes[..delivered], bytes[delivered..], comment_rule.input)
        pass_on(to, bytes[delivered..], may_comment, comment_rule)
        Inboxes.close_pipe(to)
        return Tape.of(bytes, may_comment, comment_rule, is_closed: true)
      }
      :timed_out | :canceled => break
      :malformed => panic("only this task reads or closes the pipe")
    }
  }

  bytes.truncate(delivered)  // Half a line could look like an altered amount.
  Tape.of(bytes, may_comment, comment_rule, is_closed: false)
}

fn pass_on(to: Destination, lines: [u8], may_comment: Bool, comment_rule: CommentRule) {
  proved require ends_at_line_end(lines)

  if may_comment {
    Inboxes.deliver(to, comments.remove(lines, comment_rule))
  } else {
    Inboxes.deliver(to, lines)
  }
}
