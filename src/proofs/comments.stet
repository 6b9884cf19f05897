// Why permission to comment does no harm to a stage that behaves.
part of audit

// Taking out the comments never gets a stage blamed for a claim that it really passed on, rejected
// or split, whatever the number and whatever else it was sent.
pub proof fn commenting_is_harmless(
  stage: Stage,
  sent: [u8],
  main: [u8],
  reject: [u8],
  input: [u8],
  number: Text,
) {
  require stage.may_comment, ends_at_line_end(main), ends_at_line_end(reject)

  spec written = records_in(main) + records_in(reject)
  spec left =
    records_in(without_comments(main, input)) + records_in(without_comments(reject, input))
  claim if is_comment_number(number, input)
      or is_allowed(
        of_claim(records_in(sent), number),
        of_claim(written, number),
        stage.may_split,
      ) {
    is_allowed(
      of_claim(owed_by(stage, sent, input), number),
      of_claim(left, number),
      stage.may_split,
    )
  }

  comments.claims_stay(main, input)
  comments.claims_stay(reject, input)
  claim_stays_or_goes(records_in(sent), number, input)
  claim_stays_or_goes(records_in(main), number, input)
  claim_stays_or_goes(records_in(reject), number, input)
}

proof fn claim_stays_or_goes(all: [Record], number: Text, input: [u8]) {
  claim of_claim(all.filter(record => not is_comment_number(record.number, input)), number)
    == if is_comment_number(number, input) { [] } else { of_claim(all, number) }

  if all.size > 0 { claim_stays_or_goes(all[..all.size - 1], number, input) }
}
