import ./samples { branching_pipeline, good_night, stage_run }

fn journey_of(number: Str, take seen: Traffic, release: Release) -> Text? {
  seen.input = lines_about(number, seen.input)
  for edit run in seen.runs {
    run.main.bytes = lines_about(number, run.main.bytes)
    run.reject.bytes = lines_about(number, run.reject.bytes)
  }

  text(branching_pipeline(), seen, release)
}

test "a claim that's rejected, passes on review and is split" {
  expect journey_of("B", good_night(), :released) == """
    pipe             to        record
    input            validate  B,,100
    validate.reject  review    B,,100,late
    review.main      split     B,,100
    split.main       batch     B,glass,100

    100 cents reached the batch, and 0 the rejects. The batch was released.

    """
}

test "a journey shows its own claim's problems, and no other's" {
  var seen = good_night()
  seen.runs[1] = stage_run("B,,100")
  seen.runs[2] = stage_run("A,,1 B,,100")
  expect journey_of("C", seen, :not_released) == """
    pipe             to        record
    input            validate  C,,7
    validate.reject  review    C,,7,lapsed

    review exited successfully:
      missing: C (7 cents) went in and never came out

    0 cents reached the batch, and 0 the rejects. The batch was NOT released.

    """
}

test "a claim that a stage made up has a journey too" {
  var seen = good_night()
  seen.runs[2].main.bytes.extend("Z,,5\n")
  expect (journey_of("Z", seen, :not_released) else "").contains("invented: Z")
}

test "only the whole number matches" {
  expect lines_about("C1", "C1,,1\nC10,,1\nXC1,,1\nC2,C1,1\nC1,oops\n") == "C1,,1\nC1,oops\n".bytes
  expect journey_of(each("", "Z", "A,door"), good_night(), :released) is none
}
