import ./samples

test "pipes branch and join again" {
  pipeline = samples.branching_pipeline()
  expect pipeline.pipes_into(:stage(0)) == [:input]
  expect pipeline.pipes_into(:stage(1)) == [:reject(0)]
  expect pipeline.pipes_into(:stage(2)) == [:main(0), :main(1)]
  expect pipeline.pipes_into(:batch) == [:main(2)]
  expect pipeline.pipes_into(:rejects) == [:reject(1), :reject(2)]
  expect pipeline.stages.map(stage => (stage.may_reject, stage.may_split))
    == [(true, false), (true, false), (false, true)]
}

// What's wrong with the sample once one piece of its text has been replaced.
fn problem(piece: Str, replacement: Str) -> Text {
  _ = parse(samples.branching.replace(piece, replacement)) catch e { return e.message }
  "none"
}

test "a pipe can only lead forward" {
  to = each("validate", "review", "nowhere")
  expect problem(`"main_to": "split"}`, "\"main_to\": \"{to}\"}")
    == "stage \"review\": \"{to}\" isn't a later stage, \"batch\" or \"rejects\""
}

test "every stage and the batch have to be reached" {
  expect problem(`, "reject_to": "review"`, "") == `stage "review": no pipe leads to it`
  expect problem(`"batch"`, `"rejects"`) == `no stage's main pipe leads to "batch"`
  expect parse(`{"stages": []}`) fails Invalid { .. }
}

test "rejects need permission, and don't go straight to the batch" {
  expect problem(`["reject"]`, "[]") == `stage "validate": it has a reject_to, but may not reject`
  expect problem(`"reject_to": "review"`, `"reject_to": "batch"`)
    == `stage "validate": its rejects can't go straight to the batch`
}

test "a stage needs a usable name of its own, and a command" {
  expect problem(`"validate"`, each(`"../x"`, `""`)).ends_with("letters, digits, - and _")
  expect problem(`"validate"`, each(`"input"`, `"batch"`, `"rejects"`)).ends_with("is reserved")
  expect problem(
    `"name": "split"`,
    `"name": "split", "run": "s", "main_to": "batch"}, {"name": "split"`,
  ) == `stage "split": another stage has that name`
  expect problem(`"v"`, `" "`) == `stage "validate": it has no command to run`
}

test "a misspelled field or permission isn't ignored" {
  expect problem(`"may"`, `"can"`)
    == `"stages[0]": line 2: the name at column 36 isn't allowed here`
  expect problem(`["split"]`, `["splitt"]`).contains("stages[2].may[0]")
}
