import ./samples

test "pipes branch and join again" {
  pipeline = samples.branching_pipeline()
  expect pipeline.pipes_into(:stage(0)) == [:input]
  expect pipeline.pipes_into(:stage(1)) == [:reject(0)]
  expect pipeline.pipes_into(:stage(2)) == [:main(0), :main(1)]
  expect pipeline.pipes_into(:batch) == [:main(2)]
  expect pipeline.pipes_into(:rejects) == [:reject(1), :reject(2)]
  expect pipeline.stages.map(stage => (stage.may_reject, stage.may_split))
    == [(true, false), (true, false), (false, true)]
}

// What's wrong with the sample once one piece of its text has been replaced.
fn problem(piece: Str, replacement: Str) -> Text {
  _ = parse(samples.branching.replace(piece, replacement)) catch e { return e.message }
  "none"
}

test "a pipe can only lead forward" {
  to = each("validate", "review", "nowhere")
  expect problem(`"main_to": "split"}`, "\"main_to\": \"{to}\"}")
    == "stage \"review\": \"{to}\" isn't a later stage, \"batch\" or \"rejects\""
}

test "every stage and the batch have to be reached" {
  expect problem(`, "reject_to": "review"`, "") == `stage "review": no pipe leads to it`
  expect problem(`"batch"`, `"rejects"`) == `no stage's main pipe leads to "batch"`
  expect parse(`{"stages": []}`) fails Invalid { .. }
}

test "rejects need permission, and don't go straight to the batch" {
  expect problem(`["reject"]`, "[]") == `stage "validate": it has a reject_to, but may not reject`
  expect problem(`"reject_to": "review"`, `"reject_to": "batch"`)
    == `stage "validate": its rejects can't go straight to the batch`
}

test "permission to comment is for both of one stage's pipes, alone or with the others" {
  may = each(`["comment"]`, `["reject", "comment", "split"]`)
  pipeline = parse(samples.branching.replace(`["split"]`, may))
  expect pipeline.pipes().filter(pipe => pipeline.allows_comments(pipe)) == [:main(2), :reject(2)]
  stage = pipeline.stages[2]
  expect stage.may_split == may.contains("split") and stage.may_reject == may.contains("reject")
}

test "a stage needs a usable name of its own, and a command" {
  expect problem(`"validate"`, each(`"../x"`, `""`)).ends_with("letters, digits, - and _")
  expect problem(`"validate"`, each(`"input"`, `"batch"`, `"rejects"`)).ends_with("is reserved")
  expect problem(
    `"name": "split"`,
    `"name": "split", "run": "s", "main_to": "batch"}, {"name": "split"`,
  ) == `stage "split": another stage has that name`
  expect problem(`"v"`, `" "`) == `stage "validate": it has no command to run`
}

test "a misspelled field or permission isn't ignored" {
  expect problem(`"may"`, `"can"`)
    == `"stages[0]": line 2: the name at column 36 isn't allowed here`
  expect problem(`["split"]`, `["splitt"]`).contains("stages[2].may[0]")
}

// A declaration of one stage, with these as the insides of `watch` and `may_change`.
fn watching(fields: Str, may_change: Str = "") -> Text {
  stage = `{"name": "a", "run": "cat", "may_change": [NAMES], "main_to": "batch"}`
  `{"watch": {FIELDS}, "stages": [STAGE]}`
    .replace("STAGE", stage.replace("NAMES", may_change))
    .replace("FIELDS", fields)
}

fn watch_problem(fields: Str, may_change: Str = "") -> Text {
  _ = parse(watching(fields, may_change)) catch e { return e.message }
  "none"
}

test "watched fields are kept in the order of their positions" {
  pipeline = parse(watching(`"policy": 6, "Z-9_": 9223372036854775807, "payee": 4`, `"payee"`))
  expect pipeline.watched == [
    Field { name: "payee", position: 4 },
    Field { name: "policy", position: 6 },
    Field { name: "Z-9_", position: Int.max_value() },
  ]

  expect pipeline.stages[0].may_change == ["payee"]
  expect parse(watching("")).watched == [] and samples.branching_pipeline().watched == []
}

test "a watched field needs a usable name of its own" {
  name = each(`""`, `"pay ee"`, `"payée"`, `"a,b"`)
  expect watch_problem("{name}: 4")
    == "watched field {name}: a name has to be made of letters, digits, - and _"
  expect watch_problem(`"payee": 4, ` + each(`"payee": 4`, `"payee": 5`))
    == `"watch.payee": appears twice`
  expect watch_problem(`"payee": 4, "pay\u0065e": 5`).ends_with("appears twice")
}

test "a watched field needs a position of its own, from 4 up" {
  expect watch_problem(`"payee": ` + each("3", "1", "0", "-4"))
    == `watched field "payee": its position has to be 4 or more`
  unusable = each("4.5", "4.0", "4e0", `"4"`, "null", "9223372036854775808")
  expect watch_problem(`"payee": ` + unusable).starts_with(`"watch.payee": `)
  expect watch_problem(`"payee": 5, "policy": 4, "account": 5`)
    == `watched field "account": "payee" has the same position`
}

test "a stage can only be allowed to change what's watched" {
  expect watch_problem(each(`"payee": 4`, ""), `"Payee"`)
    == `stage "a": its may_change has "Payee", which isn't watched`
  expect watch_problem(`"payee": 4`, `"payee", "payee"`) == "none"
}
