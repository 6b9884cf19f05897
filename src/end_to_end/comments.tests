// Stages that may comment, and claims whose numbers begin with #.
import server/scenarios { CommandResult, read_file, run_command }
import ../main { Stage, not_released, payee, refused, with_pipeline, with_stages, writing }

// Claim numbers that look more or less like comments, and like each other.
table Number | text: Str {
  plain      | "1001"
  hashed     | "#1001"
  shorter    | "#100"
  only_hash  | "#"
  total      | "#total"
}

// What follows a number in a line that a stage adds.
table Remark | text: Str     | spells_record: Bool {
  nothing    | ""            | false
  words      | ", checked"   | false
  dollars    | ",,1.00"      | false
  open_quote | `,,100,"late` | false
  whole      | ",,100"       | true
  count      | ",2,150\r"    | true
}

data Addition { number: Number, remark: Remark }

test "however its bytes arrive, a comment is in its pipe's copy and goes no further"
    with scenarios {
  written = "# v7\nA,,100,#1\r\n\n#B,,100\r\nB,,100\n# \"done,"
  commenter = Stage { run: writing(written + each("", "\n"), each(1..=12)), may: ["comment"] }
  with_pipeline([commenter, Stage { run: "copy" }], () => {
    expect run_command("run p in --out o") == CommandResult {
      stdout: """
        stage  in  cents  main  cents  reject  cents
        a       2    200     2    200       0      0  balanced
        b       2    200     2    200       0      0  balanced

        Everything balances. Released o/batch.csv

        """,
    }

    expect read_file("o/pipes/a.main.csv") == "{written}\n"
    expect read_file("o/pipes/b.main.csv") == "A,,100,#1\nB,,100\n"
  })
}

test "a comment isn't in a journey or a list of changes, even if it spells a record"
    with scenarios {
  commenter = Stage {
    run: writing("# v7\nA,,100,Ann\n#7, checked\n#7,,5,Eve\n#8,,5,Eve\n"),
    may: ["comment"],
  }

  with_pipeline([commenter, Stage { run: "copy" }], watch: payee, () => {
    scenarios.write_file("in", "A,,100,Ann\n#7,,5,Bob\n")
    expect run_command("run p in --out o").exit_code == 1
    change = `payee of #7 (5 cents) from "Bob" to "Eve"`
    expect run_command("changes o").stdout
      == "a changed {change} (not allowed)\n0 allowed and 1 not allowed. {not_released}\n"
    expect run_command("journey o #8") == refused("o: claim #8 wasn't in this run")
    expect run_command("journey o #7").stdout == """
      pipe    to     record
      input   a      #7,,5,Bob
      a.main  b      #7,,5,Eve
      b.main  batch  #7,,5,Eve

      a exited successfully:
        changed: {change}

      5 cents reached the batch, and 0 the rejects. The batch was NOT released.

      """
  })
}

test "whatever fails, a batch has no comments, and its evidence has them all" with scenarios {
  written = "# v7\nA,,100\nB,,100\n# end\n"
  commenter = Stage { run: writing(written, 8), may: ["comment"] }
  with_pipeline([commenter, Stage { run: "copy" }], () => {
    result = simulate(() => run_command("run p in --out o"))
    scenarios.power_loss()
    if result.exit_code == 0 or read_file("o/batch.csv") is not none {
      expect read_file("o/batch.csv") == "A,,100\nB,,100\n"
      expect read_file("o/pipes/a.main.csv") == written
    }
  })
}

test "where no stage may comment, a claim's number can begin with #" with scenarios {
  with_stages("copy", "reverse", () => {
    scenarios.write_file("in", "#7,,5\nB,,100\n")
    expect run_command("run p in --out o").exit_code == 0
    expect read_file("o/batch.csv") == "B,,100\n#7,,5\n"
    expect run_command("journey o #7").stdout.contains("b.main  batch  #7,,5\n")
  })
}

test "a claim whose number begins with # gets through a stage that may comment" with scenarios {
  with_pipeline([Stage { run: "copy", may: ["comment"] }, Stage { run: "copy" }], () => {
    scenarios.write_file("in", "#1001,,100\n")
    expect run_command("run p in --out o").exit_code == 0
    expect run_command("journey o #1001").stdout == """
      pipe    to     record
      input   a      #1001,,100
      a.main  b      #1001,,100
      b.main  batch  #1001,,100

      100 cents reached the batch, and 0 the rejects. The batch was released.

      """
  })
}

test "a stage that may comment isn't blamed for another's total that it passes on" with scenarios {
  totaler = Stage { run: writing("A,,100\nB,,100\n#total,,200") }
  with_pipeline([totaler, Stage { run: "copy", may: ["comment"] }], () => {
    expect run_command("run p in --out o").stdout == """
      stage  in  cents  main  cents  reject  cents
      a       2    200     3    400       0      0  UNBALANCED
      b       2    200     2    200       0      0  balanced

      a exited successfully:
        invented: #total (200 cents) came out and never went in

      HELD: no batch was released. See o/report.txt

      """
    journey = run_command("journey o #total").stdout
    expect journey.contains("invented: #total") and not journey.contains("missing")
  })
}

test "whatever the claims are numbered, only a stage that adds what it may not is blamed" (
  numbers: Set<Number>,
  additions: List<Addition>,
  may_comment: Bool,
  is_cr_lf: Bool,
) with scenarios {
  input = numbers.map(number => "{number.text},,100{if is_cr_lf { "\r" } else { "" }}\n").join("")
  added = additions.map(each => "{each.number.text}{each.remark.text}\n").join("")
  is_innocent = additions.all(each => {
    is_of_claim = each.remark.spells_record and numbers.has(each.number)
    may_comment and each.number is not :plain and not is_of_claim
  })

  adder = Stage { run: writing("{added}{input}"), may: if may_comment { ["comment"] } else { [] } }
  with_pipeline([adder, Stage { run: "exact", may: ["comment"] }], () => {
    scenarios.write_file("in", input)
    rows = run_command("run p in --out o").stdout.lines()
    expect rows[1].ends_with(" balanced") == is_innocent and rows[2].ends_with(" balanced")
    expect read_file("o/batch.csv") == if is_innocent { some(input) } else { none }
    if is_innocent { expect read_file("o/pipes/b.main.csv") == input }
  })
}
