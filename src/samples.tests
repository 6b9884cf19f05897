// What several modules' tests share.
import ./pipeline { Pipeline }
import ./traffic { StageRun, Tape, Traffic }

// Rejected claims get a second look, and those that pass it join the others again.
pub const branching = `
  {"stages": [
    {"name": "validate", "run": "v", "may": ["reject"], "main_to": "split", "reject_to": "review"},
    {"name": "review", "run": "r", "may": ["reject"], "main_to": "split"},
    {"name": "split", "run": "s", "may": ["split"], "main_to": "batch"}
  ]}
  `

pub fn branching_pipeline() -> Pipeline {
  pipeline.parse(branching) catch e { panic("{e.message}") }
}

// The same, with two fields watched. Only the review may change one, which is the payee.
pub fn watching_pipeline() -> Pipeline {
  declaration = branching
    .replace(`{"stages"`, `{"watch": {"policy": 6, "payee": 4}, "stages"`)
    .replace(`"run": "r",`, `"run": "r", "may_change": ["payee"],`)
  pipeline.parse(declaration) catch e { panic("{e.message}") }
}

// Claims are split first, so a review can reject some of a claim's items.
const itemizing = `
  {"stages": [
    {"name": "split", "run": "s", "may": ["split"], "main_to": "review"},
    {"name": "review", "run": "r", "may": ["reject"], "main_to": "batch"}
  ]}
  `

pub fn itemizing_pipeline() -> Pipeline {
  pipeline.parse(itemizing) catch e { panic("{e.message}") }
}

// A run of that pipeline in which the review passes and rejects these items.
pub fn itemized_night(claims: Str, passed: Str, rejected: Str) -> Traffic {
  Traffic {
    input: tape(claims).bytes,
    runs: [stage_run("{passed} {rejected}"), stage_run(passed, rejected)],
  }
}

// A closed pipe that held these lines, which are separated by spaces here.
pub fn tape(lines: Str) -> Tape {
  Tape { bytes: lines.words().map(line => "{line}\n").join("").into_bytes(), is_closed: true }
}

pub fn stage_run(main: Str, reject: Str = "") -> StageRun {
  StageRun { main: tape(main), reject: tape(reject), ending: :exited(0) }
}

// A run of the branching pipeline in which all goes well. A passes at once, B passes on review, and
// C is rejected.
pub fn good_night() -> Traffic {
  Traffic {
    input: tape("A,,100 B,,100 C,,7").bytes,
    runs: [
      stage_run("A,,100", reject: "C,,7,lapsed B,,100,late"),
      stage_run("B,,100", reject: "C,,7,lapsed"),
      stage_run("A,door,60 B,glass,100 A,paint,40"),
    ],
  }
}

// The same night for the watching pipeline. The review gives B another payee.
pub fn watched_night() -> Traffic {
  Traffic {
    input: tape("A,,100,Ann,,P1 B,,100,Bob,,P2 C,,7,Cy").bytes,
    runs: [
      stage_run("A,,100,Ann,,P1", reject: "C,,7,Cy,lapsed B,,100,Bob,late,P2"),
      stage_run("B,,100,Lee,,P2", reject: "C,,7,Cy,lapsed"),
      stage_run("A,door,60,Ann,,P1 B,glass,100,Lee,,P2 A,paint,40,Ann,,P1"),
    ],
  }
}
