// What several modules' tests share.
import ./pipeline { Pipeline }

// Rejected claims get a second look, and those that pass it join the others again.
pub const branching = `
  {"stages": [
    {"name": "validate", "run": "v", "may": ["reject"], "main_to": "split", "reject_to": "review"},
    {"name": "review", "run": "r", "may": ["reject"], "main_to": "split"},
    {"name": "split", "run": "s", "may": ["split"], "main_to": "batch"}
  ]}
  `

pub fn branching_pipeline() -> Pipeline {
  pipeline.parse(branching) catch e { panic("{e.message}") }
}
