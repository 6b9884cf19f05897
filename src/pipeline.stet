// The operator's declaration: the stages, what each may do, and where its two pipes lead.
import json { Json }

// Besides these, any stage may pass records on, in any order.
type Permission = split | reject

data DeclaredStage {
  name: Text,
  run: Text,
  may: List<Permission> = [],
  main_to: Text,
  reject_to: Text? = none,
}

data Declaration { stages: List<DeclaredStage> }

Declaration is Json

// Here and in a Pipe, a stage is known by its position in the pipeline.
pub type Destination = stage(Int) | batch | rejects

// The input file counts as a pipe, which leads to the first stage.
pub type Pipe = input | main(Int) | reject(Int)

pub data Stage {
  name: Text,
  command: Text,
  may_split: Bool,
  may_reject: Bool,
  main_to: Destination,
  reject_to: Destination,
}

// Each pipe leads to exactly one place, which is later than its own stage. So no record can be left
// unread, be read twice or go round in a circle.
pub type Pipeline { pub readonly stages: List<Stage>, pub readonly source: List<u8> }

pub data Invalid { message: Text }

fn invalid(stage: Str, problem: Str) -> Invalid {
  Invalid { message: "stage {json.quote(stage)}: {problem}" }
}

pub fn parse(source: [u8]) -> Pipeline {
  declaration = json.decode_strict<Declaration>(source) catch e { fail Invalid { message: "{e}" } }
  names = declaration.stages.map(stage => stage.name)
  var stages = List<Stage>()
  for at, stage in declaration.stages { stages.push(resolve(stage, at, names)) }

  pipeline = Pipeline { stages, source }
  for at, name in names {
    if pipeline.pipes_into(:stage(at)).is_empty() { fail invalid(name, "no pipe leads to it") }
  }

  if pipeline.pipes_into(:batch).is_empty() {
    fail Invalid { message: "no stage's main pipe leads to \"batch\"" }
  }

  pipeline
}

// A stage's name becomes part of file names.
const name_characters = ascii_set_where(c => c is 'a'..='z' | 'A'..='Z' | '0'..='9' | '-' | '_')

fn resolve(declared: DeclaredStage, at: Int, names: [Text]) -> Stage {
  name = declared.name
  if name.is_empty() or not name.bytes.all(byte => name_characters.has(byte)) {
    fail invalid(name, "a name has to be made of letters, digits, - and _")
  }

  if name is "input" | "batch" | "rejects" { fail invalid(name, "that name is reserved") }
  if names[..at].has(name) { fail invalid(name, "another stage has that name") }
  if declared.run.is_blank() { fail invalid(name, "it has no command to run") }

  may_reject = declared.may.has(:reject)
  if declared.reject_to is not none and not may_reject {
    fail invalid(name, "it has a reject_to, but may not reject")
  }

  reject_to = destination(declared.reject_to else "rejects", at, names)
  if reject_to is :batch {
    fail invalid(name, "its rejects can't go straight to the batch")
  }

  Stage {
    name,
    command: declared.run,
    may_split: declared.may.has(:split),
    may_reject,
    main_to: destination(declared.main_to, at, names),
    reject_to,
  }
}

fn destination(name: Str, from: Int, names: [Text]) -> Destination {
  if name == "batch" { return :batch }
  if name == "rejects" { return :rejects }
  if names.find_where(each => each == name) is some(to) and to > from { return :stage(to) }
  fail invalid(names[from], "{json.quote(name)} isn't a later stage, \"batch\" or \"rejects\"")
}

pub fn Pipeline.pipes(self) -> List<Pipe> {
  var pipes: List<Pipe> = [:input]
  for at in 0..@stages.size { pipes.extend([Pipe.main(at), Pipe.reject(at)]) }
  pipes
}

pub fn Pipeline.end_of(self, pipe: Pipe) -> Destination {
  match pipe {
    :input => :stage(0)
    :main(at) => @stages[at].main_to
    :reject(at) => @stages[at].reject_to
  }
}

pub fn Pipeline.pipes_into(self, place: Destination) -> List<Pipe> {
  @pipes().filter(pipe => @end_of(pipe) == place)
}

pub fn Pipeline.pipe_name(self, pipe: Pipe) -> Text {
  match pipe {
    :input => "input"
    :main(at) => "{@stages[at].name}.main"
    :reject(at) => "{@stages[at].name}.reject"
  }
}

pub fn Pipeline.place_name(self, place: Destination) -> Text {
  match place {
    :stage(at) => @stages[at].name
    :batch => "batch"
    :rejects => "rejects"
  }
}
