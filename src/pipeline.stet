// The operator's declaration: the stages, what each may do, where its two pipes lead, and which
// further fields are watched.
import json { Json }

// Besides these, any stage may pass records on, in any order.
type Permission = split | reject | comment

data DeclaredStage {
  name: Text,
  run: Text,
  may: List<Permission> = [],
  may_change: List<Text> = [],
  main_to: Text,
  reject_to: Text? = none,
}

data Declaration { stages: List<DeclaredStage>, watch: Map<Text, Int> = Map() }

Declaration is Json

// Here and in a Pipe, a stage is known by its position in the pipeline.
pub type Destination = stage(Int) | batch | rejects

// The input file counts as a pipe, which leads to the first stage.
pub type Pipe = input | main(Int) | reject(Int)

// A watched field. `position` counts a line's fields from 1.
pub data Field { name: Text, position: Int }

pub data Stage {
  name: Text,
  command: Text,
  may_split: Bool,
  may_reject: Bool,
  may_comment: Bool,
  may_change: List<Text>,  // The names of watched fields.
  main_to: Destination,
  reject_to: Destination,
}

// Each pipe leads to exactly one place, which is later than its own stage. So no record can be left
// unread, be read twice or go round in a circle.
pub type Pipeline {
  pub readonly stages: List<Stage>,
  pub readonly watched: List<Field>,  // In the order of their positions.
  pub readonly source: List<u8>,
}
  claim @stages.size > 0
  claim every at, stage in @stages { leads_onward(stage, at, @stages.size) }
  claim are_in_order(@watched)

pub spec fn are_in_order(watched: [Field]) -> Bool {
  every j in 0..watched.size {
    watched[j].position >= 4 and every i in 0..j { watched[i].position < watched[j].position }
  }
}

// The fields are the ones that were declared, and no others.
spec fn are_as_declared(watched: [Field], declared: Map<Text, Int>) -> Bool {
  (every field in watched { declared.get(field.name) == field.position })
    and every name, position in declared { watched.has(Field { name, position }) }
}

pub spec fn leads_onward(stage: Stage, at: Int, stage_count: Int) -> Bool {
  (if stage.main_to is :stage(to) { at < to < stage_count })
    and (if stage.reject_to is :stage(to) { at < to < stage_count })
    and stage.reject_to is not :batch
}

spec fn follows(stages: [Stage], declared: [DeclaredStage]) -> Bool {
  names = declared.map(stage => stage.name)
  stages.size == declared.size and every at, stage in stages {
    is_as_declared(stage, declared[at], names) and has_own_name(at, names)
  }
}

// The stage has the command and the permissions that were declared, and its pipes lead to the
// places that were named. `names` are those of all the stages.
spec fn is_as_declared(stage: Stage, declared: DeclaredStage, names: [Text]) -> Bool {
  stage.name == declared.name
    and stage.command == declared.run
    and stage.may_split == declared.may.has(:split)
    and stage.may_reject == declared.may.has(:reject)
    and stage.may_comment == declared.may.has(:comment)
    and stage.may_change == declared.may_change
    and is_called(stage.main_to, declared.main_to, names)
    and is_called(stage.reject_to, declared.reject_to else "rejects", names)
}

spec fn is_called(place: Destination, name: Str, names: [Text]) -> Bool {
  match place {
    :stage(at) => 0 <= at < names.size and names[at] == name
    :batch => name == "batch"
    :rejects => name == "rejects"
  }
}

// No other place has this stage's name, so a name can't mean two places.
spec fn has_own_name(at: Int, names: [Text]) -> Bool {
  names.get(at) is some(name)
    and name != "batch"
    and name != "rejects"
    and not names[..at].has(name)
}

pub data Invalid { message: Text }

fn invalid(stage: Str, problem: Str) -> Invalid {
  Invalid { message: "stage {json.quote(stage)}: {problem}" }
}

fn invalid_field(field: Str, problem: Str) -> Invalid {
  Invalid { message: "watched field {json.quote(field)}: {problem}" }
}

// An error's own text would have * in place of a watched field's name.
fn invalid_json(e: json.Error) -> Invalid {
  Invalid { message: if e.path.starts_with("watch.") { e.public_message() } else { "{e}" } }
}

fn no_batch() -> Invalid {
  Invalid { message: "no stage's main pipe leads to \"batch\"" }
}

pub fn parse(source: [u8]) -> Pipeline {
  claim if succeeds {
    result.source == source
      and json.decode_strict<Declaration>(source) returns declaration
      and follows(result.stages, declaration.stages)
      and are_as_declared(result.watched, declaration.watch)
  }

  declaration = json.decode_strict<Declaration>(source) catch e { fail invalid_json(e) }
  if declaration.stages.is_empty() { fail no_batch() }
  pipeline = Pipeline {
    stages: resolve_all(declaration.stages),
    watched: watched_fields(declaration.watch),
    source,
  }

  for at, stage in pipeline.stages {
    if pipeline.pipes_into(:stage(at)).is_empty() {
      fail invalid(stage.name, "no pipe leads to it")
    }

    if stage.may_change.first_where(name => not declaration.watch.has(name)) is some(name) {
      fail invalid(stage.name, "its may_change has {json.quote(name)}, which isn't watched")
    }
  }

  if pipeline.pipes_into(:batch).is_empty() { fail no_batch() }
  pipeline
}

fn resolve_all(declared: [DeclaredStage]) -> List<Stage> {
  claim if succeeds { follows(result, declared) }
  claim if succeeds {
    every at, stage in result { leads_onward(stage, at, result.size) }
  }

  names = declared.map(stage => stage.name)
  var stages = List<Stage>()
  for at, stage in declared { stages.push(resolve(stage, at, names)) }
  stages
}

// CLAIM, ITEM and CENTS come before it.
const first_watchable = 4

// A name that's repeated has been refused already, as JSON.
fn watched_fields(watch: Map<Text, Int>) -> List<Field> {
  claim if succeeds { are_in_order(result) and are_as_declared(result, watch) }

  fields =
    watch.map((name, position) => Field { name, position }).sorted_by(field => field.position)
  for at, field in fields {
    if not is_name(field.name) { fail invalid_field(field.name, name_rule) }
    if field.position < first_watchable {
      fail invalid_field(field.name, "its position has to be {first_watchable} or more")
    }

    if at > 0 and fields[at - 1].position == field.position {
      fail invalid_field(field.name, "{json.quote(fields[at - 1].name)} has the same position")
    }
  }

  fields
}

// A stage's name becomes part of file names.
const name_characters = ascii_set_where(c => c is 'a'..='z' | 'A'..='Z' | '0'..='9' | '-' | '_')

const name_rule = "a name has to be made of letters, digits, - and _"

fn is_name(name: Str) -> Bool {
  not name.is_empty() and name.bytes.all(byte => name_characters.has(byte))
}

const max_name_size = 200

// This isn't part of `parse`, which also reads the folders of older runs that had longer names.
pub fn Pipeline.check_name_sizes(self) {
  claim succeeds == every stage in @stages { stage.name.size <= 200 }

  if @stages.first_where(stage => stage.name.size > max_name_size) is some(stage) {
    fail invalid(stage.name, "a name can't be longer than {max_name_size} characters")
  }
}

fn resolve(declared: DeclaredStage, at: Int, names: [Text]) -> Stage {
  proved require names.get(at) == declared.name
  claim if succeeds {
    is_as_declared(result, declared, names)
      and has_own_name(at, names)
      and leads_onward(result, at, names.size)
  }

  name = declared.name
  if not is_name(name) { fail invalid(name, name_rule) }
  if name is "input" | "batch" | "rejects" { fail invalid(name, "that name is reserved") }
  if names[..at].has(name) { fail invalid(name, "another stage has that name") }
  if declared.run.is_blank() { fail invalid(name, "it has no command to run") }

  may_reject = declared.may.has(:reject)
  if declared.reject_to is not none and not may_reject {
    fail invalid(name, "it has a reject_to, but may not reject")
  }

  reject_to = destination(declared.reject_to else "rejects", at, names)
  if reject_to is :batch {
    fail invalid(name, "its rejects can't go straight to the batch")
  }

  Stage {
    name,
    command: declared.run,
    may_split: declared.may.has(:split),
    may_reject,
    may_comment: declared.may.has(:comment),
    may_change: declared.may_change,
    main_to: destination(declared.main_to, at, names),
    reject_to,
  }
}

fn destination(name: Str, from: Int, names: [Text]) -> Destination {
  if name == "batch" { return :batch }
  if name == "rejects" { return :rejects }
  if names.find_where(each => each == name) is some(to) and to > from { return :stage(to) }
  fail invalid(names[from], "{json.quote(name)} isn't a later stage, \"batch\" or \"rejects\"")
}

// The input, and both pipes of each of the first `count` stages.
pub spec fn pipes_of(count: Size) -> [Pipe] {
  if count == 0 { return [:input] }
  pipes_of(count - 1) + [Pipe.main(count - 1), Pipe.reject(count - 1)]
}

// The pipes from the input and the first `count` stages that lead to `place`.
pub spec fn pipes_to(place: Destination, stages: [Stage], count: Size) -> [Pipe] {
  if count == 0 {
    return if place is :stage(0) { [:input] } else { [] }
  }

  stage = stages.get(count - 1) else return []
  pipes_to(place, stages, count - 1)
    + (if stage.main_to == place { [Pipe.main(count - 1)] } else { [] })
    + (if stage.reject_to == place { [Pipe.reject(count - 1)] } else { [] })
}

pub fn Pipeline.pipes(self) -> List<Pipe> {
  claim result == pipes_of(@stages.size)

  var pipes: List<Pipe> = [:input]
  for at in 0..@stages.size { pipes.extend([Pipe.main(at), Pipe.reject(at)]) }
  pipes
}

pub fn Pipeline.end_of(self, pipe: Pipe) -> Destination {
  claim every place: Destination {
    pipes_to(place, @stages, @stages.size).count_of(pipe) == if place == result { 1 } else { 0 }
  }

  proof pipe_has_one_end(pipe, @stages, @stages.size)
  match pipe {
    :input => :stage(0)
    :main(at) => @stages[at].main_to
    :reject(at) => @stages[at].reject_to
  }
}

// The pipe is either of those from a stage that may comment.
pub spec fn may_have_comments(pipe: Pipe, stages: [Stage]) -> Bool {
  any at, stage in stages {
    stage.may_comment and (pipe == :main(at) or pipe == :reject(at))
  }
}

pub fn Pipeline.allows_comments(self, pipe: Pipe) -> Bool {
  claim result == may_have_comments(pipe, @stages)

  match pipe {
    :input => false
    :main(at) | :reject(at) => @stages[at].may_comment
  }
}

pub fn Pipeline.pipes_into(self, place: Destination) -> List<Pipe> {
  claim result == pipes_to(place, @stages, @stages.size)

  @pipes().filter(pipe => @end_of(pipe) == place)
}

pub fn Pipeline.pipe_name(self, pipe: Pipe) -> Text {
  match pipe {
    :input => "input"
    :main(at) => "{@stages[at].name}.main"
    :reject(at) => "{@stages[at].name}.reject"
  }
}

pub fn Pipeline.place_name(self, place: Destination) -> Text {
  match place {
    :stage(at) => @stages[at].name
    :batch => "batch"
    :rejects => "rejects"
  }
}

proof fn pipe_has_one_end(pipe: Pipe, stages: [Stage], count: Size) {
  require count <= stages.size
  claim every place: Destination {
    leads_there = match pipe {
      :input => place == :stage(0)
      :main(at) => 0 <= at < count and stages[at].main_to == place
      :reject(at) => 0 <= at < count and stages[at].reject_to == place
    }

    pipes_to(place, stages, count).count_of(pipe) == if leads_there { 1 } else { 0 }
  }

  if count > 0 { pipe_has_one_end(pipe, stages, count - 1) }
}
