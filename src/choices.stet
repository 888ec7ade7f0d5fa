// Checks the user's choices against the package, from the top down, and makes a plan of them.
import ./golang { FunctionId, Golang, Package, VariableId }
import ./groups { Carrier }
import ./naming { StructStyle }
import ./plan { Draft, Plan }
import ./proposal { Entry, Heading, Taker }

// The first line that's at fault.
pub data Fault { line: Int, reason: Text }

// The column of a field with this name is ignored.
const dropped = "_"

// A function's line, once its parameters have been found.
data Chosen { line: Int, function: FunctionId, carrier: Carrier }

type Checker {
  package: read Package,
  function_ids: Map<Text, FunctionId>,  // by their labels
  package_names: Set<Text>,
  draft: Draft,
  struct_lines: Map<Text, Int> = Map(),     // by their names
  styles: List<StructStyle> = [],           // from the top down
  chosen_on: Map<VariableId, Int> = Map(),  // the line that has each parameter
}

// Returns the plan, and the style of each of its bundles.
pub fn make_plan(package: Package, entries: [Entry]) -> (Plan, List<StructStyle>) {
  claim if succeeds { result.0.keeps_rules(package) }

  // The choices are carried out whole, and nothing else is bundled.
  claim if succeeds {
    result.0.bundles.size == entries.size
      and plan.have_all_packs(result.0.bundles, result.0.signatures)
      and every bundle in result.0.bundles {
        bundle.order_chosen < entries.size
          and bundle.receivers.size == entries[bundle.order_chosen].takers.size
      }
  }

  // Just the starred structs are passed by pointer.
  claim if succeeds {
    result.1.size == result.0.bundles.size and every id, bundle in result.0.bundles {
      result.1[id].is_pointer == entries[bundle.order_chosen].heading?.is_starred
    }
  }

  var function_ids = Map<Text, FunctionId>()
  for id, label in proposal.function_labels(package) { function_ids[label] = id }

  var checker = Checker {
    package,
    function_ids,
    package_names: Set.of(package.names),
    draft: Draft(package),
  }

  for index, entry in entries {
    invariant checker.draft.is_of(package) and checker.draft.bundles().size == index
    invariant every done, bundle in checker.draft.bundles() {
      bundle.order_chosen == done and bundle.receivers.size == entries[done].takers.size
    }

    invariant checker.styles.size == index and every done, style in checker.styles {
      style.is_pointer == entries[done].heading?.is_starred
    }

    checker.add_struct(entry)
  }

  chosen = checker.draft.finish()

  // The user chose the structs from the top down, and the plan lists them best first.
  styles = chosen.bundles.map(bundle => copy checker.styles[bundle.order_chosen])
  (chosen, styles)
}

fn refuse(line: Int, take reason: Text) -> Fault { Fault { line, reason } }

fn Checker.add_struct(edit self, entry: Entry) {
  claim if (old @draft).is_of(@package) { @draft.is_of(@package) }
  claim identical(@package, old @package)
  claim if succeeds {
    @draft.extends(old @draft) and @draft.bundles().last()?.receivers.size == entry.takers.size
  }

  claim if succeeds {
    @styles.size == old @styles.size + 1
      and @styles[..old @styles.size] == old @styles
      and @styles[old @styles.size].is_pointer == entry.heading?.is_starred
  }

  heading = entry.heading
    else fail refuse(entry.line, `expected a struct, as in name{a, b} or name{a, b} as variable`)
  fields = heading.columns.filter(column => column != dropped)
  problem = @name_problem(heading, fields)
    else @struct_problem(heading.name, fields, entry.takers)
    else @export_problem(heading.name, fields, entry.takers)
  if problem is some(reason) { fail refuse(entry.line, reason) }
  @struct_lines[heading.name] = entry.line

  var lines = List<Chosen>()
  for taker in entry.takers {
    chosen = @choose_parameters(heading, taker, lines.first()?.carrier) catch fault {
      _ = @placing_order(heading.name, lines)  // A line above this one may have no place.
      fail fault
    }

    lines.push(chosen)
  }

  if not @draft.add(@placing_order(heading.name, lines)) {
    panic("the struct has a home, and a place in each function")
  }

  @styles.push(StructStyle {
    stem: naming.stem_of(fields),
    type_name: heading.name,
    fields,
    variable: heading.variable,
    is_pointer: heading.is_starred,
  })
}

fn Checker.name_problem(self, heading: Heading, fields: [Text]) -> Text? {
  name = heading.name
  word = Golang.classify(name)
  if not word.is_name or name is "_" | "init" { return "{name} isn't a legal name for a struct" }
  if word.is_built_in {
    return "{name} is built into Go, so the struct needs another name"
  }

  if @struct_lines.get(name) is some(line) { return "{name} is already a struct, on line {line}" }
  if @package_names.has(name) {
    return "{name} is already a name in the package's source files"
  }

  var seen = Set<Text>()
  for field in fields {
    if not Golang.classify(field).is_name { return "{field} isn't a legal name for a field" }
    if seen.has(field) { return "{name} has two fields named {field}" }
    seen.add(field)
  }

  variable = try heading.variable
  if variable != "_" and Golang.classify(variable).is_name { return none }
  "{variable} isn't a legal name for a variable"
}

// Other packages have to be able to build the struct of a function that they can call. One that's
// pinned takes no struct, so its own line is the one to blame.
fn Checker.export_problem(self, name: Str, fields: [Text], takers: [Taker]) -> Text? {
  exported = try takers
    .filter_map(taker => @function_ids.get(try taker.use?.function))
    .first_where(id => @package.functions[id].is_exported and @package.functions[id].pin is none)
  hidden = try ([copy name] + fields).first_where(word => not Golang.classify(word).is_exported)
  "{@package.functions[exported].name} is exported, so {hidden} has to begin with a capital letter"
}

// A line that's malformed, or names no function, may have been meant for any. That line is then the
// one to blame.
fn Checker.struct_problem(self, name: Str, fields: [Text], takers: [Taker]) -> Text? {
  if fields.size < 2 { return "{name} needs at least two fields" }

  labels = takers.filter_map(taker => taker.use?.function)
  if Set.of(labels).size + takers.count(taker => taker.use is none) < 2 {
    return "{name} needs at least two different functions"
  }

  functions = labels.filter_map(label => @function_ids.get(label))
  if functions.size == takers.size and plan.find_home(@package, functions) is none {
    files = Set.of(functions.map(id => @package.functions[id].file))
      .map(id => @package.files[id].source.name)
    return "no file can hold {name}: none of {files.join(", ")} is in every build that needs it"
  }

  none
}

// Finds the parameters in a line's kept columns. `first` has those of the struct's first line.
fn Checker.choose_parameters(edit self, heading: Heading, taker: Taker, first: Carrier?) -> Chosen {
  line = taker.line
  use = taker.use else fail refuse(line, "expected a function, as in name(a, b) or Type.name(a, b)")
  id = @function_ids.get(use.function)
    else fail refuse(line, "there's no function {use.function} in this build")
  function = @package.functions[id]
  if function.pin is some(pin) {
    fail refuse(line, "{use.function} keeps its signature: {pin.reason}")
  }

  if use.parameters.size != heading.columns.size {
    listed = use.parameters.size.with_noun("parameter", "parameters")
    fail refuse(
      line,
      "{use.function} lists {listed}, but {heading.name} has {heading.columns.size} columns",
    )
  }

  var carrier = Carrier()
  for column, name in use.parameters {
    if heading.columns[column] == dropped { continue }
    parameter = function.parameters.first_where(it => @package.variables[it.variable].name == name)
      else fail refuse(line, "{use.function} has no parameter {name}")
    if parameter.obstacle is some(obstacle) {
      fail refuse(line, "{use.function}'s {name} can't become a field: {obstacle.reason}")
    }

    if @chosen_on.get(parameter.variable) is some(earlier) {
      fail refuse(line, "{use.function}'s {name} is already chosen, on line {earlier}")
    }

    if first is some(above)
        and @package.variables[above[carrier.size]].type_id
          != @package.variables[parameter.variable].type_id {
      fail refuse(
        line,
        "{@typed(parameter.variable)} differs in type from {@typed(above[carrier.size])}",
      )
    }

    @chosen_on[parameter.variable] = line
    carrier.push(parameter.variable)
  }

  Chosen { line, function: id, carrier }
}

// Describes a parameter, as in "quote's start (int)".
fn Checker.typed(self, id: VariableId) -> Text {
  variable = @package.variables[id]
  function = @package.functions[variable.function]
  span = function.parameters[variable.position else panic("only parameters are chosen")].type_span
  written = @package.files[function.file].source.text[span.start..span.end]
  "{function.name}'s {variable.name} ({written})"
}

// Sorts the lines as the search would, so that their own order doesn't matter. But if that leaves
// no room for all of one function's lines, those are placed from the top down.
fn Checker.placing_order(self, name: Str, lines: [Chosen]) -> List<Carrier> {
  claim if succeeds { result.size == lines.size }

  var carriers = List<Carrier>(), misfits = List<Chosen>()
  by_function = lines.sorted_by(it => it.function)
  runs = by_function.chunks_by(it => it.function)
  for index, own in runs {
    invariant carriers.size == runs[..index].flat_map(run => run).size

    declared = own.sorted_by(it => plan.declared_place(it.carrier))
    order = if @first_misfit(declared) is none { declared } else { copy own }
    if @first_misfit(order) is some(misfit) { misfits.push(misfit) }
    carriers += order.map(it => copy it.carrier)
  }

  if misfits.min_by(it => it.line) is some(first) {
    function = @package.functions[first.function].name
    fail refuse(
      first.line,
      "{function} has no place for {name} that keeps its arguments' side effects in order",
    )
  }

  carriers
}

// Tries placing one function's lines in this order.
fn Checker.first_misfit(self, lines: [Chosen]) -> Chosen? {
  var trial = copy @draft.signatures[lines[0].function]
  for chosen in lines {
    if not trial.pack(chosen.carrier.filter_map(id => @package.variables[id].position)) {
      return chosen
    }
  }

  none
}
