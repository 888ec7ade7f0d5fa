// A slow and obvious way to choose bundles, to compare with `plan.make`, and to judge a user's
// choices. It follows NOTES.md, tries every set of variables, and has to share no code with groups,
// signature, plan or choices.
import ./golang { Call, Effect, FunctionId, Package, VariableId }

// Variables of one function, in ascending order.
pub type Values = List<VariableId>

// Parameters that become one struct, and the position that it takes.
pub data Taken { parameters: Values, anchor: Size }

// A group that the search picks, with what its struct would do.
pub data Pick { receivers: List<Taken>, out_of_order: List<FunctionId>, removed_arguments: Int }

type Model { package: read Package, taken: List<Taken> = [] }

// Returns the picks, best first.
pub fn choose(package: Package, min_size: Int) -> List<Pick> {
  var model = Model { package }, picks = List<Pick>()
  loop {
    possible = model.all_groups(min_size).filter_map(group => model.weigh(group))
    if possible.is_empty() { break }

    for pick in possible {
      if possible.any(other => rank(other) < rank(pick) and model.overlap(pick, other)) { continue }

      model.taken.extend(pick.receivers)
      picks.push(pick)
    }
  }

  picks.sorted_by(rank)
}

fn Model.overlap(self, first: Pick, second: Pick) -> Bool {
  @functions_of(first).has_any(@functions_of(second))
}

fn Model.functions_of(self, pick: Pick) -> Set<FunctionId> {
  Set.of(pick.receivers.map(it => @function_of(it.parameters[0])))
}

fn rank(pick: Pick) -> (Int, Int, Values) {
  first = pick.receivers[0].parameters
  (-pick.removed_arguments, -first.size, first)
}

fn subsets(values: [VariableId]) -> List<Values> {
  var all: List<Values> = [[]]
  for id in values { all += all.map(subset => subset + [id]) }
  all
}

// A group is all the sets of variables that calls connect.
fn Model.all_groups(self, min_size: Int) -> List<List<Values>> {
  var groups = List<List<Values>>()
  for call in @package.calls {
    passed = Set.of(call.arguments.filter_map(argument => argument.variable)).keys().sorted()
    for values in subsets(passed) {
      received = values.filter_map(id => @parameter_for(call, id)).sorted()
      if values.size < min_size or received.size < values.size { continue }

      var merged: List<Values> = [values, received]
      for group in groups {
        if group.has(values) or group.has(received) { merged.extend(group) }
      }

      groups.retain(group => not merged.has(group[0]))
      groups.push(Set.of(merged).keys())
    }
  }

  groups
}

// The first free parameter of the same type that the call passes the variable to.
fn Model.parameter_for(self, call: Call, id: VariableId) -> VariableId? {
  for position, parameter in @package.functions[call.callee].parameters {
    if call.arguments[position].variable == id
        and not @is_taken(id)
        and @is_free(parameter.variable)
        and @package.variables[id].type_id == @package.variables[parameter.variable].type_id {
      return parameter.variable
    }
  }

  none
}

fn Model.is_taken(self, id: VariableId) -> Bool { @taken.any(it => it.parameters.has(id)) }

fn Model.is_free(self, id: VariableId) -> Bool {
  function = @package.functions[@function_of(id)]
  function.pin is none
    and function.parameters.any(
      parameter => parameter.variable == id and parameter.obstacle is none
    )
    and not @is_taken(id)
}

fn Model.function_of(self, id: VariableId) -> FunctionId { @package.variables[id].function }

// What choosing the group would do, or none if fewer than two functions could take it.
fn Model.weigh(self, group: [Values]) -> Pick? {
  var trial = copy self
  var pick = Pick { receivers: [], out_of_order: [], removed_arguments: 0 }
  for values in group.sorted_by(values => values.reversed()) {
    if not values.all(id => trial.is_free(id)) { continue }
    function = @function_of(values[0])
    if trial.first_place(values) is some(taken) {
      trial.taken.push(taken)
      pick.receivers.push(taken)
      calls = @package.calls.count(call => call.callee == function)
      pick.removed_arguments += calls * (values.size - 1)
    } else {
      pick.out_of_order.push_unique(function)
    }
  }

  if @can_share_struct(@functions_of(pick)) { pick } else { none }
}

fn Model.can_share_struct(self, functions: Set<FunctionId>) -> Bool {
  files = functions.map(id => copy @package.files[@package.functions[id].file].build_conditions)
  has_home = files.any(home => files.all(other => home.all(condition => other.has(condition))))
  functions.size >= 2 and has_home
}

fn Model.first_place(self, parameters: Values) -> Taken? {
  function = @function_of(parameters[0])
  for id in parameters {
    taken = Taken { parameters, anchor: try @package.variables[id].position }
    trial = Model { package: @package, taken: @taken + [taken] }
    if @package.calls.all(call => call.callee != function or trial.runs_as_before(call)) {
      return taken
    }
  }

  none
}

fn Model.runs_as_before(self, call: Call) -> Bool {
  parameters = @package.functions[call.callee].parameters
  var written = List<Size>()
  for position, parameter in parameters {
    match @taken.first_where(it => it.parameters.has(parameter.variable)) {
      none => written.push(position)
      some(taken) => if taken.anchor == position {
        written.extend(taken.parameters.filter_map(id => @package.variables[id].position))
      }
    }
  }

  effects = call.arguments.map(argument => argument.effect)
  observe(effects, written) == observe(effects, written.sorted())
}

// Evaluates arguments in this order. Returns how many side effects each could have seen.
fn observe(effects: [Effect], order: [Size]) -> Map<Size, Int> {
  var seen = Map<Size, Int>(), clock = 0
  for position in order {
    if effects[position] != :inert { seen[position] = clock }
    if effects[position] == :acts { clock += 1 }
  }

  seen
}

// A function's line in a user's choices. Its parameters are in the order of the fields.
pub data Line { number: Int, parameters: List<VariableId> }

// The struct's own line is just above the first of these.
pub type Struct = List<Line>

pub type Verdict = refused(line: Int) | made(Set<Taken>)

pub fn judge(package: Package, structs: [Struct]) -> Verdict {
  var model = Model { package }
  for lines in structs {
    functions = Set.of(lines.map(line => model.function_of(line.parameters[0])))
    if not model.can_share_struct(functions) { return :refused(lines[0].number - 1) }

    var faults = List<Int>(), sound = List<Line>()
    for line in lines {
      if not model.is_sound(line, sound) {
        faults.push(line.number)
        break
      }

      sound.push(line)
    }

    for function in functions {
      own = sound.filter(line => model.function_of(line.parameters[0]) == function)
      declared = own.sorted_by(line => line.parameters.sorted().reversed())
      if model.take_all(declared) is not none and model.take_all(own) is some(number) {
        faults.push(number)
      }
    }

    if faults.min() is some(first) { return :refused(first) }
  }

  :made(Set.of(model.taken))
}

fn Model.is_sound(self, line: Line, above: [Line]) -> Bool {
  types = line.parameters.map(id => @package.variables[id].type_id)
  Set.of(line.parameters).size == line.parameters.size
    and line.parameters.all(id => @is_free(id) and above.all(other => not other.parameters.has(id)))
    and above.all(other => other.parameters.map(id => @package.variables[id].type_id) == types)
}

// Takes each line's parameters, or else takes none and returns the first line that has no place.
fn Model.take_all(edit self, lines: [Line]) -> Int? {
  var trial = copy self
  for line in lines {
    trial.taken.push(trial.first_place(line.parameters.sorted()) else return line.number)
  }

  @taken = trial.taken
  none
}
