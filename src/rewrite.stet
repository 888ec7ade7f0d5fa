// Carries out a plan: declares the structs, and changes the signatures and calls to use them.
import ./earlier_runs
import ./edits { Edit, Piece }
import ./golang { Call, Function, FunctionId, Package, Parameter, Source, Span, VariableId }
import ./groups { Carrier }
import ./lists { CommaList, Item }
import ./naming { StructStyle }
import ./plan { Plan, Receiver }
import ./signature { Slot }

type BundleId = Size

pub data Revision {
  sources: List<Source>,  // the files that change, not yet formatted
  literals: List<Int>,    // for each bundle, how many places build its struct
}

type Rewriter {
  package: read Package,
  plan: read Plan,
  styles: [StructStyle],
  type_names: Set<Text>,
  edits: List<List<Edit>>,  // for each file
  literals: List<Int>,      // for each bundle
  // What each pack of each function's signature receives.
  packs: Map<(FunctionId, Size), (BundleId, Receiver)> = Map(),
  // The name of the struct that has these variables' values.
  holders: Map<(BundleId, Carrier), Text> = Map(),
  // What a packed parameter has become, such as params.date.
  spellings: Map<VariableId, Text> = Map(),
  new_names: Set<(FunctionId, Text)> = Set(),
}
  claim signature.are_of(@plan.signatures, @package)

pub fn revise(package: Package, plan: Plan, styles: [StructStyle]) -> Revision {
  proved require signature.are_of(plan.signatures, package)

  var rewriter = Rewriter {
    package,
    plan,
    styles,
    type_names: Set.of(styles.map(it => copy it.type_name)),
    edits: List.filled(package.files.size, List<Edit>()),
    literals: List.filled(plan.bundles.size, 0),
  }

  for id, bundle in plan.bundles {
    rewriter.declare_struct(id)
    for receiver in bundle.receivers { rewriter.use_fields(id, receiver) }
  }

  for id, planned in plan.signatures {
    if not planned.packs.is_empty() { rewriter.rewrite_signature(id) }
  }

  for (bundle, carrier), places in rewriter.find_meetings() {
    if places.size > 1 { rewriter.build_once(bundle, carrier, places) }
  }

  // These come last, so that a copy takes no name that another variable wants.
  for id, bundle in plan.bundles {
    for receiver in bundle.receivers {
      if not rewriter.can_share(id, receiver.parameters) { rewriter.copy_on_entry(id, receiver) }
    }
  }

  for call in package.calls {
    if not plan.signatures[call.callee].packs.is_empty() { rewriter.rewrite_call(call) }
  }

  var revised = List<Source>()
  for id, file in package.files {
    if rewriter.edits[id].is_empty() { continue }
    revised.push(Source { ..file.source, text: edits.apply(file.source.text, rewriter.edits[id]) })
  }

  Revision { sources: revised, literals: rewriter.literals }
}

// The fields are written as the home function's parameters were, comments and all.
fn Rewriter.declare_struct(edit self, id: BundleId) {
  home = @plan.bundles[id].home
  function = @package.functions[home.function]
  text = @package.files[function.file].source.text
  items = split_parameters(text, function).items
  style = @styles[id]

  var declaration = "{earlier_runs.struct_comment(style.type_name)}\n"
  declaration.add("type {style.type_name} struct \{\n")
  for field, position in @plan.signatures[home.function].packs[home.pack].positions {
    span = function.parameters[position].type_span
    declaration.add(lists.on_own_lines(items[position].before))
    declaration.add(
      "{style.fields[field]} {text[span.start..span.end]} {lists.at_line_end(items[position].after)}\n"
    )
  }

  @edits[function.file].push(edits.insertion(function.start, "{declaration}}\n\n"))
}

// Names the struct that a function receives, and replaces each use of its old parameters.
fn Rewriter.use_fields(edit self, id: BundleId, receiver: Receiver) {
  @packs[(receiver.function, receiver.pack)] = (id, receiver)
  holder = @add_holder(id, receiver.parameters)
  file = @package.functions[receiver.function].file
  for field, variable in receiver.parameters {
    spelling = "{holder}.{@styles[id].fields[field]}"
    for span in @package.variables[variable].uses {
      @edits[file].push(Edit { span, pieces: [:text(spelling)] })
    }

    @spellings[variable] = spelling
  }
}

// Returns the name of a new variable, which will hold the carrier's values.
fn Rewriter.add_holder(edit self, id: BundleId, carrier: Carrier) -> Text {
  function = @package.variables[carrier[0]].function
  name = naming.name_variable(@styles[id], candidate => @is_taken(function, candidate))
  @new_names.add((function, name))
  @holders[(id, carrier)] = name
  name
}

fn Rewriter.is_taken(self, function: FunctionId, name: Str) -> Bool {
  @package.functions[function].names.any(old_name => old_name == name)
    or @new_names.has((function, copy name))
    or @type_names.has(name)
}

// Whether the struct that holds these variables can go from one function to another as it is.
// Through a pointer, the other function would see them change, even after the call has returned.
fn Rewriter.can_share(self, id: BundleId, carrier: Carrier) -> Bool {
  not @styles[id].is_pointer or not @may_change(carrier)
}

fn Rewriter.may_change(self, carrier: Carrier) -> Bool {
  carrier.any(variable => @package.variables[variable].may_change)
}

// Points a function's parameter at a copy, so that its changes don't reach the caller's struct.
fn Rewriter.copy_on_entry(edit self, id: BundleId, receiver: Receiver) {
  pointer = copy @holders[(id, receiver.parameters)]
  name = naming.name_copy(pointer, candidate => @is_taken(receiver.function, candidate))
  @new_names.add((receiver.function, name))

  function = @package.functions[receiver.function]
  start = function.body_start else panic("a function with no body keeps its signature")
  text = @package.files[function.file].source.text
  @edits[function.file].push(
    new_line_after(text, start, "{name} := *{pointer}\n{pointer} = &{name}")
  )
}

// Finds the variables that calls would build a struct from, and where each of those calls is.
fn Rewriter.find_meetings(self) -> Map<(BundleId, Carrier), List<Size>> {
  var meetings = Map<(BundleId, Carrier), List<Size>>()
  for call in @package.calls {
    for index, pack in @plan.signatures[call.callee].packs {
      (bundle, _) = @packs[(call.callee, index)]
      carrier = passed_variables(call, pack.positions) else continue
      if not @holders.has((bundle, carrier)) {
        meetings.get_or_insert((bundle, carrier), []).push(call.argument_list.start)
      }
    }
  }

  meetings
}

// Returns none unless each of these arguments is a variable.
fn passed_variables(call: Call, positions: [Size]) -> Carrier? {
  carrier = positions.filter_map(position => call.arguments[position].variable)
  if carrier.size == positions.size { carrier } else { none }
}

// Builds one struct for several calls, just after the last of its variables is declared. That's
// only right if none of them changes. Otherwise each call is left to build its own.
fn Rewriter.build_once(edit self, id: BundleId, carrier: Carrier, call_places: [Size]) {
  if @may_change(carrier) { return }

  var met_at: Size = 0
  for variable in carrier {
    met_at = max(met_at, @package.variables[variable].readable_at else return)
  }

  if call_places.any(place => place < met_at) { return }  // as inside a `var (…)`

  var values = List<Text>()
  for field, variable in carrier {
    values.push(
      "{@styles[id].fields[field]}: {@spellings.get(variable) else @package.variables[variable].name}"
    )
  }

  holder = @add_holder(id, carrier)
  statement = "{holder} := {@styles[id].literal_head()}\{{values.join(", ")}}"
  file = @package.functions[@package.variables[carrier[0]].function].file
  @edits[file].push(new_line_after(@package.files[file].source.text, met_at, statement))
  @literals[id] += 1
}

// A comment at the end of the line stays with the code that it's about.
fn new_line_after(text: Str, at: Size, statement: Str) -> Edit {
  (rest, _) = text[at..].cut('\n')
  if rest.is_blank() or rest.trim().starts_with("//") {
    edits.insertion(at + rest.size, "\n{statement}")
  } else {
    edits.insertion(at, "\n{statement};")
  }
}

fn Rewriter.rewrite_signature(edit self, id: FunctionId) {
  proved require id < @package.functions.size and @package.functions[id].pin is none

  function = @package.functions[id]
  list = split_parameters(@package.files[function.file].source.text, function)
  slots = @plan.signatures[id].slots(function.parameters.size)
  var items = List<Item>()
  for index, slot in slots {
    items.push(match slot {
      :single(position) => {
        span = function.parameters[position].type_span
        is_type_next = slots.get(index + 1) is some(:single(next))
          and function.parameters[next].type_span == span
        var item = list.items[position]
        if not is_type_next { item.pieces += [:text(" "), :source(span)] }
        item
      }
      :packed(pack, positions) => {
        (bundle, receiver) = @packs[(id, pack)]
        is_home = receiver == @plan.bundles[bundle].home  // Its comments are in the struct.
        replaced: List<Item> = if is_home {
          []
        } else {
          positions.map(position => list.items[position])
        }

        lists.merge(
          replaced,
          "{@holders[(bundle, receiver.parameters)]} {@styles[bundle].parameter_type()}",
        )
      }
    })
  }

  @edits[function.file].push(Edit {
    span: function.parameter_list,
    pieces: lists.join(items, list.layout),
  })
}

// Each item is just a parameter's name, since several may share a type.
fn split_parameters(text: Str, function: Function) -> CommaList {
  var spans = List<Span>()
  for position, parameter in function.parameters {
    is_type_later = function.parameters.get(position + 1)?.type_span == parameter.type_span
    end = if is_type_later { parameter.name_span.end } else { parameter.type_span.end }
    spans.push(Span { start: parameter.name_span.start, end })
  }

  var list = lists.split(text, function.parameter_list, spans)
  for position, parameter in function.parameters {
    edit item = list.items[position]
    item.pieces = [:source(parameter.name_span)]
    if spans[position] != parameter.name_span {
      item.after =
        lists.comments_in(text[parameter.name_span.end..parameter.type_span.start]) + item.after
    }
  }

  list
}

fn Rewriter.rewrite_call(edit self, call: Call) {
  proved require @package.calls.has(call)
  proved require call.callee < @package.functions.size
    and @package.functions[call.callee].pin is none

  text = @package.files[call.file].source.text
  list = lists.split(text, call.argument_list, call.arguments.map(argument => argument.span))
  items = @argument_slots(call).map(slot => match slot {
    :single(position) => copy list.items[position]
    :packed(pack, positions) => @struct_argument(call, pack, positions, list)
  })

  @edits[call.file].push(Edit { span: call.argument_list, pieces: lists.join(items, list.layout) })
}

// The call's arguments, in the order that they're now written and so evaluated.
fn Rewriter.argument_slots(self, call: Call) -> List<Slot> {
  proved require @package.calls.has(call)
  claim signature.has_each_once(signature.written(result), call.arguments.size)
  claim signature.runs_as_before(signature.written(result), signature.effects_of(call))

  @plan.signatures[call.callee].slots(call.arguments.size)
}

// Passes on a struct that already has these values and can be shared, or else builds one. A literal
// lists them in the order of `positions`, which is the order in which they were evaluated.
fn Rewriter.struct_argument(
  edit self,
  call: Call,
  pack: Size,
  positions: [Size],
  list: CommaList,
) -> Item {
  (bundle, _) = @packs[(call.callee, pack)]
  by_field = @plan.signatures[call.callee].packs[pack].positions
  if passed_variables(call, by_field) is some(carrier)
      and @holders.get((bundle, carrier)) is some(holder)
      and @can_share(bundle, carrier) {
    return lists.merge(positions.map(position => list.items[position]), holder)
  }

  @literals[bundle] += 1
  values = positions.map(position => {
    field = by_field.find(position) else panic("a slot holds only its pack's positions")
    item = list.items[position]
    Item { ..item, pieces: [Piece.text("{@styles[bundle].fields[field]}: ")] + item.pieces }
  })

  Item {
    pieces: [Piece.text("{@styles[bundle].literal_head()}\{")]
      + lists.join(values, list.layout)
      + [Piece.text("}")],
  }
}
