// Tells the user which structs were chosen, and why some functions were left alone.
import ./golang { FunctionId, Package }
import ./groups { GroupSize }
import ./naming { StructStyle }
import ./plan { Bundle }

pub fn structs(package: Package, bundles: [Bundle], styles: [StructStyle]) -> Text {
  var text = if bundles.is_empty() { "There's nothing to bundle.\n" } else { "" }
  for index, bundle in bundles {
    removed = bundle.removed_arguments.with_noun("argument", "arguments")
    text.add(
      "{styles[index].parameter_type()}\{{styles[index].fields.join(", ")}} removes {removed}\n"
    )
    text.add("  taken by {list(package, bundle.receivers.map(receiver => receiver.function))}\n")
    if not bundle.out_of_order.is_empty() {
      text.add("  not by {list(package, bundle.out_of_order)}: it would reorder side effects\n")
    }
  }

  text
}

pub fn pins(package: Package, min_size: GroupSize) -> Text {
  var text = ""
  for id in functions_with_groups(package, min_size) {
    function = package.functions[id]
    if function.pin is some(pin) {
      text.add("{function.name} keeps its signature: {pin.reason}\n")
    }
  }

  text
}

pub fn warning(package: Package, cut_short: [FunctionId]) -> Text {
  "the search was cut short in {list(package, cut_short)}, so it may have missed a group"
}

fn list(package: Package, functions: [FunctionId]) -> Text {
  Set.of(functions).map(id => package.functions[id].name).join(", ")
}

// The functions that a user might expect to change: those that are passed enough variables at once,
// or that pass on enough of their parameters.
fn functions_with_groups(package: Package, min_size: GroupSize) -> List<FunctionId> {
  var functions = Set<FunctionId>()
  for call in package.calls {
    passed = call.arguments.filter_map(argument => argument.variable)
    if passed.size >= min_size { functions.add(call.callee) }
    if passed.count(id => package.variables[id].position is not none) >= min_size {
      functions.add(package.variables[passed[0]].function)
    }
  }

  functions.keys().sorted()
}
