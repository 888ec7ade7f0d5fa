// The form in which structs are proposed to the user:
//
//     dateVenueParams{date, venue}
//       confirm(day, place)
//       quote(date, venue)
import ./golang { Package }
import ./naming { StructNames }
import ./plan { Bundle }

// Lists the structs in the order that they were chosen. Where a struct goes in a signature depends
// on those that were there before it, so no other order would be sure to give the same revision.
pub fn write(package: Package, bundles: [Bundle], names: [StructNames], literals: [Int]) -> Text {
  if bundles.is_empty() { return "# There's nothing to bundle.\n" }

  labels = function_labels(package)
  in_order_chosen = List.filled_by(bundles.size, id => id).sorted_by(id => bundles[id].round)
  paragraphs = in_order_chosen.map(id => {
    var text = "# calls: {bundles[id].calls}, literals: {literals[id]}\n"
    text.add("{names[id].type_name}\{{names[id].fields.join(", ")}}\n")
    for receiver in bundles[id].receivers {
      parameters = receiver.parameters.map(variable => package.variables[variable].name)
      text.add("  {labels[receiver.function]}({parameters.join(", ")})\n")
    }

    text
  })

  paragraphs.join("\n")
}

// What the form calls each function. Go lets several be named _, so the second of those is _@2.
pub fn function_labels(package: Package) -> List<Text> {
  var counts = Map<Text, Int>()
  package.functions.map(function => {
    counts.increment(function.name)
    count = counts[function.name]
    if count == 1 { copy function.name } else { "{function.name}@{count}" }
  })
}
