// The form in which structs are proposed to the user, who gives them back as choices:
//
//     shoot{date, venue} as booked
//       confirm(day, place)
//       quote(date, venue)
//
// The user may put a star before a struct's name, to have it passed by pointer.
import unicode
import ./golang { Package }
import ./naming { StructStyle }
import ./plan { Bundle }

// Lists the structs in the order that they were chosen. Where a struct goes in a signature depends
// on those that were there before it, so no other order would be sure to give the same revision.
pub fn write(package: Package, bundles: [Bundle], styles: [StructStyle], literals: [Int]) -> Text {
  if bundles.is_empty() { return "# There's nothing to bundle.\n" }

  labels = function_labels(package)
  in_order_chosen = List.filled_by(bundles.size, id => id).sorted_by(id => bundles[id].order_chosen)
  paragraphs = in_order_chosen.map(id => {
    var text = "# calls: {bundles[id].calls}, literals: {literals[id]}\n"
    text.add("{styles[id].type_name}\{{styles[id].fields.join(", ")}}\n")
    for receiver in bundles[id].receivers {
      parameters = receiver.parameters.map(variable => package.variables[variable].name)
      text.add("  {labels[receiver.function]}({parameters.join(", ")})\n")
    }

    text
  })

  paragraphs.join("\n")
}

// What the form calls each function. Go lets several be named _, so the second of those is _@2.
pub fn function_labels(package: Package) -> List<Text> {
  var counts = Map<Text, Int>()
  package.functions.map(function => {
    counts.increment(function.name)
    count = counts[function.name]
    if count == 1 { copy function.name } else { "{function.name}@{count}" }
  })
}

// A struct's line, and the lines below it. What a line holds is none if it's malformed.
pub data Entry { line: Int, heading: Heading?, takers: List<Taker> = [] }
pub data Heading { name: Text, columns: List<Text>, variable: Text?, is_starred: Bool = false }
pub data Taker { line: Int, use: Use? }
pub data Use { function: Text, parameters: List<Text> }

// Keeps the malformed lines, since one above them may turn out to be at fault too.
pub fn read(text: Str) -> List<Entry> {
  var entries = List<Entry>()
  for index, whole_line in text.lines() {
    (content, _) = whole_line.cut('#')
    if unicode.trim(content).is_empty() { continue }

    line = index + 1
    is_heading = content.has('{') and not content.has('(') and not content.has(')')
    if is_heading or entries.is_empty() {
      entries.push(Entry { line, heading: read_heading(content) })
    } else {
      entries[entries.size - 1].takers.push(Taker { line, use: read_use(content) })
    }
  }

  entries
}

fn read_heading(text: Str) -> Heading? {
  after_star = unicode.trim(text).strip_prefix("*")
  if after_star?.has('*') == true { return none }

  (name, some(rest)) = (after_star else text).cut('{') else return none
  (columns, some(after)) = rest.cut('}') else return none
  variable: Text? = match unicode.words(after) {
    [] => none
    ["as", given] => try read_word(given)
    else => return none
  }

  Heading {
    name: try read_word(name),
    columns: try read_words(columns, ","),
    variable,
    is_starred: after_star is not none,
  }
}

fn read_use(text: Str) -> Use? {
  (name, some(rest)) = text.cut('(') else return none
  (parameters, some(after)) = rest.cut(')') else return none
  parts = try read_words(name, ".")
  if parts.is_empty() or not unicode.trim(after).is_empty() { return none }
  Use { function: parts.join("."), parameters: try read_words(parameters, ",") }
}

fn read_words(text: Str, separator: Str) -> List<Text>? {
  var words = List<Text>()
  if unicode.trim(text).is_empty() { return words }
  for part in text.split_text(separator) { words.push(try read_word(part)) }
  words
}

const punctuation = ascii_set("\{}(),")

// A word needn't be a legal name.
fn read_word(text: Str) -> Text? {
  [word] = unicode.words(text) else return none
  if word.find_in(punctuation) is none { copy word } else { none }
}
