// Chooses names for the structs, their fields and their variables, which clash with no others.
import unicode
import ./golang { Package }
import ./plan { Bundle }

// How a bundle's struct is written: its names, and whether it's passed by pointer.
pub data StructStyle {
  stem: Text,       // dateVenue
  type_name: Text,  // dateVenueParams
  fields: List<Text>,
  variable: Text? = none,    // if the user chose one
  is_pointer: Bool = false,  // if the user starred it
}

// The type of its parameters, such as shoot or *shoot.
pub fn StructStyle.parameter_type(self) -> Text {
  if @is_pointer { "*{@type_name}" } else { copy @type_name }
}

// What comes before the braces where it's built, such as shoot or &shoot.
pub fn StructStyle.literal_head(self) -> Text {
  if @is_pointer { "&{@type_name}" } else { copy @type_name }
}

pub fn name_structs(package: Package, bundles: [Bundle]) -> List<StructStyle> {
  claim every style in result { not style.is_pointer }

  var taken = Set.of(package.names), styles = List<StructStyle>()
  for bundle in bundles {
    // Other packages have to be able to build the struct of a function that they can call.
    is_exported = bundle.receivers.any(receiver => package.functions[receiver.function].is_exported)
    fields = name_fields(package, bundle, is_exported)
    stem = stem_of(fields)
    type_name = unused(spelled("{stem}Params", is_exported), name => taken.has(name))
    taken.add(type_name)
    styles.push(StructStyle { stem, type_name, fields })
  }

  styles
}

pub fn stem_of(fields: [Text]) -> Text {
  // The full mapping would turn İ into an i and a mark, which no name may have.
  with_initial(fields[0], unicode.lower_simple) + with_initial(fields[1], unicode.upper)
}

// Unless the user has named it, a function's first struct is `params`, if that's free, and any
// others are named for their fields.
pub fn name_variable(style: StructStyle, is_taken: fn(Str) -> Bool) -> Text {
  if style.variable is some(chosen) { return unused(chosen, is_taken) }
  if is_taken("params") { unused(style.stem, is_taken) } else { "params" }
}

// Names a function's own copy of the struct that `pointer` points to.
pub fn name_copy(pointer: Str, is_taken: fn(Str) -> Bool) -> Text {
  unused("{pointer}Copy", is_taken)
}

// Each field gets the name that its value most often has. A tie goes to the longer name.
fn name_fields(package: Package, bundle: Bundle, is_exported: Bool) -> List<Text> {
  var fields = List<Text>()
  for field in 0..bundle.home.parameters.size {
    var counts = Map<Text, Int>()
    for carrier in bundle.carriers {
      counts.increment(spelled(package.variables[carrier[field]].name, is_exported))
    }

    names = counts.keys().sorted_by(name => (-counts[name], -name.size))
    fields.push(
      if names.first_where(name => not fields.has(name)) is some(name) {
        copy name
      } else {
        unused(names[0], name => fields.any(other => other == name))
      }
    )
  }

  fields
}

// Returns the first of name, name2, name3 and so on that isn't taken.
fn unused(name: Str, is_taken: fn(Str) -> Bool) -> Text {
  var candidate = copy name, number = 1
  while is_taken(candidate) {
    number += 1
    candidate = "{name}{number}"
  }

  candidate
}

fn spelled(name: Str, is_exported: Bool) -> Text {
  if not is_exported { return name }
  capitalized = with_initial(name, unicode.upper)
  if unicode.is_upper(capitalized.char_list()[0]) { capitalized } else { "X{name}" }
}

fn with_initial(name: Str, change_case: fn(Str) -> Text) -> Text {
  initial_size = name.char_list()[0].utf8_size()
  change_case(name[..initial_size]) + name[initial_size..]
}
