// Recognizes the structs that earlier runs declared, by their comment. If one of them, or a
// pointer to one, became a field of another, its values would have joined two bundles.
import ./golang { Package }

const comment_end = " holds values that are passed along together."

pub fn struct_comment(type_name: Str) -> Text { "// {type_name}{comment_end}" }

pub fn exclude_their_structs(edit package: Package) {
  claim package.calls == old package.calls and package.functions.size == old package.functions.size
  claim every id in 0..package.functions.size {
    package.functions[id].pin == (old package.functions)[id].pin
  }

  var type_names = Set<Text>()
  for file in package.files {
    for line in file.source.text.lines() {
      // The comment follows other code if the struct's first function did.
      start = line.strip_suffix(comment_end) else continue
      if start.split_text("// ").last() is some(name) { type_names.add(name) }
    }
  }

  for edit function in package.functions {
    text = package.files[function.file].source.text
    for edit parameter in function.parameters {
      written = text[parameter.type_span.start..parameter.type_span.end]
      if type_names.has(written.trim_prefix("*").trim()) { parameter.obstacle = :earlier_struct }
    }
  }
}
