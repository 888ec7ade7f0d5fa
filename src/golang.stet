// The port to Go's own parser, type checker and formatter. golang.go answers it.

pub data Source { name: Text, text: Text }

// An imported package, as the Go compiler describes it.
pub data Library { path: Text, export_data: List<u8> }

// The package doesn't parse or type-check. The message is Go's, with the file and line.
pub data InvalidPackage { message: Text }

// Once it's formatted, this file wouldn't be in the same builds as before.
pub data ChangedBuilds { file: Text }

// A Go file that's built on this machine.
pub data File {
  source: Source,
  // It's in the builds that meet all of these, such as "linux" and "go test".
  build_conditions: List<Text>,
}

// Positions in a Package's lists.
pub type FileId = Size
pub type FunctionId = Size
pub type VariableId = Size

// A range of bytes in a file.
pub data Span { start: Size, end: Size } where start <= end

// A declared function or method.
pub data Function {
  name: Text,  // A method's includes its type, as in Studio.book.
  file: FileId,
  start: Size,           // counting its doc comment and its directives
  parameter_list: Span,  // what's between the parentheses
  parameters: List<Parameter>,
  body_start: Size?,  // just after the opening brace, if it has a body
  pin: Pin?,
  is_exported: Bool,  // to other packages, which none of a program's functions are
  names: List<Text>,  // every identifier in its declaration
}

// Why a function has to keep its signature.
pub table Pin         | reason: Str {
  satisfies_interface | "it satisfies an interface"
  used_as_value       | "it's used as a value"
  given_results       | "it's called with the results of another call"
  generated           | "it appears in a generated file"
  named_outside       | "a file that isn't checked with the package names it"
  linked              | "the compiler or the linker relies on it"
  ambiguous           | "in another build, its calls may mean another method of that name"
  reflected           | "other packages may reach it through an interface or reflection"
  hidden              | "one of its calls may mean something else without the tests, or on another platform"
  exported            | "it's exported, and --exported wasn't given"
}

// In `start, end int`, both parameters have the same type_span.
pub data Parameter { variable: VariableId, name_span: Span, type_span: Span, obstacle: Obstacle? }

// Why a parameter can't become a field. Go reports all but the last.
pub table Obstacle | reason: Str {
  nameless         | "it has no name"
  variadic         | "it's variadic"
  redeclared       | "a := assigns to it"
  given_generic    | "it's passed a generic function"
  generic          | "its type has a type parameter"
  computed_length  | "its type has an array whose length may differ in another build"
  context          | "it's a context.Context"
  addressed        | "its address, or a part's, may be taken"
  captured         | "a closure may assign to it, or to a part"
  earlier_struct   | "it's a struct from an earlier run"
}

// A parameter of a declared function, or another of its variables that it passes to one.
pub data Variable {
  name: Text,
  function: FunctionId,
  position: Size?,  // among the function's parameters, if it's one
  type_id: Size,    // equal for types that are identical in every build
  uses: List<Span>,
  may_change: Bool,  // after it gets its first value
  // The first place where a new statement could read it. One that's declared in the head of an if,
  // a for or a switch has none.
  readable_at: Size?,
}

// A direct call of a declared function or method.
pub data Call { file: FileId, callee: FunctionId, argument_list: Span, arguments: List<Argument> }

// It has a variable if it's nothing but that variable's name.
pub data Argument { span: Span, effect: Effect, variable: VariableId? }

pub type Effect =
  | inert  // It has the same value whenever it's evaluated.
  | reads  // It reads something that can change, or it may panic.
  | acts   // It calls a function or receives from a channel.

pub data Package {
  files: List<File>,
  functions: List<Function>,
  variables: List<Variable>,
  calls: List<Call>,
  names: List<Text>,  // every identifier in the folder's files, and those that they import
}

// Whether the variable is a parameter that a struct's field could replace.
pub fn Package.can_be_field(self, id: VariableId) -> Bool {
  variable = @variables[id]
  function = @functions[variable.function]
  function.pin is none
    and variable.position is some(position)
    and function.parameters[position].obstacle is none
}

// Frees the functions that are pinned only because they're exported.
pub fn Package.unpin_exported(edit self) {
  claim @calls == old @calls and @functions.size == old @functions.size
  claim every id in 0..@functions.size {
    @functions[id].pin
      == if (old @functions)[id].pin == :exported { none } else { (old @functions)[id].pin }
  }

  for edit function in @functions {
    if function.pin == :exported { function.pin = none }
  }
}

// What Go makes of a word. A keyword isn't a name.
pub data Word { is_name: Bool, is_built_in: Bool, is_exported: Bool }

pub port Golang {
  classify(word: Str) readonly -> Word
  import_paths(sources: [Source]) readonly -> List<Text> fails InvalidPackage
  inspect(sources: [Source], libraries: [Library]) readonly -> Package fails InvalidPackage
  compiles_without_tests(sources: [Source], libraries: [Library]) readonly -> Bool

  // Returns the revised files, formatted and without unused imports. Fails unless the whole package
  // then type-checks, with its tests and, if they may hide a name and it did before, without them.
  // `originals` are all of the folder's files, including those that were revised.
  tidy(revised: [Source], originals: [Source], libraries: [Library]) readonly -> List<Source>
    fails InvalidPackage | ChangedBuilds
}
