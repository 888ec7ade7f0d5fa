// The port to Go's own parser, type checker and formatter. golang.go answers it.

pub data Source { name: Text, text: Text }

// An imported package, as the Go compiler describes it.
pub data Library { path: Text, export_data: List<u8> }

// The package doesn't parse or type-check. The message is Go's, with the file and line.
pub data InvalidPackage { message: Text }

// A Go file that's built on this machine.
pub data File {
  source: Source,
  // Files with the same scope are always built together. It's empty for those in every build.
  build_scope: Text,
}

pub data Package { files: List<File> }

pub port Golang {
  import_paths(sources: [Source]) readonly -> List<Text> fails InvalidPackage
  inspect(sources: [Source], libraries: [Library]) readonly -> Package fails InvalidPackage
}
