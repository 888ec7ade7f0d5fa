// Finds the packages that a Go package imports. Only the go command knows where modules,
// workspaces and vendor folders put them, so this asks it, as Go's own importer does.
import exec { EnvVar, any_argument }
import io
import system
import ./golang { Library }

pub data Unavailable { message: Text }

pub fn load(folder: Path, paths: [Text]) -> List<Library> {
  if paths.is_empty() { return [] }  // With no paths, go would list the folder's own package.

  var libraries = List<Library>()
  for line in list_export_files(folder, paths).lines() {
    (path, some(file)) = line.cut('=') else fail Unavailable { message: "go list printed {line}" }

    // The file is in Go's build cache, which may be anywhere. The standard library's own imports
    // are listed under vendor/.
    export_data = io.read(system.any_path(file))
    libraries.push(Library { path: path.trim_prefix("vendor/"), export_data })
  }

  libraries
}

// Returns a line for each package: its path, `=` and the file that describes it.
fn list_export_files(folder: Path, paths: [Text]) -> Text {
  command: Command = "go list -export -f \{\{.ImportPath}}=\{\{.Export}} -- {any_argument(paths)}"

  // With no proxy, and no module that may bypass it, go downloads neither modules nor toolchains.
  start = exec.Start {
    folder,
    settings: [
      EnvVar { name: "GOPROXY", value: "off" },
      EnvVar { name: "GONOPROXY", value: "none" },
    ],
  }

  run = exec.run(command, start) catch e { fail Unavailable { message: "can't run go: {e}" } }
  output = run.output_if_ok() else fail Unavailable {
    message: "go list failed: {run.error.utf8_lossy().words().list().join(" ")}",
  }

  output.utf8() else fail Unavailable { message: "go list printed a path that isn't UTF-8" }
}
