// Finds the packages that a Go package imports. Only the go command knows where modules,
// workspaces and vendor folders put them, so this asks it, as Go's own importer does.
import exec { EnvVar, any_argument, any_env }
import io
import json { Json }
import system
import ./go_flags
import ./golang { Library }

pub data Unavailable { message: Text }

pub fn load(folder: Path, paths: [Text]) -> List<Library> {
  if paths.is_empty() { return [] }  // With no paths, go would list the folder's own package.

  var libraries = List<Library>()
  for line in list_export_files(folder, paths).lines() {
    (path, some(file)) = line.cut('=') else fail Unavailable { message: "go list printed {line}" }

    // The file is in Go's build cache, which may be anywhere. The standard library's own imports
    // are listed under vendor/.
    export_data = io.read(system.any_path(file))
    libraries.push(Library { path: path.trim_prefix("vendor/"), export_data })
  }

  libraries
}

// Returns a line for each package: its path, `=` and the file that describes it.
fn list_export_files(folder: Path, paths: [Text]) -> Text {
  user = read_settings(folder)

  // The package's own files are chosen for this machine and no tags, so its imports have to be too.
  settings = [
    any_env("GOOS", user.host_system),
    any_env("GOARCH", user.host_processor),
    any_env("GOFLAGS", go_flags.for_listing(user.flags)),
  ]

  command: Command = "go list -export -f \{\{.ImportPath}}=\{\{.Export}} -- {any_argument(paths)}"
  run_go("go list", command, folder, settings)
}

// What the environment and `go env -w` add up to.
data GoSettings { host_system: Text, host_processor: Text, flags: Text }

GoSettings is Json {
  host_system as "GOHOSTOS"
  host_processor as "GOHOSTARCH"
  flags as "GOFLAGS"
}

fn read_settings(folder: Path) -> GoSettings {
  output = run_go("go env", "go env -json GOHOSTOS GOHOSTARCH GOFLAGS", folder, [])
  json.try_decode<GoSettings>(output) else fail Unavailable { message: "go env printed {output}" }
}

fn run_go(name: Str, command: Command, folder: Path, settings: [EnvVar]) -> Text {
  // With no proxy, and no module that may bypass it, go downloads neither modules nor toolchains.
  offline: List<EnvVar> = [
    EnvVar { name: "GOPROXY", value: "off" },
    EnvVar { name: "GONOPROXY", value: "none" },
  ]

  start = exec.Start { folder, settings: offline + settings }
  run = exec.run(command, start) catch e { fail Unavailable { message: "can't run go: {e}" } }
  output = run.output_if_ok() else fail Unavailable {
    message: "{name} failed: {run.error.utf8_lossy().words().list().join(" ")}",
  }

  output.utf8() else fail Unavailable { message: "{name} printed a path that isn't UTF-8" }
}
