// Finds the packages that a Go package imports. Only the go command knows where modules,
// workspaces and vendor folders put them, so this asks it, as Go's own importer does.
import exec { EnvVar, any_argument, any_env }
import io
import json { Json }
import system
import ./go_flags
import ./golang { Library }

pub data Unavailable { message: Text }

pub fn load(folder: Path, paths: [Text]) -> List<Library> {
  if paths.is_empty() { return [] }  // With no paths, go would list the folder's own package.

  var libraries = List<Library>()
  for line in list_export_files(folder, paths).lines() {
    (path, some(file)) = line.cut('=') else fail Unavailable { message: "go list printed {line}" }

    // The file is in Go's build cache, which may be anywhere. The standard library's own imports
    // are listed under vendor/.
    export_data = io.read(system.any_path(file))
    libraries.push(Library { path: path.trim_prefix("vendor/"), export_data })
  }

  libraries
}

// Returns a line for each package: its path, `=` and the file that describes it.
fn list_export_files(folder: Path, paths: [Text]) -> Text {
  user = read_settings(folder)

  // The package's own files are chosen for this machine and no tags, so its imports have to be too.
  settings = offline() + [
    any_env("GOOS", user.host_system),
    any_env("GOARCH", user.host_processor),
    any_env("GOFLAGS", go_flags.for_listing(user.flags)),
  ]

  start = exec.Start { folder, settings }
  if user.work_file is not "" | "off" {
    check_workspace(paths, start, locking_overlay(folder, user))
  }

  command: Command = "go list -export -f \{\{.ImportPath}}=\{\{.Export}} -- {any_argument(paths)}"
  output_of("go list", () => exec.run(command, start))
}

// Fails if listing the paths would update go.work.sum. No flag forbids that, but go stops rather
// than write a file that an overlay replaces. The real listing goes without this overlay, since a
// //go:embed pattern could match that file even if it doesn't exist.
fn check_workspace(paths: [Text], start: exec.Start, overlay: Overlay) {
  command: Command = "go list -e -overlay=/dev/stdin -- {any_argument(paths)}"
  with_input = exec.Start { ..start, input_permit: exec.any_input() }
  _ = output_of(
    "go list",
    () => exec.run(command, with_input, input: json.encode(overlay).bytes),
  ) catch e {
    if not e.message.contains("updates to go.sum needed") { fail e }
    fail Unavailable { message: "go.work.sum needs updating, which go vet would do" }
  }
}

// The JSON that -overlay reads, as in {"Replace": {"a.go": "b.go"}}.
type Overlay = Map<Text, Map<Text, Text>>

// Replaces go.work.sum with itself. Go takes only one overlay, so this includes the user's.
fn locking_overlay(folder: Path, user: GoSettings) -> Overlay {
  var overlay: Overlay = Map()
  if go_flags.overlay_file(user.flags) is some(name) {
    file = system.any_path(if name.starts_with("/") { name } else { "{folder}/{name}" })
    overlay = json.decode<Overlay>(io.read(file)) catch json.Error(e) {
      fail Unavailable { message: "{name} isn't an overlay: {e}" }
    }
  }

  sums = "{user.work_file}.sum"
  overlay.get_or_insert("Replace", Map())[sums] = sums
  overlay
}

// What the environment and `go env -w` add up to.
data GoSettings { host_system: Text, host_processor: Text, flags: Text, work_file: Text }

GoSettings is Json {
  host_system as "GOHOSTOS"
  host_processor as "GOHOSTARCH"
  flags as "GOFLAGS"
  work_file as "GOWORK"
}

fn read_settings(folder: Path) -> GoSettings {
  start = exec.Start { folder, settings: offline() }
  output =
    output_of("go env", () => exec.run("go env -json GOHOSTOS GOHOSTARCH GOFLAGS GOWORK", start))
  json.try_decode<GoSettings>(output) else fail Unavailable { message: "go env printed {output}" }
}

// With no proxy, and no module that may bypass it, go downloads neither modules nor toolchains.
fn offline() -> List<EnvVar> {
  [EnvVar { name: "GOPROXY", value: "off" }, EnvVar { name: "GONOPROXY", value: "none" }]
}

fn output_of(name: Str, run_go: fn() -> exec.RunResult fails exec.RunError) -> Text {
  run = run_go() catch e { fail Unavailable { message: "can't run go: {e}" } }
  output = run.output_if_ok()
    else fail Unavailable { message: "{name} failed: {run.error.utf8_lossy().trim()}" }

  output.utf8() else fail Unavailable { message: "{name} printed a path that isn't UTF-8" }
}
