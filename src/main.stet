// bundler [--dry-run] [--exported] [--min-size N] [--propose | --choices FILE] FOLDER
//
// Turns the values that a Go package always passes along together into structs.
import cli
import exec
import io
import system
import ./choices
import ./earlier_runs
import ./golang { ChangedBuilds, Golang, InvalidPackage, Library, Package, Source }
import ./groups { GroupSize }
import ./libraries
import ./naming { StructStyle }
import ./package_folder
import ./plan { Plan }
import ./proposal
import ./report
import ./rewrite
import ./saving

// Bundles the parameters that travel together in a Go package, and revises its files in place.
data Options {
  folder: cli.File,
  dry_run: Bool,  // print the report, but change no file
  exported: Bool,  // also change a library's exported functions, which breaks their outside callers
  min_size: GroupSize = 2,  // bundle only groups of at least N values
  propose: Bool,  // print the structs in a form to edit, and change no file
  choices: cli.File?,  // make just the structs in FILE, which has that form
} where not propose or choices is none, "--propose and --choices can't be used together"

Options is cli.Cli {
  folder as "FOLDER", dry_run as "-n --dry-run", choices as "--choices FILE"
}

// The revised package doesn't compile, which is a fault of this program's.
data BadRevision { message: Text }

data ChoicesFile { name: Text, text: Text }
data WrongChoices { message: Text }

// The package has the calls and the pins that Go reported, apart from those that --exported lifts.
spec fn keeps_facts(package: Package, reported: Package, options: Options) -> Bool {
  package.calls == reported.calls
    and package.functions.size == reported.functions.size
    and every id, function in reported.functions {
      package.functions[id].pin
        == if options.exported and function.pin == :exported { none } else { function.pin }
    }
}

fn run(options: Options) {
  claim if options.dry_run or options.propose {
    saving.save never called and saving.finish_saving never called
  }

  claim never uses files except [
    files.read,
    saving.save,
    saving.finish_saving,
    io.Folder.open_to_edit,
    io.Folder.lock,
    exec.run,
  ]
  claim before saving.save(_, _, saved) { Golang.tidy returned saved }
  claim before rewrite.revise(revised, _, _) {
    last Golang.inspect returned reported and keeps_facts(revised, reported, options)
  }

  // Only the user's choices can ask for a pointer.
  claim before rewrite.revise(_, _, styles) {
    options.choices is not none or every style in styles { not style.is_pointer }
  }

  // This comes before the lock, since the file may be a pipe from another run.
  given = options.choices.map(file => ChoicesFile {
    name: file.text(),
    text: io.read(file.path()).utf8_lossy(),
  })

  path = options.folder.path()
  is_dry = options.dry_run or options.propose
  folder = if is_dry { io.Folder.open_to_read(path) } else { io.Folder.open_to_edit(path) }
  _lock = folder.lock(shared: is_dry)
  if not is_dry { saving.recover(folder, path) }
  saving.refuse_if_interrupted(folder)

  sources = package_folder.read_sources(folder)
  imported = libraries.load(path, Golang.import_paths(sources))
  var package = Golang.inspect(sources, imported)
  earlier_runs.exclude_their_structs(edit package)
  if options.exported { package.unpin_exported() }

  (chosen, styles) = if given is some(file) {
    follow(package, file)
  } else {
    search(package, options.min_size)
  }

  revision = rewrite.revise(package, chosen, styles)
  if not chosen.bundles.is_empty() {
    revised = tidy(revision.sources, sources, imported)
    if not is_dry { saving.save(folder, sources, revised) }
  }

  io.write_stdout(
    if options.propose {
      proposal.write(package, chosen.bundles, styles, revision.literals)
    } else if given is not none {
      report.structs(package, chosen.bundles, styles)
    } else {
      report.structs(package, chosen.bundles, styles) + report.pins(package, options.min_size)
    }
  )
}

fn search(package: Package, min_size: GroupSize) -> (Plan, List<StructStyle>) {
  claim result.0.keeps_rules(package)
  claim every style in result.1 { not style.is_pointer }

  chosen = plan.make(package, min_size)
  if not chosen.cut_short.is_empty() {
    io.print_error("bundler: {report.warning(package, chosen.cut_short)}")
  }

  styles = naming.name_structs(package, chosen.bundles)
  (chosen, styles)
}

fn follow(package: Package, file: ChoicesFile) -> (Plan, List<StructStyle>) {
  claim if succeeds { result.0.keeps_rules(package) }

  choices.make_plan(package, proposal.read(file.text)) catch fault {
    fail WrongChoices { message: "{file.name}:{fault.line}: {fault.reason}" }
  }
}

fn tidy(revised: [Source], originals: [Source], imported: [Library]) -> List<Source> {
  Golang.tidy(revised, originals, imported) catch InvalidPackage(e) {
    fail BadRevision { message: e.message }
  }
}

// Go's errors may have several lines. They may also quote any character, which each line escapes.
fn report_error(exit_code: u8, message: Str) -> u8 {
  for line in "bundler: {message}".split('\n') { Log.line(system.unquoted_line(line)) }
  exit_code
}

fn main() -> u8 {
  options = cli.read<Options>("bundler") catch e { return cli.report(e) }
  run(options) catch failure {
    return match failure {
      InvalidPackage(invalid) => report_error(1, invalid.message)
      libraries.Unavailable(unavailable) => report_error(2, unavailable.message)
      saving.Refusal(refusal) => report_error(2, "{refusal}")
      WrongChoices(wrong) => report_error(2, wrong.message)
      io.Error(reason) => report_error(2, "{reason}")
      BadRevision(bad) =>
        report_error(3, "nothing was saved, as the revision wouldn't compile: {bad.message}")
      ChangedBuilds(changed) => report_error(
        3,
        "nothing was saved, as formatting {changed.file} would change which builds have it. Move or remove its misplaced // +build or //go:build line",
      )
    }
  }

  0
}
