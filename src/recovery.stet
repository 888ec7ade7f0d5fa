// Finishes a save that an earlier run was interrupted in, unless that could break the package.
import io
import ./golang { ChangedBuilds, Golang, InvalidPackage, Library, Source }
import ./libraries
import ./package_folder { Conflict, Unfinished }

pub fn finish_earlier_save(folder: io.Folder, path: Path) {
  claim before package_folder.finish_saving(_) {
    package_folder.find_unfinished returned none or check returned _
  }

  if package_folder.find_unfinished(folder) is some(save) {
    check(save, path) catch InvalidPackage(invalid) { fail Conflict.would_break(invalid.message) }

    io.print_error("bundler: finishing an earlier save, which was interrupted")
  }

  package_folder.finish_saving(folder)
}

fn check(save: Unfinished, path: Path) {
  if save.remaining.is_empty() { return }

  imported = libraries.load(path, Golang.import_paths(save.current))
  _ = Golang.tidy(save.remaining, save.current, imported) catch ChangedBuilds(changed) {
    fail Conflict.would_break("{changed.file} would be in other builds")
  }

  if save.edited.is_empty() { return }

  // An edit may rely on an old signature in a way that go/types doesn't see. That risk is only
  // worth taking to mend a package that's broken as it is, and never for a file that isn't checked.
  without_tests = save.current.filter(source => not source.name.ends_with("_test.go"))
  is_broken = not compiles(save.current, imported) and not compiles(without_tests, imported)
  checked = Golang.inspect(save.finished(), imported).files.map(file => file.source.name)
  for name in save.edited {
    if not (is_broken and checked.has(name)) { fail Conflict.risky_edit(name) }
  }
}

fn compiles(sources: [Source], imported: [Library]) -> Bool {
  _ = Golang.inspect(sources, imported) catch _ { return false }
  true
}
