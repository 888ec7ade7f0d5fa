// Replaces several of a package's files as one change, and recovers if that's interrupted.
//
// A change is written to a draft folder, which has each file's old and new text, and a digest of
// every source file. Renaming that folder commits it, and the new files are then moved into place.
//
// If the run is killed, the next one drops a draft. It finishes a committed change only if
// `check_unfinished` finds that safe, since the user may have changed the package in between.
import codec
import io
import sha256
import ./golang { ChangedBuilds, Golang, InvalidPackage, Library, Source }
import ./libraries
import ./package_folder

// Go ignores folders whose names begin with a dot.
const draft = ".bundler-draft"
const committed = ".bundler-committed"

pub type Refusal =
  | changed_during_run(file: Text)  // It isn't as this run read it.
  | interrupted                     // There's a save to finish, which a dry run can't do.
  | would_overwrite(file: Text)     // It's still to be replaced, but has neither of its two texts.
  | put_back(file: Text)            // It was replaced, but has its old text again.
  | would_break(reason: Text)       // Go doesn't accept the finished package.
  | unrecorded(file: Text)          // The save has no digest of the text that it has now.

const start_again = "so nothing was changed. Put back each file that the run replaced, from {committed}/old, then remove {committed} and run again"

Refusal is Shown {
  fn text(self) -> Text {
    match self {
      :changed_during_run(file) =>
        "{file} was edited while it was being revised, so nothing was saved"
      :interrupted => "the last run was interrupted. Run it without --dry-run to finish it"
      :would_overwrite(file) => "{file} was edited after a run was interrupted. Merge in the files in {committed}/new, and remove {committed}"
      :put_back(file) => "{file} was put back after a run was interrupted, {start_again}"
      :would_break(reason) => "finishing a run that was interrupted would break the package, {start_again}. The trouble is: {reason}"
      :unrecorded(file) => "{file} was edited or added after a run was interrupted, {start_again}"
    }
  }
}

// `originals` are all of the package's files, as they were read.
pub fn save(folder: io.Folder, originals: [Source], revised: [Source]) {
  write_draft(folder, originals, revised) catch e {
    folder.remove_tree(draft)
    fail e
  }

  folder.rename(draft, committed)
  finish_saving(folder)
}

fn write_draft(folder: io.Folder, originals: [Source], revised: [Source]) {
  folder.make_folders("{draft}/old")
  folder.make_folders("{draft}/new")
  for source in revised {
    folder.copy_file(source.name, "{draft}/old/{source.name}")
    folder.stage(source.name, source.text, at: "{draft}/new/{source.name}")
  }

  folder.save("{draft}/digests", (originals.map(digest) + revised.map(digest)).join("\n"))

  // Any file that's new or edited might call a function whose signature is about to change.
  refuse_if_interrupted(folder)
  current = package_folder.read_sources(folder)
  changed = current.first_where(it => not originals.has(it))
    else originals.first_where(it => not current.has(it))
  if changed is some(source) { fail Refusal.changed_during_run(source.name) }
}

fn digest(source: Source) -> Text { codec.hex(sha256.sha256("{source.name}/{source.text}")) }

// Completes a change that was committed, and drops one that wasn't.
pub fn finish_saving(folder: io.Folder) {
  if folder.exists(draft) { folder.remove_tree(draft) }
  if not has_unfinished(folder) { return }

  names = names_in(folder, "{committed}/new")
  check_no_overwrite(folder, names)  // The user may have been editing during any earlier check.
  for name in names { folder.rename("{committed}/new/{name}", name) }
  folder.remove_tree(committed)
}

fn has_unfinished(folder: io.Folder) -> Bool { folder.exists(committed) }

pub fn refuse_if_interrupted(folder: io.Folder) {
  if has_unfinished(folder) { fail Refusal.interrupted }
}

pub fn recover(folder: io.Folder, path: Path) {
  claim before finish_saving(_) { has_unfinished returned false or check_unfinished returned _ }

  if has_unfinished(folder) {
    check_unfinished(folder, path) catch InvalidPackage(invalid) {
      fail Refusal.would_break(invalid.message)
    }

    io.print_error("bundler: finishing an earlier save, which was interrupted")
  }

  finish_saving(folder)
}

// Fails with the first reason not to finish an earlier run's save.
fn check_unfinished(folder: io.Folder, path: Path) {
  names = names_in(folder, "{committed}/new")
  check_no_overwrite(folder, names)
  check_none_put_back(folder, names)

  current = package_folder.read_sources(folder)
  unrecorded = find_unrecorded(folder, current)
  remaining = names.map(name => Source { name, text: folder.read_text("{committed}/new/{name}") })
  if remaining.is_empty() { return }

  imported = libraries.load(path, Golang.import_paths(current))
  check_as_revision(remaining, current, imported)
  check_unrecorded(unrecorded, remaining, current, imported)
}

// The run may have been killed while it was removing the folder.
fn names_in(folder: io.Folder, path: Str) -> List<Text> {
  folder.list_names(path) catch io.Error { reason: :missing, .. } { [] }
}

fn check_no_overwrite(folder: io.Folder, remaining_names: [Text]) {
  for name in remaining_names {
    if not is_old_or_new(folder, name) { fail Refusal.would_overwrite(name) }
  }
}

// After a power cut, a new file that had been moved may be in both places.
fn is_old_or_new(folder: io.Folder, name: Str) -> Bool {
  if not folder.exists(name) { return false }
  current = folder.read(name)
  current == folder.read("{committed}/new/{name}")
    or current == folder.read("{committed}/old/{name}")
}

fn check_none_put_back(folder: io.Folder, remaining_names: [Text]) {
  for name in names_in(folder, "{committed}/old") {
    if remaining_names.has(name) or not folder.exists(name) { continue }
    if folder.read(name) == folder.read("{committed}/old/{name}") { fail Refusal.put_back(name) }
  }
}

// Names the files that the user has changed or added since the save was committed.
fn find_unrecorded(folder: io.Folder, current: [Source]) -> List<Text> {
  if not folder.exists("{committed}/digests") { return [] }  // Earlier releases wrote none.

  recorded = Set.of(folder.read_text("{committed}/digests").lines().map(line => copy line))
  current.filter(source => not recorded.has(digest(source))).map(source => copy source.name)
}

// The remaining files have to pass the checks that a new revision does. They're tidy already, so
// all that matters is whether `tidy` fails.
fn check_as_revision(remaining: [Source], current: [Source], imported: [Library]) {
  _ = Golang.tidy(remaining, current, imported) catch ChangedBuilds(changed) {
    fail Refusal.would_break("{changed.file} would be in other builds")
  }
}

// An unrecorded text may rely on an old signature in a way that go/types doesn't see. That risk is
// only worth taking to mend a package that's broken as it is, and never for a file that isn't
// checked.
fn check_unrecorded(names: [Text], remaining: [Source], current: [Source], imported: [Library]) {
  if names.is_empty() { return }

  is_broken =
    not compiles(current, imported) and not Golang.compiles_without_tests(current, imported)
  finished =
    current.map(source => copy (remaining.first_where(it => it.name == source.name) else source))
  checked = Golang.inspect(finished, imported).files.map(file => file.source.name)
  for name in names {
    if not (is_broken and checked.has(name)) { fail Refusal.unrecorded(name) }
  }
}

fn compiles(sources: [Source], imported: [Library]) -> Bool {
  _ = Golang.inspect(sources, imported) catch _ { return false }
  true
}
