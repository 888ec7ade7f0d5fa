// Reads the files of a Go package, and replaces several of them as one change.
//
// A change is written to a draft folder, which has each file's old and new text, and a digest of
// every source file. Renaming that folder commits it. The new files are then moved into place, by
// the next run if this one is killed.
import codec
import io
import sha256
import ./golang { Source }

// Go ignores folders whose names begin with a dot.
const draft = ".bundler-draft"
const committed = ".bundler-committed"

pub type Conflict =
  | edited_meanwhile(file: Text)
  | edited_since_interruption(file: Text)
  | put_back(file: Text)
  | risky_edit(file: Text)
  | would_break(reason: Text)
  | interrupted

const start_again = "so nothing was changed. Put back each file that the run replaced, from {committed}/old, then remove {committed} and run again"

Conflict is Shown {
  fn text(self) -> Text {
    match self {
      :edited_meanwhile(file) =>
        "{file} was edited while it was being revised, so nothing was saved"
      :edited_since_interruption(file) => "{file} was edited after a run was interrupted. Merge in the files in {committed}/new, and remove {committed}"
      :put_back(file) => "{file} was put back after a run was interrupted, {start_again}"
      :risky_edit(file) => "{file} was edited or added after a run was interrupted, {start_again}"
      :would_break(reason) => "finishing a run that was interrupted would break the package, {start_again}. The trouble is: {reason}"
      :interrupted => "the last run was interrupted. Run it without --dry-run to finish it"
    }
  }
}

// Assembly may call a function, from its own file or a header. Go ignores files whose names begin
// with a dot or an underscore.
fn is_source(name: Str) -> Bool {
  (name.ends_with(".go") or name.ends_with(".s") or name.ends_with(".h"))
    and name[0] is not '.' | '_'
}

pub fn read_sources(folder: io.Folder) -> List<Source> {
  if folder.exists(committed) { fail Conflict.interrupted }
  read_current(folder)
}

fn read_current(folder: io.Folder) -> List<Source> {
  folder.list("")
    .filter(entry => is_source(entry.name) and entry.stat.kind != :folder)
    .map(entry => Source { name: entry.name, text: read_source(folder, entry.name) })
}

// Line ends become LF, as go/format would make them, so that the parser's offsets are exact.
fn read_source(folder: io.Folder, name: Str) -> Text {
  if not name.ends_with(".go") { return folder.read(name).utf8_lossy() }  // It's never saved.
  folder.read_text(name).replace("\r\n", "\n")
}

// `originals` are all of the package's files, as they were read.
pub fn save(folder: io.Folder, originals: [Source], revised: [Source]) {
  write_draft(folder, originals, revised) catch e {
    folder.remove_tree(draft)
    fail e
  }

  folder.rename(draft, committed)
  finish_saving(folder)
}

fn write_draft(folder: io.Folder, originals: [Source], revised: [Source]) {
  folder.make_folders("{draft}/old")
  folder.make_folders("{draft}/new")
  for source in revised {
    folder.copy_file(source.name, "{draft}/old/{source.name}")
    folder.stage(source.name, source.text, at: "{draft}/new/{source.name}")
  }

  folder.save("{draft}/digests", (originals.map(digest) + revised.map(digest)).join("\n"))

  // Any file that's new or edited might call a function whose signature is about to change.
  current = read_sources(folder)
  edited = current.first_where(it => not originals.has(it))
    else originals.first_where(it => not current.has(it))
  if edited is some(source) { fail Conflict.edited_meanwhile(source.name) }
}

fn digest(source: Source) -> Text { codec.hex(sha256.sha256("{source.name}/{source.text}")) }

// A change that was committed by a run that was then interrupted.
pub data Unfinished {
  current: List<Source>,    // all of the package's files
  remaining: List<Source>,  // the new files that are still to be moved
  edited: List<Text>,       // the files that have been edited or added since
}

pub fn Unfinished.finished(self) -> List<Source> {
  @current.map(source => copy (@remaining.first_where(it => it.name == source.name) else source))
}

// Fails if a remaining file has been edited, or another put back.
pub fn find_unfinished(folder: io.Folder) -> Unfinished? {
  if not folder.exists(committed) { return none }

  names = remaining_names(folder)
  for name in names_in(folder, "{committed}/old") {
    if names.has(name) or not folder.exists(name) { continue }
    if folder.read(name) == folder.read("{committed}/old/{name}") { fail Conflict.put_back(name) }
  }

  current = read_current(folder)
  var edited = List<Text>()
  if folder.exists("{committed}/digests") {  // Earlier releases wrote none.
    known = Set.of(folder.read_text("{committed}/digests").lines().map(line => copy line))
    edited = current.filter(source => not known.has(digest(source))).map(source => copy source.name)
  }

  remaining = names.map(name => Source { name, text: folder.read_text("{committed}/new/{name}") })
  Unfinished { current, remaining, edited }
}

// Completes a change that was committed, and drops one that wasn't.
pub fn finish_saving(folder: io.Folder) {
  if folder.exists(draft) { folder.remove_tree(draft) }
  if not folder.exists(committed) { return }

  for name in remaining_names(folder) { folder.rename("{committed}/new/{name}", name) }
  folder.remove_tree(committed)
}

// Fails if one of the files that are still to be replaced has been edited.
fn remaining_names(folder: io.Folder) -> List<Text> {
  names = names_in(folder, "{committed}/new")
  for name in names {
    if is_edited(folder, name) { fail Conflict.edited_since_interruption(name) }
  }

  names
}

// The run may have been killed while it was removing the folder.
fn names_in(folder: io.Folder, path: Str) -> List<Text> {
  folder.list_names(path) catch io.Error { reason: :missing, .. } { [] }
}

// After a power cut, a new file that had been moved may be in both places.
fn is_edited(folder: io.Folder, name: Str) -> Bool {
  if not folder.exists(name) { return true }
  current = folder.read(name)
  current != folder.read("{committed}/new/{name}")
    and current != folder.read("{committed}/old/{name}")
}
