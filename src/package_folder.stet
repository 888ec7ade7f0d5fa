// Reads the files of a Go package, and replaces several of them as one change.
//
// A change is written to a draft folder, which has each file's old and new text. Renaming that
// folder commits it. The new files are then moved into place, by the next run if this one is
// killed.
import io
import ./golang { Source }

// Go ignores folders whose names begin with a dot.
const draft = ".bundler-draft"
const committed = ".bundler-committed"

pub type Conflict =
  | edited_meanwhile(file: Text)
  | edited_since_interruption(file: Text)
  | interrupted

Conflict is Shown {
  fn text(self) -> Text {
    match self {
      :edited_meanwhile(file) =>
        "{file} was edited while it was being revised, so nothing was saved"
      :edited_since_interruption(file) => "{file} was edited after a run was interrupted. Merge in the files in {committed}/new, and remove {committed}"
      :interrupted => "the last run was interrupted. Run it without --dry-run to finish it"
    }
  }
}

// Assembly may call a function, from its own file or a header. Go ignores files whose names begin
// with a dot or an underscore.
fn is_source(name: Str) -> Bool {
  (name.ends_with(".go") or name.ends_with(".s") or name.ends_with(".h"))
    and name[0] is not '.' | '_'
}

pub fn read_sources(folder: io.Folder) -> List<Source> {
  if folder.exists(committed) { fail Conflict.interrupted }

  folder.list("")
    .filter(entry => is_source(entry.name) and entry.stat.kind != :folder)
    .map(entry => Source { name: entry.name, text: read_source(folder, entry.name) })
}

// Line ends become LF, as go/format would make them, so that the parser's offsets are exact.
fn read_source(folder: io.Folder, name: Str) -> Text {
  if not name.ends_with(".go") { return folder.read(name).utf8_lossy() }  // It's never saved.
  folder.read_text(name).replace("\r\n", "\n")
}

// `originals` are all of the package's files, as they were read.
pub fn save(folder: io.Folder, originals: [Source], revised: [Source]) {
  write_draft(folder, originals, revised) catch e {
    folder.remove_tree(draft)
    fail e
  }

  folder.rename(draft, committed)
  finish_saving(folder)
}

fn write_draft(folder: io.Folder, originals: [Source], revised: [Source]) {
  folder.make_folders("{draft}/old")
  folder.make_folders("{draft}/new")
  for source in revised {
    folder.copy_file(source.name, "{draft}/old/{source.name}")
    folder.stage(source.name, source.text, at: "{draft}/new/{source.name}")
  }

  // Any file that's new or edited might call a function whose signature is about to change.
  current = read_sources(folder)
  edited = current.first_where(it => not originals.has(it))
    else originals.first_where(it => not current.has(it))
  if edited is some(source) { fail Conflict.edited_meanwhile(source.name) }
}

// Completes a change that was committed, and drops one that wasn't.
pub fn finish_saving(folder: io.Folder) {
  if folder.exists(draft) { folder.remove_tree(draft) }
  if not folder.exists(committed) { return }

  names = folder.list_names("{committed}/new") catch io.Error { reason: :missing, .. } { [] }
  for name in names {
    if is_edited(folder, name) { fail Conflict.edited_since_interruption(name) }
  }

  for name in names { folder.rename("{committed}/new/{name}", name) }
  folder.remove_tree(committed)
}

// After a power cut, a new file that had been moved may be in both places.
fn is_edited(folder: io.Folder, name: Str) -> Bool {
  if not folder.exists(name) { return true }
  current = folder.read(name)
  current != folder.read("{committed}/new/{name}")
    and current != folder.read("{committed}/old/{name}")
}
