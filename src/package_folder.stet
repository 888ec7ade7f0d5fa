// Reads the files of a Go package.
import io
import ./golang { Source }

// Go ignores files whose names begin with a dot or an underscore.
fn is_source(name: Str) -> Bool {
  (name.ends_with(".go") or name.ends_with(".s")) and name[0] is not '.' | '_'
}

// Line ends become LF, as go/format would make them, so that the parser's offsets are exact.
pub fn read_sources(folder: io.Folder) -> List<Source> {
  folder.list("")
    .filter(entry => is_source(entry.name) and entry.stat.kind != :folder)
    .map(entry => Source {
      name: entry.name,
      text: folder.read_text(entry.name).replace("\r\n", "\n"),
    })
}
