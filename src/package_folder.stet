// Reads the source files of a Go package.
import io
import ./golang { Source }

// Assembly may call a function, from its own file or a header. Go ignores files whose names begin
// with a dot or an underscore.
fn is_source(name: Str) -> Bool {
  (name.ends_with(".go") or name.ends_with(".s") or name.ends_with(".h"))
    and name[0] is not '.' | '_'
}

pub fn read_sources(folder: io.Folder) -> List<Source> {
  folder.list("")
    .filter(entry => is_source(entry.name) and entry.stat.kind != :folder)
    .map(entry => Source { name: entry.name, text: read_source(folder, entry.name) })
}

// Line ends become LF, as go/format would make them, so that the parser's offsets are exact.
fn read_source(folder: io.Folder, name: Str) -> Text {
  if not name.ends_with(".go") { return folder.read(name).utf8_lossy() }  // It's never saved.
  folder.read_text(name).replace("\r\n", "\n")
}
