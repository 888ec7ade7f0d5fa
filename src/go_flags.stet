// Decides which of the flags in the user's GOFLAGS `go list` is given.

const spaces = ascii_set(" \t\r\n")

// Returns the GOFLAGS to run it with.
pub fn for_listing(setting: Str) -> Text {
  kept = split(setting).filter_map(flag => match parse(flag) {
    ("tags", _) => none
    ("mod", some("mod")) => "-mod=readonly"  // This ignores vendor/ too, but leaves go.mod alone.
    ("debug-actiongraph" | "debug-runtime-trace" | "debug-trace", _) => none  // Each writes a file.
    else => copy flag
  })

  // The result can't be empty, or go would use the flags that `go env -w` saved.
  (kept + ["-tags="]).join(" ")
}

// The last -overlay wins, and an empty one means that there's none.
pub fn overlay_file(setting: Str) -> Text? {
  flag = try split(setting).last_where(flag => parse(flag).0 == "overlay")
  file = try parse(flag).1
  if file.is_empty() { none } else { file }
}

// Splits at spaces as go does, where only a whole flag can be in quotes. A flag keeps its quotes.
fn split(setting: Str) -> List<Text> {
  var flags = List<Text>(), rest = setting.trim_chars(spaces)
  while not rest.is_empty() {
    end = if rest[0] is '"' | '\'' {
      rest[1..].find(rest[0]).map(length => length + 2)
    } else {
      rest.find_in(spaces)
    }

    flag = rest[..end else rest.size]
    flags.push(flag)
    rest = rest[flag.size..].trim_chars(spaces)
  }

  flags
}

// Returns a flag's name and value. Go accepts one dash or two.
fn parse(flag: Str) -> (Str, Str?) { unquoted(flag).trim_prefix("-").trim_prefix("-").cut('=') }

fn unquoted(flag: Str) -> Str {
  if flag[0] is '"' | '\'' { flag[1..].trim_suffix(flag[..1]) } else { flag }
}
