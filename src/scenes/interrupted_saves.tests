// What a run does with a save that an earlier one didn't finish.
import io
import server/scenarios { CommandResult, main_host, read_file, run_command, write_file }
import ../golang { Golang, Source }
import ../main { with_files }
import ./saves { bystander, callee, caller, with_three_files }

const finishing = "bundler: finishing an earlier save, which was interrupted\n"

// Adds a file to a committed save, with its new text if that's still to be moved into place. The
// save has no digests, as if an earlier release had left it.
fn add_to_save(name: Str, old_text: Str, new_text: Str?) {
  write_file("p/.bundler-committed/old/{name}", old_text)
  if new_text is some(text) { write_file("p/.bundler-committed/new/{name}", text) }
}

const revised_callee = "package p\n\nfunc g(params aBParams) \{}\n"

// As a run leaves the package if it's killed just after it replaces f.go.
fn with_half_saved(scene: fn()) {
  with_three_files(() => {
    expect run_command("p").exit_code == 0 and read_file("p/g.go") == revised_callee
    add_to_save("f.go", caller, none)
    add_to_save("g.go", callee, revised_callee)
    write_file("p/g.go", callee)
    scene()
  })
}

test "a run that finishes an earlier save says so" with scenarios {
  with_half_saved(() => {
    expect run_command("p")
      == CommandResult { stdout: "There's nothing to bundle.\n", stderr: finishing }
    expect read_file("p/g.go") == revised_callee
    expect read_file("p/.bundler-committed/old/g.go") is none
    expect run_command("p").stderr == ""
  })
}

test "a save that was undone isn't finished, and its advice works" with scenarios {
  with_half_saved(() => {
    write_file("p/f.go", caller)
    expect run_command("p") == CommandResult {
      exit_code: 2,
      stderr: "bundler: f.go was put back after a run was interrupted, so nothing was changed. Put back each file that the run replaced, from .bundler-committed/old, then remove .bundler-committed and run again\n",
    }

    expect read_file("p/f.go") == caller and read_file("p/g.go") == callee
    expect read_file("p/.bundler-committed/new/g.go") == revised_callee

    main_host().run_function(() => io.remove_tree("p/.bundler-committed"))
    expect run_command("p")
      == CommandResult { stdout: "aBParams\{a, b} removes 1 argument\n  taken by f, g\n" }
  })
}

test "a save that has no digests isn't finished if that would break the package" with scenarios {
  with_half_saved(() => {
    write_file("p/y.go", `package p; func init() { g(1, 2) }`)
    run = run_command("p")
    expect run.exit_code == 2 and run.stderr.contains("y.go:1:")
    expect read_file("p/g.go") == callee
  })
}

test "an edit that follows an interrupted run isn't overwritten" with scenarios {
  with_files([("p/g.go", "edited")], () => {
    add_to_save("g.go", callee, "revised")
    expect run_command("--dry-run p").stderr.contains("the last run was interrupted")
    expect run_command("--propose p").stderr.contains("the last run was interrupted")
    expect run_command("p").stderr.contains("g.go was edited after a run was interrupted")
    expect read_file("p/g.go") == "edited"
  })
}

test "wrong choices still let an interrupted save be finished, unless they can't be read"
    with scenarios {
  with_files([("p/g.go", callee), ("choices.txt", "wrong")], () => {
    add_to_save("g.go", callee, bystander)
    expect run_command("--choices lost.txt p").exit_code == 2 and read_file("p/g.go") == callee
    expect run_command("--choices choices.txt p").stderr
      .starts_with("{finishing}bundler: choices.txt:1: ")
    expect read_file("p/g.go") == bystander
  })
}

test "a half-saved package is still finished after a harmless edit" with scenarios {
  with_three_files(() => {
    simulate(except: [:power_loss, :disk_full], () => { _ = run_command("p") })
    if read_file("p/f.go") == caller { return }

    edited = each("p/f.go", "p/x.go")
    text = (read_file(edited) else panic("no file is removed")) + "\nvar y = 2\n"
    write_file(edited, text)
    expect run_command("p").exit_code == 0 and read_file(edited) == text
    expect read_file("p/g.go") == revised_callee
  })
}

// f.go declares the struct, and the others only use it. Nothing revises x.go or x_plan9.go.
const unsaved: List<(Text, Text)> = [
  ("f.go", `package p; func f(a, b int) { g(a, b) }`),
  ("g.go", `package p; type desk int; func g(a, b int) { desk(0).put(a, b) }`),
  ("h.go", `package p; func (desk) put(a, b int) {}`),
  ("x.go", `package p`),
  ("x_plan9.go", `package p`),
]

fn saved_sources() -> List<Source> {
  (unsaved.map(it => copy it.0) + ["y.go"]).filter_map(name => Source {
    name,
    text: try read_file("p/{name}"),
  })
}

// Whether the package compiles here and for Plan 9, and whether an interface has its method put.
fn what_works(sources: [Source]) -> List<Bool> {
  for_plan9 = sources.map(source => Source { ..source, name: source.name.replace("_plan9", "2") })
  _ = Golang.inspect(for_plan9, []) catch _ { return [compiles(sources), false, false] }
  [
    compiles(sources),
    true,
    Golang.inspect(sources, []).functions.any(function => function.pin == :satisfies_interface),
  ]
}

fn compiles(sources: [Source]) -> Bool {
  _ = Golang.inspect(sources, []) catch _ { return false }
  true
}

test "whatever I do after a kill, the next run breaks nothing, and says what it did"
    with scenarios {
  set_time_limit(120s)
  edits: List<(Text, Text)> = each(
    List<(Text, Text)>(),
    copy unsaved,
    [unsaved[0]],
    [unsaved[1]],
    [("f.go", unsaved[0].1 + " // put back, and edited")],
    [("x.go", `package p // only a comment`)],
    [("x.go", `package p; func init() { f(1, 2) }`)],
    [("x.go", `package p; var aBParams int`)],
    [("x_plan9.go", `package p; func init() { f(1, 2) }`)],
    [("y.go", `package p; func init() { g(1, 2) }`)],
    [("y.go", `package p; var _, ok = any(desk(0)).(interface{ put(a, b int) })`)],
  )

  paths = unsaved.map(it => "p/{it.0}")
  with_files(List.filled_by(paths.size, i => (paths[i][..], unsaved[i].1[..])), () => {
    simulate(except: [:power_loss, :disk_full], () => { _ = run_command("p") })
    was_interrupted = run_command("-n p").stderr.contains("interrupted")
    for (name, text) in edits { write_file("p/{name}", text) }

    before = saved_sources()
    run = run_command("p")
    after = saved_sources()
    for index, worked in what_works(before) { expect not worked or what_works(after)[index] }
    if run.exit_code == 0 {
      expect compiles(after) and run_command("p").stdout.starts_with("There's nothing to bundle.")
      expect run.stderr == if was_interrupted { finishing } else { "" }
    } else {
      expect after == before and not edits.is_empty()
      expect run.exit_code == 2 and run.stderr.contains("remove .bundler-committed")
        or run.exit_code == 1 and not compiles(before)
    }
  })
}
