// Which files a run saves, even if it fails or meets another run.
import server/scenarios {
  CommandResult, check_all_or_nothing, check_concurrent, read_file, run_command,
}
import ../golang { Golang, InvalidPackage }
import ../main { with_files }

pub const caller = "package p\r\nfunc f(a, b int) \{ g(a, b) }\r\n"
pub const callee = `package p; func g(a, b int) {}`
pub const bystander = `package p;   var x=1`

pub fn with_three_files(scene: fn()) {
  with_files([("p/f.go", caller), ("p/g.go", callee), ("p/x.go", bystander)], scene)
}

test "only the files that change are saved, and none in a dry run" with scenarios {
  with_three_files(() => {
    printed = CommandResult { stdout: "aBParams\{a, b} removes 1 argument\n  taken by f, g\n" }
    expect run_command("--dry-run p") == printed
    expect read_file("p/f.go") == caller and read_file("p/g.go") == callee

    expect run_command("p") == printed
    expect read_file("p/g.go") == "package p\n\nfunc g(params aBParams) \{}\n"
    expect read_file("p/x.go") == bystander
  })
}

test "nothing is saved if the revision doesn't compile" with scenarios {
  with_three_files(() => {
    Golang.tidy.answer_next(InvalidPackage { message: "g.go:1:1: oops\n\thave ()" })
    expect run_command("p") == CommandResult {
      exit_code: 3,
      stderr: "bundler: nothing was saved, as the revision wouldn't compile: g.go:1:1: oops\n\thave ()\n",
    }

    expect read_file("p/g.go") == callee
  })
}

// With no group that large, the first read only finishes an interrupted run.
test "whatever fails, the package is the old one or the new one" with scenarios {
  with_three_files(() => check_all_or_nothing("p", reads: ["--min-size 9 p", "--dry-run p"]))
}

test "two runs at once act as if one ran after the other" with scenarios {
  with_three_files(() => check_concurrent(each("p", "--dry-run p"), "p"))
}

test "a run with choices and another run act as if one ran after the other" with scenarios {
  with_files([("p/f.go", caller), ("p/g.go", callee), ("c", "s\{x, y}\nf(a, b)\ng(b, a)")], () => {
    check_concurrent("--choices c p", each("p", "--propose p"))
  })
}
