// bundler [--min-size N] FOLDER
//
// Turns the values that a Go package always passes along together into structs.
import cli
import io
import system
import ./golang { Golang, InvalidPackage }
import ./groups { GroupSize }
import ./libraries
import ./naming
import ./package_folder
import ./plan
import ./report

// Bundles the parameters that travel together in a Go package.
data Options {
  folder: cli.File,
  min_size: GroupSize = 2,  // bundle only groups of at least N values
}

Options is cli.Cli { folder as "FOLDER" }

fn run(options: Options) {
  folder = io.Folder.open_to_read(options.folder.path())
  sources = package_folder.read_sources(folder)
  imported = libraries.load(options.folder.path(), Golang.import_paths(sources))
  package = Golang.inspect(sources, imported)
  chosen = plan.make(package, options.min_size)
  names = naming.name_structs(package, chosen.bundles)
  io.write_stdout(report.describe(package, chosen.bundles, names, options.min_size))
}

fn report_error(exit_code: u8, message: Str) -> u8 {
  io.report(exit_code, "bundler: {system.unquoted_line(message)}")
}

fn main() -> u8 {
  options = cli.read<Options>("bundler") catch e { return cli.report(e) }
  run(options) catch failure {
    return match failure {
      InvalidPackage(invalid) => report_error(1, invalid.message)
      libraries.Unavailable(unavailable) => report_error(2, unavailable.message)
      io.Error(reason) => report_error(2, "{reason}")
    }
  }

  0
}
