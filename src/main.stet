import cli
import io
import system
import ./listing
import ./report { Report }
import ./rigidity

table Failure | exit_code: u8 {
  bad_listing | 1
  unreadable  | 2
  output_lost | 3
}

// Counts the motions of a flat linkage, and finds its locked clusters and surplus bars.
//
// FILE has a line such as "link crank: A B" for each link and its pins, one such as "fixed
// toolbar", and may have one such as "title Folding wing".
data Options {
  file: cli.FileOrDash,  // the list of links, or - for standard input
}

Options is cli.Cli { file as "FILE" }

fn stop(failure: Failure, message: Str) -> u8 {
  io.report(failure.exit_code, "linkage: {system.unquoted_line(message)}")
}

fn main() -> u8 {
  options = cli.read<Options>("linkage") catch e { return cli.report(e) }
  source = io.reader_or_stdin(options.file.path()).read_all() catch e {
    return stop(:unreadable, "{e}")
  }

  mechanism = listing.parse(source) catch mistake { return stop(:bad_listing, mistake.message()) }
  found = rigidity.analyze(mechanism)
  io.write_stdout(Report.of(mechanism, found).plain_text()) catch e {
    return stop(:output_lost, "{e}")
  }

  0
}
