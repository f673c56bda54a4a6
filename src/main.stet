import cli
import io
import system
import ./listing
import ./mechanism { Mechanism }
import ./report { Report }
import ./rigidity
import ./sheet

table Failure   | exit_code: u8 {
  bad_listing   | 1
  bad_arguments | 2
  output_lost   | 3
}

// Counts the motions of a flat linkage, finds its locked clusters and surplus bars, and sketches
// it.
//
// FILE has a line such as "link crank: A B" for each link and its pins, one such as "fixed
// toolbar", and may have one such as "title Folding wing".
data Options {
  file: cli.FileOrDash,  // the list of links, or - for standard input
  out: cli.FileOrDash?,  // save the sketch, or with -, print it in place of the report
  seed: Int = 1,         // another number gives another arrangement of the sketch
}

Options is cli.Cli { file as "FILE", out as "-o --out SVG" }

// A sheet is saved only at a path that was checked against the list that was read.
claim before io.save_or_print(saved, _) {
  any read_input(_) returned listed {
    any would_overwrite(input, checked) returned clashes {
      not clashes and identical(input, listed) and identical(checked, saved)
    }
  }
}

claim never uses files except [files.read, io.save_or_print]

fn stop(failure: Failure, message: Str) -> u8 {
  io.report(failure.exit_code, "linkage: {system.unquoted_line(message)}")
}

// `file` identifies where the bytes came from, unless that was a pipe or a terminal.
data Input { bytes: List<u8>, file: io.Stat? }

fn read_input(path: Path?) -> Input {
  claim if succeeds and path is some(named) {
    any io.stat(asked) returned found { identical(asked, named) and result.file == found }
  }

  if path is some(named) {
    return Input { bytes: io.reader(named).read_all(), file: io.stat(named) }
  }

  redirected = io.open_stdin() else return Input { bytes: io.read_stdin(), file: none }
  Input { bytes: redirected.read_all(), file: redirected.stat() }
}

fn would_overwrite(input: Input, out: Path?) -> Bool {
  claim if succeeds and input.file is some(source) and out is some(path) {
    any io.stat(asked) returned found {
      identical(asked, path)
        and result
          == (found is some(target)
            and target.device == source.device
            and target.inode == source.inode)
    }
  }

  source = input.file else return false
  path = out else return false
  io.stat(path) is some(target) and target.is_same_file(source)
}

fn write_results(mechanism: Mechanism, options: Options) {
  found = rigidity.analyze(mechanism)
  if options.out is some(out) {
    document = sheet.render(mechanism, found, options.seed)
    io.save_or_print(out.path(), add => add(document))
    if out.path() is none { return }
  }

  io.write_stdout(Report.of(mechanism, found).plain_text())
}

fn main() -> u8 {
  options = cli.read<Options>("linkage") catch e { return cli.report(e) }
  input = read_input(options.file.path()) catch e { return stop(:bad_arguments, "{e}") }
  clashes = would_overwrite(input, options.out?.path()) catch e { return stop(:output_lost, "{e}") }
  if clashes {
    return stop(:bad_arguments, "--out would overwrite the list of links")
  }

  mechanism = listing.parse(input.bytes) catch mistake {
    return stop(:bad_listing, mistake.message())
  }

  write_results(mechanism, options) catch e { return stop(:output_lost, "{e}") }
  0
}
