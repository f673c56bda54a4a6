import cli
import file_details
import io
import system
import unix
import ./clashes
import ./listing
import ./mechanism { Mechanism }
import ./report { Report }
import ./rigidity { Rigidity }
import ./shades
import ./sheet

table Failure   | exit_code: u8 {
  bad_listing   | 1
  bad_arguments | 2
  output_lost   | 3
}

// Counts the motions of a flat linkage, finds its locked clusters and surplus bars, and sketches
// it.
//
// FILE has a line such as "link crank: A B" for each link and its pins, one such as "fixed
// toolbar", and may have one such as "title Folding wing". Each ram, if there are any, has a line
// such as "ram lift: K L".
//
// A line such as "color bucket: pink" colors a link, and all that's locked to it. The colors are
// yellow, blue, green, red, purple, teal, pink and brown, and each can go to just one rigid piece.
data Options {
  file: cli.FileOrDash,  // the list of links, or - for standard input
  out: cli.FileOrDash?,  // save the sketch, or with -, print it in place of the report
  seed: Int = 1,         // another number gives another arrangement of the sketch
}

Options is cli.Cli { file as "FILE", out as "-o --out SVG" }

// A sheet is saved only at a path that was checked against the list that was read.
claim before io.save_or_print(saved, _) {
  any read_input(_) returned listed {
    any risk_to_list(input, checked) returned risk {
      risk is none and identical(input, listed) and identical(checked, saved)
    }
  }
}

claim never uses files except [files.read, io.save_or_print]

fn stop(failure: Failure, message: Str) -> u8 {
  io.report(failure.exit_code, "linkage: {system.unquoted_line(message)}")
}

// `file` is where the bytes came from. It's none unless that was named, or was redirected whole.
data Input { bytes: List<u8>, file: unix.Metadata? }

fn read_input(path: Path?) -> Input {
  claim if succeeds and path is some(named) {
    any file_details.metadata(asked, follows) returned found {
      identical(asked, named) and follows and result.file == found
    }
  }

  if path is some(named) {
    return Input {
      bytes: io.reader(named).read_all(),
      file: file_details.metadata(named, follow: true),
    }
  }

  redirected = io.open_stdin() else return Input { bytes: io.read_stdin(), file: none }
  Input { bytes: redirected.read_all(), file: file_details.metadata_of(redirected) }
}

table Risk  | message: Str {
  same_file | "--out would overwrite the list of links"
  untraced  | "--out isn't an earlier sheet, so it might overwrite the list of links"
}

// A list that came through a pipe may have been made from any file but an empty one or a sheet. So
// may one in a file that has no name, which is how a shell can pass a here-string or here-document.
fn risk_to_list(input: Input, out: Path?) -> Risk? {
  claim if succeeds and out is some(path) {
    any file_details.metadata(asked, follows) returned found {
      identical(asked, path) and follows and match found {
        none => result is none
        some(target) => if input.file is some(source)
            and target.device == source.device
            and target.inode == source.inode {
          result is some(:same_file)
        } else if (input.file is some(own) and own.kind is :file and own.links > 0)
            or target.kind is not :file
            or target.size == 0 {
          result is none
        } else {
          any holds_sheet(opened) returned is_sheet {
            identical(opened, path) and is_sheet == (result is none)
          }
        }
      }
    }
  }

  path = try out
  target = try file_details.metadata(path, follow: true)
  if input.file is some(source) {
    if target.is_same_file(source) { return :same_file }
    if source.kind is :file and source.links > 0 { return none }
  }

  if target.kind is not :file or target.size == 0 or holds_sheet(path) { none } else { :untraced }
}

fn holds_sheet(path: Path) -> Bool {
  opening = "<svg "
  io.open(path).read_exact(0, opening.size) is some(bytes) and bytes.starts_with(opening)
}

fn is_stdout(out: Path?) -> Bool {
  path = out else return true
  io.is_same_file(path, "/dev/stdout")
}

fn write_results(mechanism: Mechanism, found: Rigidity, options: Options) {
  proved require found.skeleton.stands_for(mechanism) and found.has_frame_first(mechanism)
  proved require shades.can_follow(mechanism.colorings, found.pieces)

  if options.out is some(out) {
    document = sheet.render(mechanism, found, options.seed)
    is_printed = is_stdout(out.path())
    io.save_or_print(out.path(), add => add(document))
    if is_printed { return }
  }

  io.write_stdout(Report.of(mechanism, found).plain_text())
}

fn main() -> u8 {
  options = cli.read<Options>("linkage") catch e { return cli.report(e) }
  input = read_input(options.file.path()) catch e { return stop(:bad_arguments, "{e}") }
  risk = risk_to_list(input, options.out?.path()) catch e { return stop(:output_lost, "{e}") }
  if risk is some(harm) { return stop(:bad_arguments, harm.message) }

  mechanism = listing.parse(input.bytes) catch mistake {
    return stop(:bad_listing, mistake.message())
  }

  found = rigidity.analyze(mechanism)
  clashes.check_colors(mechanism, found.pieces) catch mistake {
    return stop(:bad_listing, mistake.message())
  }

  write_results(mechanism, found, options) catch e { return stop(:output_lost, "{e}") }
  0
}
