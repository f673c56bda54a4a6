// These run the real main on a simulated machine. So do the tests in end_to_end/, which has a file
// for each subject.
import server/scenarios { CommandResult, read_file, run_command, write_file }
import ./samples { four_bar_list, listing_of }

pub fn with_tool(scene: fn()) {
  scenarios.run(main, autostart: false, files: [("gate", "title Gate\n{four_bar_list}")], scene)
}

// The report on a list, without the caveat that every report ends with.
pub fn findings_on(list: Str) -> Text {
  ran = run_command("-", input: list)
  expect ran.exit_code == 0 and ran.stderr == ""
  ran.stdout.strip_suffix("\n\n{report.caveat.join("\n")}\n") else panic("there's no caveat")
}

// The list is refused with this message whether or not a sheet is asked for, and nothing is saved.
pub fn expect_mistake(list: Str, message: Str) {
  refusal = CommandResult { exit_code: 1, stderr: "linkage: {message}\n" }
  expect run_command("-", input: list) == refusal
  write_file("list", list)
  for arguments in ["list", "list -o out", "list -o -"] { expect run_command(arguments) == refusal }
  expect read_file("out") is none
}

test "it reports on a file, or on standard input" with scenarios {
  with_tool(() => {
    from_file = run_command("gate")
    expect from_file.exit_code == 0 and from_file.stderr == ""
    expect from_file.stdout.starts_with("Gate\nIt can move: 1 motion is left.\n")

    locked = run_command("-", input: listing_of("AB BC CA"))
    expect locked.exit_code == 0
    expect locked.stdout.starts_with("Linkage\nIt can't move: 0 motions are left.\n")
  })
}

test "a mistake in the list exits with 1, and a missing file with 2" with scenarios {
  with_tool(() => {
    expect_mistake("link a: A\nfixed b", "line 2: there's no link called 'b'")
    expect run_command("plough")
      == CommandResult { exit_code: 2, stderr: "linkage: \"plough\": no such file or folder\n" }
  })
}
