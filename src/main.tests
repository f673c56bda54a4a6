// These run the real main on a simulated machine.
import server/scenarios { CommandResult, run_command }
import ./samples { listing_of }

fn with_tool(scene: fn()) {
  scenarios.run(
    main,
    autostart: false,
    files: [("gate", "title Gate\n{listing_of(samples.four_bar)}")],
    scene,
  )
}

test "it reports on a file, or on standard input" with scenarios {
  with_tool(() => {
    from_file = run_command("gate")
    expect from_file.exit_code == 0 and from_file.stderr == ""
    expect from_file.stdout.starts_with("Gate\nIt can move: 1 motion is left.\n")

    locked = run_command("-", input: listing_of("AB BC CA"))
    expect locked.exit_code == 0
    expect locked.stdout.starts_with("Linkage\nIt can't move: 0 motions are left.\n")
  })
}

test "a mistake in the list exits with 1, and a missing file with 2" with scenarios {
  with_tool(() => {
    expect run_command("-", input: "link a: A\nfixed b")
      == CommandResult { exit_code: 1, stderr: "linkage: line 2: there's no link called 'b'\n" }
    expect run_command("plough")
      == CommandResult { exit_code: 2, stderr: "linkage: \"plough\": no such file or folder\n" }
  })
}
