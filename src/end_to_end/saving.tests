// Where the sheet goes, and what it mustn't replace. The scripts in test/ try real links and pipes.
import server/scenarios { CommandResult, read_file, read_file_bytes, run_command, write_file }
import ../main { with_tool }
import ../samples { four_bar_list, listing_of }

test "--out saves the sheet and still reports, and --out - prints only the sheet" with scenarios {
  with_tool(() => {
    expect run_command("gate --out gate.svg") == run_command("gate")
    printed = run_command("gate -o -").stdout
    expect printed.starts_with("<svg ") and printed.ends_with("</svg>\n")
    expect read_file("gate.svg") == printed
    expect run_command("gate -o - --seed 2").stdout != printed
  })
}

test "a sheet that can't be saved exits with 3" with scenarios {
  with_tool(() => {
    expect run_command("gate -o barn/gate.svg") == CommandResult {
      exit_code: 3,
      stderr: "linkage: \"barn/gate.svg\": no such file or folder\n",
    }
  })
}

test "a list that's named is never overwritten by its sheet" with scenarios {
  with_tool(() => {
    before = read_file("gate")
    expect run_command("gate -o ./gate") == CommandResult {
      exit_code: 2,
      stderr: "linkage: --out would overwrite the list of links\n",
    }

    expect read_file("gate") == before
  })
}

test "a list that's piped in is never overwritten by its sheet" with scenarios {
  with_tool(() => {
    before = read_file("gate") else panic("the scene has this file")
    piped = run_command("- -o gate", input: before)
    expect read_file("gate") == before
    expect piped.exit_code == 2 and piped.stdout == ""
  })
}

test "a piped list's sheet doesn't replace a memo, and the message says why" with scenarios {
  with_tool(() => {
    write_file("memo", "Order more steel.\n")
    expect run_command("- -o memo", input: four_bar_list) == CommandResult {
      exit_code: 2,
      stderr: "linkage: --out isn't an earlier sheet, so it might overwrite the list of links\n",
    }

    expect read_file("memo") == "Order more steel.\n"
  })
}

// Any file might be what a pipe's list was made from, even one that isn't a list by itself.
test "a piped list's sheet replaces only an empty file or a sheet" (had: List<u8>) with scenarios {
  with_tool(() => {
    write_file("out", had)
    exit_code = run_command("- -o out", input: listing_of("A")).exit_code
    sheet = run_command("- -o -", input: listing_of("A")).stdout
    if had.is_empty() or had.starts_with("<svg ") {
      expect exit_code == 0 and read_file("out") == sheet
    } else {
      expect exit_code == 2 and read_file_bytes("out") == had
    }
  })
}

test "a piped list's sheet can be saved, and then saved again" with scenarios {
  with_tool(() => {
    for input in [listing_of("A"), listing_of("AB")] {
      expect run_command("- -o out", input: input).exit_code == 0
      expect read_file("out") == run_command("- -o -", input: input).stdout
    }
  })
}
