// How a list is written: its accents, comments, stray words and invisible characters.
import server/scenarios { read_file, run_command }
import ../main { expect_mistake, findings_on, with_tool }
import ../samples { four_bar_list }

test "a list from a Windows editor may spell an accent in two ways" with scenarios {
  list = "\u{feff}title Porte\r\n\r\nlink ba\u{302}ti: A \u{e9}\r\nlink bras: A p\r\n\tlink bielle: e\u{301} p P # P isn't p\r\nfixed b\u{e2}ti\r\n"
  with_tool(() => {
    expect findings_on(list) == """
      Porte
      It can't move: 0 motions are left.

      Links: 3, with b\u{e2}ti fixed
      Joints: 3
      Motions: 3 x (3 - 1) - 2 x 3 + 0 redundant = 0
      Cluster 1: b\u{e2}ti, bras, bielle (locked to the frame)
      Surplus bars: none
      Unshared pins: P (on bielle)
      """
  })
}

test "a comment that touches a pin is refused, with no report and no sheet" with scenarios {
  with_tool(() => {
    advice = "can't be a pin, and a comment needs a space before and after its #"
    expect_mistake(
      "link frame: A B\nlink arm: A C# the top\nlink stay: B C\nfixed frame\n",
      "line 2: 'C#' {advice}",
    )
    expect_mistake(
      "link frame: A B\nlink arm: A C\nlink stay: B,C#top\nfixed frame\n",
      "line 3: 'C#top' {advice}",
    )
  })
}

test "a title, a link's name and a comment may each hold a #" with scenarios {
  list = """
    title Harrow #2
    link frame: A B # the toolbar
    link arm #1: A C
    link stay#2: B C # pin C# is the top
    fixed frame
    """
  with_tool(() => {
    expect findings_on(list) == """
      Harrow #2
      It can't move: 0 motions are left.

      Links: 3, with frame fixed
      Joints: 3
      Motions: 3 x (3 - 1) - 2 x 3 + 0 redundant = 0
      Cluster 1: frame, arm #1, stay#2 (locked to the frame)
      Surplus bars: none
      """
  })
}

test "a remark after the pins is refused, and doesn't lock a four-bar" with scenarios {
  advice = "can't be a pin, since a pin begins with a letter or digit: begin a comment with a # that has a space before and after it"
  with_tool(() => {
    expect_mistake(
      four_bar_list.replace("A B", "A B // steel").replace("C D", "C D // steel"),
      "line 2: '//' {advice}",
    )
    expect_mistake(four_bar_list.replace("B C", "B C (steel)"), "line 3: '(steel)' {advice}")
    expect_mistake(
      "link frame: A M\nlink arm: A N\nram lift: M, front pin (steel) note: long\nfixed frame\n",
      "line 3: '(steel)' {advice}",
    )
  })
}

test "a pin of two words is refused, if commas separate the pins" with scenarios {
  with_tool(() => {
    expect_mistake(
      four_bar_list.replace("A B", "A, front pin").replace("B C", "front pin, C"),
      "line 2: a pin's name is one word: put commas between all the pins, or between none",
    )
  })
}

test "a title, a link's name and the rest of a pin may hold marks that can't begin a pin"
    with scenarios {
  list = """
    title Lift // second draft
    link frame: 1 , B'
    link crank, left hand: 1 Ö-2 # steel, not cast // check
    link rod (steel): Ö-2,ось, tip/a
    link rocker: ось B',
    fixed frame
    """
  with_tool(() => {
    expect findings_on(list) == """
      Lift // second draft
      It can move: 1 motion is left.

      Links: 4, with frame fixed
      Joints: 4
      Motions: 3 x (4 - 1) - 2 x 4 + 0 redundant = 1
      Locked clusters: none
      Surplus bars: none
      Unshared pins: tip/a (on rod (steel))
      """
  })
}

test "a title keeps its joiner, soft hyphen and non-joiner" with scenarios {
  title = "👨\u{200d}🌾 Kreisel\u{ad}egge \u{62e}\u{627}\u{6a9}\u{200c}\u{648}\u{631}\u{632}"
  list = "title {title}\nlink frame: A\nlink tine: A\nfixed frame\n"
  with_tool(() => {
    expect findings_on(list) == """
      {title}
      It can move: 1 motion is left.

      Links: 2, with frame fixed
      Joints: 1
      Motions: 3 x (2 - 1) - 2 x 1 + 0 redundant = 1
      Locked clusters: none
      Surplus bars: none
      """

    expect run_command("- -o out", input: list).exit_code == 0
    document = read_file("out") else panic("the sheet was saved")
    expect document.contains("<title>{title}</title>") and document.contains(">{title}</text>")
  })
}

test "a link's name can't have a joiner, though a title can" with scenarios {
  with_tool(() => {
    expect_mistake(
      "title 👨\u{200d}🌾 Harrow\nlink frame: A\nlink ti\u{200d}ne: A\nfixed frame\n",
      "line 3: there's a character here that can't be printed",
    )
  })
}
