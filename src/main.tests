// These run the real main on a simulated machine.
import random
import server/scenarios { CommandResult, read_file, run_command, write_file }
import ./paints
import ./samples { four_bar_list, listing_of }
import ./sheet_reader { read_sheet, without_fills }

pub fn with_tool(scene: fn()) {
  scenarios.run(main, autostart: false, files: [("gate", "title Gate\n{four_bar_list}")], scene)
}

// The report on a list, without the caveat that every report ends with.
pub fn findings_on(list: Str) -> Text {
  ran = run_command("-", input: list)
  expect ran.exit_code == 0 and ran.stderr == ""
  ran.stdout.strip_suffix("\n\n{report.caveat.join("\n")}\n") else panic("there's no caveat")
}

// The list is refused with this message whether or not a sheet is asked for, and nothing is saved.
pub fn expect_mistake(list: Str, message: Str) {
  refusal = CommandResult { exit_code: 1, stderr: "linkage: {message}\n" }
  expect run_command("-", input: list) == refusal
  write_file("list", list)
  for arguments in ["list", "list -o out", "list -o -"] { expect run_command(arguments) == refusal }
  expect read_file("out") is none
}

test "it reports on a file, or on standard input" with scenarios {
  with_tool(() => {
    from_file = run_command("gate")
    expect from_file.exit_code == 0 and from_file.stderr == ""
    expect from_file.stdout.starts_with("Gate\nIt can move: 1 motion is left.\n")

    locked = run_command("-", input: listing_of("AB BC CA"))
    expect locked.exit_code == 0
    expect locked.stdout.starts_with("Linkage\nIt can't move: 0 motions are left.\n")
  })
}

test "a mistake in the list exits with 1, and a missing file with 2" with scenarios {
  with_tool(() => {
    expect_mistake("link a: A\nfixed b", "line 2: there's no link called 'b'")
    expect run_command("plough")
      == CommandResult { exit_code: 2, stderr: "linkage: \"plough\": no such file or folder\n" }
  })
}

test "a strap beside the bucket is surplus, and the bucket with its lip isn't" with scenarios {
  list = """
    title Front loader, without its rams

    link mast: A B
    link boom: A C D E
    link level rod: B F
    link bell crank: C F G
    link tilt rod: G H
    link idler: D H
    link bucket link: H J
    link strap: E J
    link bucket: E J lip

    fixed mast
    """
  with_tool(() => {
    expect findings_on(list) == """
      Front loader, without its rams
      It can move: 1 motion is left.

      Links: 9, with mast fixed
      Joints: 12 (pin E counts as 2, pin H counts as 2, pin J counts as 2)
      Motions: 3 x (9 - 1) - 2 x 12 + 1 redundant = 1
      Cluster 1: strap, bucket (moving as one piece)
      Surplus bars: strap (leaving it out frees nothing)
      Unshared pins: lip (on bucket)
      """

    drawn = read_sheet(run_command("- -o -", input: list).stdout).links
    expect drawn.filter_map((link, shape) => if shape.is_dashed { link } else { none }) == [7]
  })
}

test "two tools on the same pins are overbraced, but neither can go" with scenarios {
  list = """
    title Two tools on the same pins
    link frame: A B
    link upper arm: A C
    link lower arm: B D
    link tine: C D point
    link disc arm: C D hub
    fixed frame
    """
  with_tool(() => {
    expect findings_on(list) == """
      Two tools on the same pins
      It can move: 1 motion is left.

      Links: 5, with frame fixed
      Joints: 6 (pin C counts as 2, pin D counts as 2)
      Motions: 3 x (5 - 1) - 2 x 6 + 1 redundant = 1
      Cluster 1: tine, disc arm (moving as one piece)
      Surplus bars: none, though it's overbraced, so some holes have to line up
        exactly
      Unshared pins: point (on tine), hub (on disc arm)
      """
  })
}

test "if the last brace carries a latch, the one before it is surplus" with scenarios {
  list = """
    title Braced gate with a latch on its last brace
    link post: A B
    link top rail: A C
    link bottom rail: B D
    link stile: C D
    link brace: B C
    link latch brace: A D latch
    fixed post
    """
  with_tool(() => {
    expect findings_on(list) == """
      Braced gate with a latch on its last brace
      It can't move: 0 motions are left.

      Links: 6, with post fixed
      Joints: 8 (pin A counts as 2, pin B counts as 2, pin C counts as 2, pin D
        counts as 2)
      Motions: 3 x (6 - 1) - 2 x 8 + 1 redundant = 0
      Cluster 1: post, top rail, bottom rail, stile, brace, latch brace (locked to
        the frame)
      Surplus bars: brace (leaving it out frees nothing)
      Or instead: leave out just one of top rail, bottom rail, stile
      Unshared pins: latch (on latch brace)
      """
  })
}

test "the straps on both sides of a blade are surplus" with scenarios {
  list = """
    title Blade between two straps
    link frame: A
    link inner strap: A B
    link blade: A B edge
    link outer strap: A B
    fixed frame
    """
  with_tool(() => {
    expect findings_on(list) == """
      Blade between two straps
      It can move: 1 motion is left.

      Links: 4, with frame fixed
      Joints: 5 (pin A counts as 3, pin B counts as 2)
      Motions: 3 x (4 - 1) - 2 x 5 + 2 redundant = 1
      Cluster 1: inner strap, blade, outer strap (moving as one piece)
      Surplus bars: inner strap, outer strap (leaving out any or all of them frees
        nothing)
      Unshared pins: edge (on blade)
      """
  })
}

test "a loader's lift ram moves all of it, and its tilt ram moves the bucket" with scenarios {
  with_tool(() => {
    expect findings_on(samples.loader) == """
      Front loader
      It can move: 2 motions are left.
      With the rams held, 0 motions are left.

      Links: 7, with mast fixed
      Joints: 8
      Motions: 3 x (7 - 1) - 2 x 8 + 0 redundant = 2
      Locked clusters: none
      Surplus bars: none
      Ram 1: lift (moves boom, level rod, bell crank, idler, bucket link, bucket)
      Ram 2: tilt (moves idler, bucket link, bucket)
      Unshared pins: lip (on bucket)
      """
  })
}

test "without its lift ram, a loader's tilt ram moves only links that are still free"
    with scenarios {
  list = """
    title Front loader
    link mast: A B K
    link boom: A C D E L
    link level rod: B F
    link bell crank: C F G
    link idler: D H
    link bucket link: H J
    link bucket: E J lip
    ram tilt: G H
    fixed mast
    """
  with_tool(() => {
    expect findings_on(list) == """
      Front loader
      It can move: 2 motions are left.
      With the rams held, 1 motion is left.

      Links: 7, with mast fixed
      Joints: 8
      Motions: 3 x (7 - 1) - 2 x 8 + 0 redundant = 2
      Locked clusters: none
      Surplus bars: none
      Ram 1: tilt (moves only links that are still free)
      Still free: boom, level rod, bell crank, idler, bucket link, bucket
      Unshared pins: K (on mast), L (on boom), lip (on bucket)
      """
  })
}

test "twin rams fight" with scenarios {
  list = """
    title Harrow wing on twin rams
    ram fold, front: M N   # rams may come first
    link toolbar: A B M
    link wing: A C
    link lever: B E N
    link push rod: E C
    ram fold, rear: N, M
    fixed toolbar
    """
  with_tool(() => {
    expect findings_on(list) == """
      Harrow wing on twin rams
      It can move: 1 motion is left.
      With the rams held, 0 motions are left.

      Links: 4, with toolbar fixed
      Joints: 4
      Motions: 3 x (4 - 1) - 2 x 4 + 0 redundant = 1
      Locked clusters: none
      Surplus bars: none
      Ram 1: "fold, front" (moves wing, lever, push rod)
      Ram 2: "fold, rear" (fights "fold, front")
      """
  })
}

test "a ram on a locked linkage can't stroke" with scenarios {
  list = """
    title Row marker that can't fold
    link frame: A B M
    link inner arm: A C N
    link elbow plate: C D E
    link guide bar: B D
    link steady bar: B E
    ram fold: M N
    fixed frame
    """
  with_tool(() => {
    expect findings_on(list) == """
      Row marker that can't fold
      It can't move: 0 motions are left.
      With the rams held, 0 motions are left.

      Links: 5, with frame fixed
      Joints: 6 (pin B counts as 2)
      Motions: 3 x (5 - 1) - 2 x 6 + 0 redundant = 0
      Cluster 1: frame, inner arm, elbow plate, guide bar, steady bar (locked to the
        frame)
      Surplus bars: none
      Ram 1: fold (can't stroke, as its pins are locked together)
      """
  })
}

test "a header can hang on rams alone, and a spare one fights just those that hold it"
    with scenarios {
  list = """
    title Header hung on rams
    link feeder: A B C D
    link header: E F G H knife
    link reel arm: H J
    ram left: A E
    ram right: B F
    ram pitch: C G
    ram reel: G J
    ram spare: D H
    fixed feeder
    """
  with_tool(() => {
    expect findings_on(list) == """
      Header hung on rams
      It can move: 4 motions are left.
      With the rams held, 0 motions are left.

      Links: 3, with feeder fixed
      Joints: 1
      Motions: 3 x (3 - 1) - 2 x 1 + 0 redundant = 4
      Locked clusters: none
      Surplus bars: none
      Ram 1: left (moves header, reel arm)
      Ram 2: right (moves header, reel arm)
      Ram 3: pitch (moves header, reel arm)
      Ram 4: reel (moves reel arm)
      Ram 5: spare (fights left, right, pitch)
      Unshared pins: knife (on header)
      """
  })
}

test "a tipping body keeps its ram's lug, and its tailgate is still free" with scenarios {
  list = """
    title Tipping body with a lug
    link chassis: A M
    link body: A B C
    link strap: B C
    link lug: B C N
    link tailgate: C latch
    ram tip: M N
    fixed chassis
    """
  with_tool(() => {
    expect findings_on(list) == """
      Tipping body with a lug
      It can move: 2 motions are left.
      With the rams held, 1 motion is left.

      Links: 5, with chassis fixed
      Joints: 6 (pin B counts as 2, pin C counts as 3)
      Motions: 3 x (5 - 1) - 2 x 6 + 2 redundant = 2
      Cluster 1: body, strap, lug (moving as one piece)
      Surplus bars: strap (leaving it out frees nothing)
      Ram 1: tip (moves body, strap, lug)
      Still free: tailgate
      Unshared pins: latch (on tailgate)
      """
  })
}

test "a ram with a pin on no link, or with three pins, exits with 1" with scenarios {
  (pins, message) = each(
    ("M Nose", "this ram's pin 'Nose' isn't on any link"),
    ("M N A", "expected a name, one colon and two different pins, as in 'ram lift: K L'"),
  )
  with_tool(() => {
    expect_mistake(
      "link frame: A M\nlink arm: A N\nram lift: {pins}\nfixed frame\n",
      "line 3: {message}",
    )
  })
}

test "a color line may name a link with a # and spaces, and isn't in the report" with scenarios {
  list = """
    link tool bar: A
    link gauge arm #2: A wheel
    color  gauge   arm #2 :brown
    fixed tool bar
    """
  with_tool(() => {
    expect findings_on(list) == """
      Linkage
      It can move: 1 motion is left.

      Links: 2, with tool bar fixed
      Joints: 1
      Motions: 3 x (2 - 1) - 2 x 1 + 0 redundant = 1
      Locked clusters: none
      Surplus bars: none
      Unshared pins: wheel (on gauge arm #2)
      """
  })
}

test "a color line that can't be followed exits with 1, and nothing is saved" with scenarios {
  with_tool(() => {
    expect_mistake(
      "{four_bar_list}color crank: orange\n",
      "line 6: 'orange' isn't one of the colors: yellow, blue, green, red, purple, teal, pink, brown",
    )
    expect_mistake(
      "{four_bar_list}color crank: pink brown\n",
      "line 6: expected a name, one colon and one color, as in 'color bucket: pink'",
    )
    expect_mistake("color cranck: pink\n{four_bar_list}", "line 1: there's no link called 'cranck'")
    expect_mistake(
      "link frame: A M\nlink wing: A N\nram fold: M N\nfixed frame\ncolor fold: pink\n",
      "line 5: 'fold' is a ram, and only a link can be colored",
    )
    expect_mistake(
      "{four_bar_list}color crank: pink\ncolor crank: pink\n",
      "line 7: there's already a color for 'crank', on line 6",
    )
  })
}

test "links that move relative to one another can't have one color, even with a ram between them"
    with scenarios {
  ram = each("", "ram stay: A C\n")
  with_tool(() => {
    expect_mistake(
      "color rocker: pink\n{four_bar_list}color crank: pink\n{ram}",
      "line 7: 'crank' can move relative to 'rocker', which is pink on line 1, so it needs another color",
    )
  })
}

test "links that are locked together can have one color, but not two" with scenarios {
  braced = "{four_bar_list}link brace: A C\n"
  with_tool(() => {
    expect findings_on("{braced}color frame: red\ncolor crank: red\n") == findings_on(braced)
    expect_mistake(
      "{braced}color frame: red\ncolor crank: teal\n",
      "line 8: 'crank' is locked to 'frame', which is red on line 7, so it can't have another color",
    )
  })
}

// Saves the list's sheet, and sees that the report and all but the fills are as for `plain`.
fn colored_sheet(list: Str, plain: Str, seed: Int = 1) -> Text {
  write_file("list", list)
  ran = run_command("list -o out --seed {seed}")
  expect ran.exit_code == 0 and ran == run_command("-", input: plain)
  document = read_file("out") else panic("the sheet was saved")
  expect without_fills(document)
    == without_fills(run_command("- -o - --seed {seed}", input: plain).stdout)
  document
}

const loader_colors = "color bucket: pink\ncolor boom: brown"

test "a loader's bucket is pink and its boom is brown" with scenarios {
  with_tool(() => {
    drawn = read_sheet(colored_sheet("{samples.loader}\n{loader_colors}\n", samples.loader)).links
    expect drawn[6].fill == "#f7b9d6" and drawn[1].fill == "#c9a577"
  })
}

test "a loader keeps its colors without its level rod, whatever the seed or the order"
    with scenarios {
  seed = each(2..5)
  var lines = "{samples.loader}\n{loader_colors}".replace("link level rod: B F", "")
    .lines()
    .map(line => "{line}\n")
  var rng = random.new(seed)
  rng.shuffle(edit lines)
  plain = lines.filter(line => not line.starts_with("color ")).join("")
  links = lines.filter(line => line.starts_with("link "))
  with_tool(() => {
    drawn = read_sheet(colored_sheet(lines.join(""), plain, seed)).links
    for at, line in links {
      expect (drawn[at].fill == "#f7b9d6") == line.starts_with("link bucket:")
      expect (drawn[at].fill == "#c9a577") == line.starts_with("link boom:")
    }
  })
}

test "a colored frame has its beam and both pedestals in that color" with scenarios {
  list = "title Four-bar lift\ncolor frame: pink   # before its link\n{four_bar_list}"
  with_tool(() => {
    expect findings_on(list) == """
      Four-bar lift
      It can move: 1 motion is left.

      Links: 4, with frame fixed
      Joints: 4
      Motions: 3 x (4 - 1) - 2 x 4 + 0 redundant = 1
      Locked clusters: none
      Surplus bars: none
      """

    // Its paths are two pedestals, the beam and its hatching.
    frame = read_sheet(colored_sheet(list, "title Four-bar lift\n{four_bar_list}")).links[0]
    expect frame.fill == "#f7b9d6" and frame.paths.size == 4
  })
}

test "a colored surplus bar is still dashed, and its cluster has its color" with scenarios {
  plain = "{four_bar_list}link strap: B C\n"
  with_tool(() => {
    sheet = read_sheet(colored_sheet("{plain}color strap: red\n", plain))
    expect sheet.links[4].is_dashed and sheet.links[4].fill == "#f39a83"
    expect sheet.links[2].fill == "#f39a83"
    expect sheet.rows.filter_map(row => row.swatch) == ["#f39a83"]
  })
}

test "the help shows a color line, and names each color" with scenarios {
  with_tool(() => {
    help = run_command("--help").stdout
    expect help.contains(`"color bucket: pink"`)
    expect paints.Paint.all.all(paint => help.contains(paint.name))
  })
}
