// Color lines: those that are followed, and then those that are refused.
import random
import server/scenarios { read_file, run_command, write_file }
import ../main { expect_mistake, findings_on, with_tool }
import ../paints
import ../samples { four_bar_list }
import ../sheet_reader { read_sheet, without_fills }

const loader_colors = "color bucket: pink\ncolor boom: brown"

// Saves the list's sheet, and sees that the report and all but the fills are as for `plain`.
fn colored_sheet(list: Str, plain: Str, seed: Int = 1) -> Text {
  write_file("list", list)
  ran = run_command("list -o out --seed {seed}")
  expect ran.exit_code == 0 and ran == run_command("-", input: plain)
  document = read_file("out") else panic("the sheet was saved")
  expect without_fills(document)
    == without_fills(run_command("- -o - --seed {seed}", input: plain).stdout)
  document
}

test "the help shows a color line, and names each color" with scenarios {
  with_tool(() => {
    help = run_command("--help").stdout
    expect help.contains(`"color bucket: pink"`)
    expect paints.Paint.all.all(paint => help.contains(paint.name))
  })
}

test "a color line may name a link with a # and spaces, and isn't in the report" with scenarios {
  list = """
    link tool bar: A
    link gauge arm #2: A wheel
    color  gauge   arm #2 :brown
    fixed tool bar
    """
  with_tool(() => {
    expect findings_on(list) == """
      Linkage
      It can move: 1 motion is left.

      Links: 2, with tool bar fixed
      Joints: 1
      Motions: 3 x (2 - 1) - 2 x 1 + 0 redundant = 1
      Locked clusters: none
      Surplus bars: none
      Unshared pins: wheel (on gauge arm #2)
      """
  })
}

test "a loader's bucket is pink and its boom is brown" with scenarios {
  with_tool(() => {
    drawn = read_sheet(colored_sheet("{samples.loader}\n{loader_colors}\n", samples.loader)).links
    expect drawn[6].fill == "#f7b9d6" and drawn[1].fill == "#c9a577"
  })
}

test "a loader keeps its colors without its level rod, whatever the seed or the order"
    with scenarios {
  seed = each(2..5)
  var lines = "{samples.loader}\n{loader_colors}".replace("link level rod: B F", "")
    .lines()
    .map(line => "{line}\n")
  var rng = random.new(seed)
  rng.shuffle(edit lines)
  plain = lines.filter(line => not line.starts_with("color ")).join("")
  links = lines.filter(line => line.starts_with("link "))
  with_tool(() => {
    drawn = read_sheet(colored_sheet(lines.join(""), plain, seed)).links
    for at, line in links {
      expect (drawn[at].fill == "#f7b9d6") == line.starts_with("link bucket:")
      expect (drawn[at].fill == "#c9a577") == line.starts_with("link boom:")
    }
  })
}

test "a colored frame has its beam and both pedestals in that color" with scenarios {
  list = "title Four-bar lift\ncolor frame: pink   # before its link\n{four_bar_list}"
  with_tool(() => {
    expect findings_on(list) == """
      Four-bar lift
      It can move: 1 motion is left.

      Links: 4, with frame fixed
      Joints: 4
      Motions: 3 x (4 - 1) - 2 x 4 + 0 redundant = 1
      Locked clusters: none
      Surplus bars: none
      """

    // Its paths are two pedestals, the beam and its hatching.
    frame = read_sheet(colored_sheet(list, "title Four-bar lift\n{four_bar_list}")).links[0]
    expect frame.fill == "#f7b9d6" and frame.paths.size == 4
  })
}

test "a colored surplus bar is still dashed, and its cluster has its color" with scenarios {
  plain = "{four_bar_list}link strap: B C\n"
  with_tool(() => {
    sheet = read_sheet(colored_sheet("{plain}color strap: red\n", plain))
    expect sheet.links[4].is_dashed and sheet.links[4].fill == "#f39a83"
    expect sheet.links[2].fill == "#f39a83"
    expect sheet.rows.filter_map(row => row.swatch) == ["#f39a83"]
  })
}

test "a color line that can't be followed exits with 1, and nothing is saved" with scenarios {
  with_tool(() => {
    expect_mistake(
      "{four_bar_list}color crank: orange\n",
      "line 6: 'orange' isn't one of the colors: yellow, blue, green, red, purple, teal, pink, brown",
    )
    expect_mistake(
      "{four_bar_list}color crank: pink brown\n",
      "line 6: expected a name, one colon and one color, as in 'color bucket: pink'",
    )
    expect_mistake("color cranck: pink\n{four_bar_list}", "line 1: there's no link called 'cranck'")
    expect_mistake(
      "link frame: A M\nlink wing: A N\nram fold: M N\nfixed frame\ncolor fold: pink\n",
      "line 5: 'fold' is a ram, and only a link can be colored",
    )
    expect_mistake(
      "{four_bar_list}color crank: pink\ncolor crank: pink\n",
      "line 7: there's already a color for 'crank', on line 6",
    )
  })
}

test "links that move relative to one another can't have one color, even with a ram between them"
    with scenarios {
  ram = each("", "ram stay: A C\n")
  with_tool(() => {
    expect_mistake(
      "color rocker: pink\n{four_bar_list}color crank: pink\n{ram}",
      "line 7: 'crank' can move relative to 'rocker', which is pink on line 1, so it needs another color",
    )
  })
}

test "links that are locked together can have one color, but not two" with scenarios {
  braced = "{four_bar_list}link brace: A C\n"
  with_tool(() => {
    expect findings_on("{braced}color frame: red\ncolor crank: red\n") == findings_on(braced)
    expect_mistake(
      "{braced}color frame: red\ncolor crank: teal\n",
      "line 8: 'crank' is locked to 'frame', which is red on line 7, so it can't have another color",
    )
  })
}
