// What a sheet shows: its warning, its shades and its stacked plates.
import server/scenarios { run_command }
import ../listing
import ../main { findings_on, with_tool }
import ../samples { listing_of }
import ../sheet_reader { read_sheet }

// With seeds 1 to 10, each moving link of the list is plainly seen, and just these are dashed.
fn expect_plates_seen(list: Str, dashed: [Int]) {
  links = listing.parse(list).links
  for seed in 1..=10 {
    sheet = read_sheet(run_command("- -o - --seed {seed}", input: list).stdout)
    expect sheet.detail("Hidden") is none
    for link in 1..links.size {
      sheet.expect_plainly_seen(link, links[link].name)
      expect sheet.links[link].is_dashed == dashed.has(link)
    }
  }
}

test "every sheet warns of special dimensions" with scenarios {
  input = listing_of(each("A", "AB BC CA", "AB CD", "AB AB AB", samples.four_bar))
  with_tool(() => {
    printed = run_command("- -o -", input: input).stdout
    expect printed.contains(">Motion counts are exact for pins in general positions.<")
    expect printed.contains(">Special dimensions, such as parallel bars, may behave differently.<")
  })
}

test "the seventeenth tine isn't gray" with scenarios {
  pins = "ABCDEFGHIJKLMNOPQ"
  list = listing_of("{pins} {pins.char_list().map(pin => "{pin}").join(" ")}")
  with_tool(() => {
    drawn = read_sheet(run_command("- -o -", input: list).stdout).links
    expect drawn.filter_map((link, shape) => if shape.is_gray() { link } else { none }) == [0]
  })
}

test "a wing is seen behind its two gussets" with scenarios {
  list = """
    link frame: A M
    link wing: A N B C
    link front gusset: A N B
    link rear gusset: A B C
    ram fold: M N
    fixed frame
    """
  with_tool(() => {
    expect findings_on(list) == """
      Linkage
      It can move: 1 motion is left.
      With the rams held, 0 motions are left.

      Links: 4, with frame fixed
      Joints: 7 (pin A counts as 3, pin B counts as 2)
      Motions: 3 x (4 - 1) - 2 x 7 + 6 redundant = 1
      Cluster 1: wing, front gusset, rear gusset (moving as one piece)
      Surplus bars: front gusset, rear gusset (leaving out any or all of them frees
        nothing)
      Or instead: leave out wing
      Ram 1: fold (moves wing, front gusset, rear gusset)
      """

    expect_plates_seen(list, dashed: [2, 3])
  })
}

test "a surplus web is seen behind three plates, and is dashed" with scenarios {
  list = """
    link frame: A M
    link front plate: A N B
    link rear plate: A C D
    link middle plate: A B C
    link web: A N B C D
    ram fold: M N
    fixed frame
    """
  with_tool(() => {
    expect findings_on(list) == """
      Linkage
      It can move: 1 motion is left.
      With the rams held, 0 motions are left.

      Links: 5, with frame fixed
      Joints: 10 (pin A counts as 4, pin B counts as 2, pin C counts as 2)
      Motions: 3 x (5 - 1) - 2 x 10 + 9 redundant = 1
      Cluster 1: front plate, rear plate, middle plate, web (moving as one piece)
      Surplus bars: web (leaving it out frees nothing)
      Or instead: leave out just one of front plate, rear plate, middle plate
      Ram 1: fold (moves front plate, rear plate, middle plate, web)
      """

    expect_plates_seen(list, dashed: [4])
  })
}
