// Which links the report says can be left out.
import server/scenarios { run_command }
import ../main { findings_on, with_tool }
import ../sheet_reader { read_sheet }

test "a strap beside the bucket is surplus, and the bucket with its lip isn't" with scenarios {
  list = """
    title Front loader, without its rams

    link mast: A B
    link boom: A C D E
    link level rod: B F
    link bell crank: C F G
    link tilt rod: G H
    link idler: D H
    link bucket link: H J
    link strap: E J
    link bucket: E J lip

    fixed mast
    """
  with_tool(() => {
    expect findings_on(list) == """
      Front loader, without its rams
      It can move: 1 motion is left.

      Links: 9, with mast fixed
      Joints: 12 (pin E counts as 2, pin H counts as 2, pin J counts as 2)
      Motions: 3 x (9 - 1) - 2 x 12 + 1 redundant = 1
      Cluster 1: strap, bucket (moving as one piece)
      Surplus bars: strap (leaving it out frees nothing)
      Unshared pins: lip (on bucket)
      """

    drawn = read_sheet(run_command("- -o -", input: list).stdout).links
    expect drawn.filter_map((link, shape) => if shape.is_dashed { link } else { none }) == [7]
  })
}

test "two tools on the same pins are overbraced, but neither can go" with scenarios {
  list = """
    title Two tools on the same pins
    link frame: A B
    link upper arm: A C
    link lower arm: B D
    link tine: C D point
    link disc arm: C D hub
    fixed frame
    """
  with_tool(() => {
    expect findings_on(list) == """
      Two tools on the same pins
      It can move: 1 motion is left.

      Links: 5, with frame fixed
      Joints: 6 (pin C counts as 2, pin D counts as 2)
      Motions: 3 x (5 - 1) - 2 x 6 + 1 redundant = 1
      Cluster 1: tine, disc arm (moving as one piece)
      Surplus bars: none, though it's overbraced, so some holes have to line up
        exactly
      Unshared pins: point (on tine), hub (on disc arm)
      """
  })
}

test "if the last brace carries a latch, the one before it is surplus" with scenarios {
  list = """
    title Braced gate with a latch on its last brace
    link post: A B
    link top rail: A C
    link bottom rail: B D
    link stile: C D
    link brace: B C
    link latch brace: A D latch
    fixed post
    """
  with_tool(() => {
    expect findings_on(list) == """
      Braced gate with a latch on its last brace
      It can't move: 0 motions are left.

      Links: 6, with post fixed
      Joints: 8 (pin A counts as 2, pin B counts as 2, pin C counts as 2, pin D
        counts as 2)
      Motions: 3 x (6 - 1) - 2 x 8 + 1 redundant = 0
      Cluster 1: post, top rail, bottom rail, stile, brace, latch brace (locked to
        the frame)
      Surplus bars: brace (leaving it out frees nothing)
      Or instead: leave out just one of top rail, bottom rail, stile
      Unshared pins: latch (on latch brace)
      """
  })
}

test "the straps on both sides of a blade are surplus" with scenarios {
  list = """
    title Blade between two straps
    link frame: A
    link inner strap: A B
    link blade: A B edge
    link outer strap: A B
    fixed frame
    """
  with_tool(() => {
    expect findings_on(list) == """
      Blade between two straps
      It can move: 1 motion is left.

      Links: 4, with frame fixed
      Joints: 5 (pin A counts as 3, pin B counts as 2)
      Motions: 3 x (4 - 1) - 2 x 5 + 2 redundant = 1
      Cluster 1: inner strap, blade, outer strap (moving as one piece)
      Surplus bars: inner strap, outer strap (leaving out any or all of them frees
        nothing)
      Unshared pins: edge (on blade)
      """
  })
}
