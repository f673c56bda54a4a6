// What the report says of rams.
import server/scenarios
import ../main { expect_mistake, findings_on, with_tool }
import ../samples

test "a loader's lift ram moves all of it, and its tilt ram moves the bucket" with scenarios {
  with_tool(() => {
    expect findings_on(samples.loader) == """
      Front loader
      It can move: 2 motions are left.
      With the rams held, 0 motions are left.

      Links: 7, with mast fixed
      Joints: 8
      Motions: 3 x (7 - 1) - 2 x 8 + 0 redundant = 2
      Locked clusters: none
      Surplus bars: none
      Ram 1: lift (moves boom, level rod, bell crank, idler, bucket link, bucket)
      Ram 2: tilt (moves idler, bucket link, bucket)
      Unshared pins: lip (on bucket)
      """
  })
}

test "without its lift ram, a loader's tilt ram moves only links that are still free"
    with scenarios {
  list = """
    title Front loader
    link mast: A B K
    link boom: A C D E L
    link level rod: B F
    link bell crank: C F G
    link idler: D H
    link bucket link: H J
    link bucket: E J lip
    ram tilt: G H
    fixed mast
    """
  with_tool(() => {
    expect findings_on(list) == """
      Front loader
      It can move: 2 motions are left.
      With the rams held, 1 motion is left.

      Links: 7, with mast fixed
      Joints: 8
      Motions: 3 x (7 - 1) - 2 x 8 + 0 redundant = 2
      Locked clusters: none
      Surplus bars: none
      Ram 1: tilt (moves only links that are still free)
      Still free: boom, level rod, bell crank, idler, bucket link, bucket
      Unshared pins: K (on mast), L (on boom), lip (on bucket)
      """
  })
}

test "twin rams fight" with scenarios {
  list = """
    title Harrow wing on twin rams
    ram fold, front: M N   # rams may come first
    link toolbar: A B M
    link wing: A C
    link lever: B E N
    link push rod: E C
    ram fold, rear: N, M
    fixed toolbar
    """
  with_tool(() => {
    expect findings_on(list) == """
      Harrow wing on twin rams
      It can move: 1 motion is left.
      With the rams held, 0 motions are left.

      Links: 4, with toolbar fixed
      Joints: 4
      Motions: 3 x (4 - 1) - 2 x 4 + 0 redundant = 1
      Locked clusters: none
      Surplus bars: none
      Ram 1: "fold, front" (moves wing, lever, push rod)
      Ram 2: "fold, rear" (fights "fold, front")
      """
  })
}

test "a ram on a locked linkage can't stroke" with scenarios {
  list = """
    title Row marker that can't fold
    link frame: A B M
    link inner arm: A C N
    link elbow plate: C D E
    link guide bar: B D
    link steady bar: B E
    ram fold: M N
    fixed frame
    """
  with_tool(() => {
    expect findings_on(list) == """
      Row marker that can't fold
      It can't move: 0 motions are left.
      With the rams held, 0 motions are left.

      Links: 5, with frame fixed
      Joints: 6 (pin B counts as 2)
      Motions: 3 x (5 - 1) - 2 x 6 + 0 redundant = 0
      Cluster 1: frame, inner arm, elbow plate, guide bar, steady bar (locked to the
        frame)
      Surplus bars: none
      Ram 1: fold (can't stroke, as its pins are locked together)
      """
  })
}

test "a header can hang on rams alone, and a spare one fights just those that hold it"
    with scenarios {
  list = """
    title Header hung on rams
    link feeder: A B C D
    link header: E F G H knife
    link reel arm: H J
    ram left: A E
    ram right: B F
    ram pitch: C G
    ram reel: G J
    ram spare: D H
    fixed feeder
    """
  with_tool(() => {
    expect findings_on(list) == """
      Header hung on rams
      It can move: 4 motions are left.
      With the rams held, 0 motions are left.

      Links: 3, with feeder fixed
      Joints: 1
      Motions: 3 x (3 - 1) - 2 x 1 + 0 redundant = 4
      Locked clusters: none
      Surplus bars: none
      Ram 1: left (moves header, reel arm)
      Ram 2: right (moves header, reel arm)
      Ram 3: pitch (moves header, reel arm)
      Ram 4: reel (moves reel arm)
      Ram 5: spare (fights left, right, pitch)
      Unshared pins: knife (on header)
      """
  })
}

test "a tipping body keeps its ram's lug, and its tailgate is still free" with scenarios {
  list = """
    title Tipping body with a lug
    link chassis: A M
    link body: A B C
    link strap: B C
    link lug: B C N
    link tailgate: C latch
    ram tip: M N
    fixed chassis
    """
  with_tool(() => {
    expect findings_on(list) == """
      Tipping body with a lug
      It can move: 2 motions are left.
      With the rams held, 1 motion is left.

      Links: 5, with chassis fixed
      Joints: 6 (pin B counts as 2, pin C counts as 3)
      Motions: 3 x (5 - 1) - 2 x 6 + 2 redundant = 2
      Cluster 1: body, strap, lug (moving as one piece)
      Surplus bars: strap (leaving it out frees nothing)
      Ram 1: tip (moves body, strap, lug)
      Still free: tailgate
      Unshared pins: latch (on tailgate)
      """
  })
}

test "one report can have each kind of ram, beside links that are loose" with scenarios {
  list = """
    title Drawbar and a stray jack
    link frame: A M
    link drawbar: A N
    link foot: P Q
    link leg: Q R
    link shoe: S T
    ram jack: R S
    ram lift: M N
    ram twin: N M
    ram stay: A N
    fixed frame
    """
  with_tool(() => {
    expect findings_on(list) == """
      Drawbar and a stray jack
      It can move: 8 motions are left.
      With the rams held, 6 motions are left.

      Links: 5, with frame fixed
      Joints: 2
      Motions: 3 x (5 - 1) - 2 x 2 + 0 redundant = 8
      Locked clusters: none
      Surplus bars: none
      Ram 1: jack (moves only links that are still free)
      Ram 2: lift (moves drawbar)
      Ram 3: twin (fights lift)
      Ram 4: stay (can't stroke, as its pins are locked together)
      Still free: foot, leg, shoe
      Unshared pins: P (on foot), T (on shoe)
      Loose: foot, leg, shoe (not connected to the frame, which accounts for 3
        motions)
      """
  })
}

test "a ram with a pin on no link, or with three pins, exits with 1" with scenarios {
  (pins, message) = each(
    ("M Nose", "this ram's pin 'Nose' isn't on any link"),
    ("M N A", "expected a name, one colon and two different pins, as in 'ram lift: K L'"),
  )
  with_tool(() => {
    expect_mistake(
      "link frame: A M\nlink arm: A N\nram lift: {pins}\nfixed frame\n",
      "line 3: {message}",
    )
  })
}
