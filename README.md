# Linkage Skeleton Sketcher

Tells you whether a flat linkage can move at all, from nothing but which links are pinned together.
It uses the pebble game to count the motions and to find locked clusters and surplus bars, and to
say what each ram drives. Then it chooses positions for the pins, and draws an SVG sheet with each
rigid piece in its own shade.

    stet build
    tmp/main examples/folding-wing.txt                     # prints the report
    tmp/main examples/folding-wing.txt -o tmp/wing.svg     # and saves the sheet
    tmp/main examples/loader.txt --seed 2 -o -             # prints a sheet, arranged another way

## Listing a mechanism

    title Row marker that can't fold
    link frame: A B
    link inner arm: A C
    link elbow plate: C D E
    link guide bar: B D
    link steady bar: B E   # without this one, it folds
    fixed frame

Links that name the same pin are joined there. `fixed` names the link that's fixed to the frame, and
the title is optional. A comment after the pins needs a space before and after its `#`, and a pin's
name can't hold a `#`. A link's name can, so one slip isn't caught: if you forget the colon after the
name, and a comment that touches a pin has one, as in `link arm A C# note: the top`, you get a link
called `arm A C# note` with the pins `the` and `top`. Look for it under "Unshared pins" and "Loose".

A pin's name is one word, and begins with a letter or digit of any alphabet. So a remark such as
`// steel` or `(steel)` after a link's or a ram's pins is refused. So is a line that has a comma between
two pins and only spaces between another two, such as `link crank: A, front pin`. Any other word is a
pin, even the `and` in `A and C`, and joins the links that have it.

A title may have invisible characters, such as an emoji's joiner or a soft hyphen, but a name may not.

A file name of `-` reads standard input. The list above gives:

    Row marker that can't fold
    It can't move: 0 motions are left.

    Links: 5, with frame fixed
    Joints: 6 (pin B counts as 2)
    Motions: 3 x (5 - 1) - 2 x 6 + 0 redundant = 0
    Cluster 1: frame, inner arm, elbow plate, guide bar, steady bar (locked to the
      frame)
    Surplus bars: none

    Motion counts are exact for pins in general positions.
    Special dimensions, such as parallel bars, may behave differently.

The Motions line is Gruebler's formula, plus the constraints that the pebble game found redundant.
There are no sliders.

## Rams

A ram goes between two pins that are each on a link, and may come anywhere in the list. This is
examples/loader-with-rams.txt:

    title Front loader
    link mast: A B K
    link boom: A C D E L
    link level rod: B F
    link bell crank: C F G
    link idler: D H
    link bucket link: H J
    link bucket: E J lip
    ram lift: K L
    ram tilt: G H
    fixed mast

Its report begins:

    Front loader
    It can move: 2 motions are left.
    With the rams held, 0 motions are left.

    Links: 7, with mast fixed
    Joints: 8
    Motions: 3 x (7 - 1) - 2 x 8 + 0 redundant = 2
    Locked clusters: none
    Surplus bars: none
    Ram 1: lift (moves boom, level rod, bell crank, idler, bucket link, bucket)
    Ram 2: tilt (moves idler, bucket link, bucket)
    Unshared pins: lip (on bucket)

A ram either floats, free to change its length, or is held, like a bar. The first verdict, the counts,
the clusters, the surplus bars and the shades are for floating rams. Then the rams are held one by one,
in the order listed, and each that takes away a motion is a working ram. A ram's row says one of these:
- **moves** names the links that come free of the frame if this ram floats while the other working rams
  are held. If there are none, it "moves only links that are still free".
- **can't stroke** means that the links alone keep its pins a fixed distance apart.
- **fights** names the working rams that already set its length between them. Rams that fight must
  stroke in step, or they strain the linkage.

If motions are left with every ram held, "Still free" names the links that can flop.

## Colors

To keep a link the same color on every draft, give it a line anywhere in the list:

    color bucket: pink
    color boom: brown   # a comment

The colors are `yellow`, `blue`, `green`, `red`, `purple`, `teal`, `pink` and `brown`. A link can have
one color line, and a ram can't have any. Coloring the fixed link colors its beam and pedestals. The
program chooses for the rest, and the report doesn't mention colors.

A shade still marks one rigid piece. So the links that are locked to a colored link take its color, and
no others do. It's a mistake in the list, with or without `-o`, to give two colors to links that are
locked together, or one color to links that can move relative to one another. The message gives both
lines.

## Stacked plates

If other links would cover a plate, as two gussets can cover a wing, it's drawn with an extra corner
that sticks out, and its name goes on a part that shows. That corner has no pin, and says nothing about
the shape to cut. If a crowded sheet still hides a link wholly, a "Hidden" line on the sheet names it.
The report has no such line.

## Saving, exit codes and speed

`-o` refuses to replace your list, by any of that file's names. If the list comes through a pipe, or
is given with `<<` or `<<<`, any file might be its source, so `-o` then replaces only an empty file or
an earlier sheet. Nothing can stop the shell's own `> list`.

The exit code is 0 whether or not the linkage moves, 1 for a mistake in the list, 2 for wrong
arguments or a list that can't be read, and 3 if the output can't be written. A sheet of thirty links
takes about a second. One of 1,500 can take a minute, and is less tidy. A thousand rams that
crisscross it add about twenty seconds.

## How far you can trust it

**Proved**, for every list that gets an answer

The proofs cover what's worked out from your list once it's read. Reading it, and turning the results
into words and SVG, are only tested.

"The count" below is Laman's. His theorem says that for pins in general positions, rigidity comes down
to counting pins and distances, and it's taken on trust. The proofs show that the program does that
count exactly (src/laman.stet states it), and stop short of the geometry.
- The number of motions is the one that the count gives for your links and pins.
- Two links are put in one rigid piece, and given the same shade, just when the count says that they're
  locked together. Rams and colors change neither the pieces nor that number of motions.
- The motions left with the rams held are those that the count gives with a bar for every ram, whether
  or not they fight. The links that are still free are just those that the count then doesn't lock to
  the frame. If no motions are left, no link is free.
- You can leave out any or all of the surplus bars, or else one link from "Or instead". The number of
  motions stays the same, and every pin is still on some link, including a ram's pins. You're never
  told to leave out the fixed link, or a pin's only link, such as a tool with its tip. That no spare bar
  is missed, that the last listed are chosen, and that rams don't change the choice, are only tested.
- A link that you color is given that color as its shade, whatever the seed or the order of the list.
  Colors are refused as clashing just when one piece is given two, or two pieces are given the same one.
  The eight colors' codes are only tested.
- Only a link that's locked to the frame can be given a gray shade, however many pieces there are, with
  or without color lines. Gray means that its red, green and blue differ by less than 40 of 255.
- A pin makes one joint for each link after its first, so three links make two. The Joints and Motions
  lines use the total over all the pins.
- The Motions line adds up, though the joints, the motions and the redundant constraints are each
  counted separately.
- In the positions that are chosen, pins are at least 40 pixels apart and no three are exactly in
  line. In a crowded sketch, three can still look as if they are.
- Nothing is saved until the `-o` file passes a check. If you name your list, the check refuses that
  file by any of its names. That the right name is taken from the command line is only tested. So is
  the check on a list that's piped, or given with `<`, `<<` or `<<<`.

**Checked for every sheet**
- The velocity equations of the pose that's chosen give just the motions that the pebble game counted,
  both with the rams floating and with them held. They share no code with the game. If no such pose is
  found, the program stops and saves nothing.

**Only tested**
- Reading your list, including its color lines, that stray words are refused as above, and that a `#`
  comment isn't taken for pins (but for the forgotten colon).
- That the program finishes.
- The counts agree with the geometry: with textbook linkages, and with a separate model that solves the
  velocity equations of 1,500 small random mechanisms and 100 of up to 80 links.
- What each ram moves or fights, and whether it can stroke, against that model on 1,000 random
  mechanisms.
- That the report puts the results in the right words: both verdicts, the rams' rows, and the names of
  the clusters' links, the surplus bars and the links that are still free.
- All that turns the results into SVG. Some 600 random sheets are read back, over 200 with rams, 120
  with colors and most with their pins scattered at random, to see that:
  - the fills, and each cluster's swatch and names, match the model's pieces, and nothing that moves
    is gray
  - each colored link has its color, and colors change nothing in the file but its fills
  - the dashed bars are the surplus ones, and the model can do without them and keep every pin
  - each link covers its own pins, and each fixed pin stands on a ground symbol
  - each ram reaches both its pins and has its name, clear of a bar or a ram with the same pins
  - the "Not joints" line names each pin that's drawn over a link or a ram that it doesn't join, and
    none that's more than 3 pixels clear
  - some of each link shows, or else the "Hidden" line names it
  - the pose isn't degenerate, and the sheet warns of special dimensions.
- In a stack of a few plates, each shows its fill and outline, and has its name on a part that shows.
  That's tried on 44 sheets.
- The SVG is well formed, up to a thousand links.
- The usual linkages and the loader above come out clear, with no crossed links or crossed names.
  Others may have crossings.
