# Linkage Skeleton Sketcher

This program tells you whether a flat linkage can move at all, before you cut any steel. You list
the links and the pins that join them, with no dimensions. It prints a report, and can draw an SVG
sheet of the linkage.

## An example

This list is examples/folding-wing.txt:

    title Folding harrow wing

    link toolbar: A B
    link wing: A C D
    link lever: B E
    link push rod: E C

    # A truss carries the wing's tip.
    link top chord: D F
    link tip rail: F G
    link king post: D G
    link lower chord: A G
    link stay: A F

    fixed toolbar

Each `link` line gives a link's name and its pins, and links that name the same pin are joined there.
`fixed` names the link that's fixed to the frame. Build the program, and run it on the list:

    stet build
    tmp/main examples/folding-wing.txt -o tmp/wing.svg

That saves the sheet as tmp/wing.svg, and prints a report, which uses three terms:
- A **motion** is one independent way that the linkage can move. A gate has one, and a triangle has none.
- A **cluster** is a group of links that are locked together, so that they act as one rigid piece.
- A **surplus bar** is a link that you can leave out without freeing anything or losing a pin.

Here is the report:

    Folding harrow wing
    It can move: 1 motion is left.

    Links: 9, with toolbar fixed
    Joints: 12 (pin A counts as 3, pin D counts as 2, pin F counts as 2, pin G
      counts as 2)
    Motions: 3 x (9 - 1) - 2 x 12 + 1 redundant = 1
    Cluster 1: wing, top chord, tip rail, king post, lower chord, stay (moving as
      one piece)
    Surplus bars: stay (leaving it out frees nothing)
    Or instead: leave out just one of top chord, tip rail, king post, lower chord

    Motion counts are exact for pins in general positions.
    Special dimensions, such as parallel bars, may behave differently.

A pin makes one joint for each link on it after the first. The Motions line is Gruebler's formula,
plus the constraints that only repeat others. The program finds those by the pebble game, a counting
method for rigidity. Where there's a choice, the links that you listed last are the surplus ones, and
the others are under "Or instead".

Two more rows can point to a slip in your list. "Unshared pins" names each pin that joins nothing,
which is fine for a tool's tip. "Loose" names the links that aren't connected to the frame.

On the sheet, each rigid piece has its own shade, and the surplus bars are dashed. Leave out `-o` to
get just the report, or write `-o -` to print the sheet in place of it. `--seed 2`, or any other number,
arranges the sheet another way. To read the list from standard input, give `-` as its file.

## Writing a list

The lines may come in any order, and the title is optional. Every joint is a pin, since there are no
sliders. Names are case-sensitive, and a link's name may have spaces but no colon. A title may have
invisible characters, such as an emoji's joiner or a soft hyphen, but a name may not.

A pin's name is one word, and begins with a letter or digit of any alphabet. So a remark such as
`// steel` or `(steel)` after the pins is refused. Separate a line's pins with spaces or with commas.
A line that has a comma between two pins and only spaces between another two, such as
`link crank: A, front pin`, is refused too. Any other word is a pin, even the `and` in `A and C`, and
joins the links that have it.

A comment is a line that begins with `#`, or the rest of a line after a `#` that stands alone. So
`title Harrow #2` is kept whole. A pin's name can't hold a `#`, but a link's name can, and so one slip
isn't caught. If you forget the colon after a name, and a comment with a badly spaced `#` has one, the
name runs on to that colon. Both `link arm A C# note: the top` and `link brace A D #note: the top` make
a link with the pins `the` and `top`. Look for it under "Unshared pins" and "Loose".

## Rams

A ram is written as a link is, and goes between two different pins that are each on a link. This list
is examples/loader-with-rams.txt:

    title Front loader

    link mast: A B K
    link boom: A C D E L
    link level rod: B F
    link bell crank: C F G
    link idler: D H
    link bucket link: H J
    link bucket: E J lip

    ram lift: K L
    ram tilt: G H

    fixed mast

The report from `tmp/main examples/loader-with-rams.txt` begins:

    Front loader
    It can move: 2 motions are left.
    With the rams held, 0 motions are left.

    Links: 7, with mast fixed
    Joints: 8
    Motions: 3 x (7 - 1) - 2 x 8 + 0 redundant = 2
    Locked clusters: none
    Surplus bars: none
    Ram 1: lift (moves boom, level rod, bell crank, idler, bucket link, bucket)
    Ram 2: tilt (moves idler, bucket link, bucket)
    Unshared pins: lip (on bucket)

A ram either floats, free to change its length, or is held, like a bar. The first verdict, the counts,
the clusters, the surplus bars and the shades are for floating rams. Then the rams are held one by one,
in the order listed, and each that takes away a motion is a working ram. A ram's row says one of these:
- A working ram **moves** the links that come free of the frame if it floats while the other working
  rams are held. If there are none, it "moves only links that are still free".
- A ram **can't stroke** if the links alone keep its pins a fixed distance apart.
- Any other ram **fights** the working rams that already set its length, which are those that would
  free it if they alone floated. Rams that fight must stroke in step, or they strain the linkage.

If motions are left with every ram held, "Still free" names the links that aren't locked to the frame.

## Colors

To keep a link the same color on every draft, give it a line:

    color bucket: pink
    color boom: brown   # a comment

The colors are `yellow`, `blue`, `green`, `red`, `purple`, `teal`, `pink` and `brown`. A link can have
one color line, and a ram can't have any. Coloring the fixed link colors its beam and pedestals. The
program chooses for the rest, and the report doesn't mention colors.

A shade still marks one rigid piece. So the links that are locked to a colored link take its color, and
no others do. It's a mistake in the list, with or without `-o`, to give two colors to links that are
locked together, or one color to links that can move relative to one another. The message gives both
lines.

## Reading the sheet

The program chooses where the pins go, so the sheet isn't to scale, and links and names may cross.
No three pins are exactly in line, but they can look as if they are. That happens in a crowded sketch,
and also to the frame's pivots in a sparse one, as with four tines on four pins.

If other links would cover a plate, as two gussets can cover a wing, it's drawn with an extra corner
that sticks out, and its name goes on a part that shows. That corner has no pin, and says nothing about
the shape to cut.

A crowded sheet may have two rows that the report doesn't. "Hidden" names each link that's wholly
behind others, and "Not joints" names each pin that's drawn over a link or a ram that it doesn't join.

## Saving, exit codes and speed

`-o` refuses to replace your list, by any of that file's names. **If you name your list, `-o` replaces
any other file without asking, even another list.** If the list comes through a pipe, or is given with
`<<` or `<<<`, any file might be its source, so `-o` then replaces only an empty file or an earlier
sheet. Nothing can stop the shell's own `> list`.

The exit code is 0 whether or not the linkage moves, 1 for a mistake in the list, 2 for wrong
arguments or a list that can't be read, and 3 if the output can't be written.

A sheet of thirty links takes about a second. One of 1,500 can take a minute, and is less tidy. A
thousand rams that crisscross it add about twenty seconds. A large list of heavily overbraced plates is
slow even with no sheet. A grid of 1,444 plates with four pins each took about a minute, and 1,500
plates with five random pins each took nearly three.

## What is proved and what is only tested

The proofs cover what's worked out from a list once it's read, for every list that gets an answer.
They rest on Laman's theorem, which is taken on trust. It says that for pins in general positions,
rigidity comes down to a count of pins and distances, which src/laman.stet states.

These are **proved**:
- The number of motions is the one that the count gives, both with the rams floating and with them
  held. The links that are still free are just those that the count then doesn't lock to the frame.
- Two links are put in one rigid piece, and given one shade, just when the count locks them together.
  Only the frame's piece can be given a gray shade.
- You can leave out any or all of the surplus bars, or else one link from "Or instead", and keep the
  fixed link, every pin and the number of motions.
- A link that you color is given that color. Colors are refused as clashing just when one piece is
  given two, or two pieces are given the same one.
- The joints are counted as described above, and the Motions line adds up.
- In the positions that are chosen, pins are at least 40 pixels apart, and no three are exactly in line.
- Nothing is saved until the `-o` file passes a check, which refuses a named list by any of its names.

One thing is **checked for every sheet**. The velocity equations of the chosen positions must give the
motions that were counted, with the rams floating and held, or the program stops and saves nothing.

The rest is **only tested**:
- Tests cover reading the list and the command line, wording the report, the eight colors' codes, and
  the check on `-o` for a list that's piped or redirected. They're also all that shows that the program
  finishes.
- A separate model solves the velocity equations of some 1,600 random linkages, and 1,000 with rams. It
  checks that the counts agree with the geometry, that no spare bar is missed, that the last listed are
  chosen, and what each ram moves or fights. Other tests check that rams don't change the surplus bars.
- Some 600 random sheets are read back, most with their pins scattered at random, to check their fills,
  dashes, links, rams, ground symbols and warnings. Stacked plates are checked on 44 sheets, a few usual
  linkages are checked for crossings, and the SVG is parsed for lists of up to a thousand links.

To run the proofs and the tests, use `stet prove --thorough` and `stet test --thorough --scripts`.
AGENTS.md has a map of the code, and NOTES.md has the finer rules.
