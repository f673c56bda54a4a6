# Linkage Skeleton Sketcher

Tells you whether a flat linkage can move at all, from nothing but which links are pinned together.
It uses the pebble game to count the motions and to find locked clusters and surplus bars. Then it
chooses positions for the pins, and draws an SVG sheet with each rigid piece in its own shade.

    stet build
    tmp/main examples/folding-wing.txt                     # prints the report
    tmp/main examples/folding-wing.txt -o tmp/wing.svg     # and saves the sheet
    tmp/main examples/loader.txt --seed 2 -o -             # prints a sheet, arranged another way

## Listing a mechanism

    title Row marker that can't fold
    link frame: A B
    link inner arm: A C
    link elbow plate: C D E
    link guide bar: B D
    link steady bar: B E   # without this one, it folds
    fixed frame

Links that name the same pin are joined there. `fixed` names the link that's fixed to the frame, and
the title is optional. A file name of `-` reads standard input. The list above gives:

    Row marker that can't fold
    It can't move: 0 motions are left.

    Links: 5, with frame fixed
    Joints: 6 (pin B counts as 2)
    Motions: 3 x (5 - 1) - 2 x 6 + 0 redundant = 0
    Cluster 1: frame, inner arm, elbow plate, guide bar, steady bar (locked to the
      frame)
    Surplus bars: none

    Motion counts are exact for pins in general positions.
    Special dimensions, such as parallel bars, may behave differently.

The Motions line is Gruebler's formula, plus the constraints that the pebble game found redundant.
There are no sliders: leave a ram out to see what it has to drive, or list it as a bar to see whether
it holds.

`-o` refuses to replace the list that you named or gave with `<`, by any of that file's names. It
can't know where a pipe's text came from, so **`cat list | tmp/main - -o list` does replace the list**,
as does the shell's own `> list`.

The exit code is 0 whether or not the linkage moves, 1 for a mistake in the list, 2 for wrong
arguments or a list that can't be read, and 3 if the output can't be written. A sheet of thirty links
takes about a second. One of 1,500 can take half a minute, and is less tidy.

## How far you can trust it

**Proved**
- A pin makes one joint for each link after its first, so three links make two.
- Two links are given the same shade only if they were found to be one rigid piece. Finding the
  pieces is only tested.
- In the positions that are chosen, pins are at least 40 pixels apart and no three are exactly in
  line.
- The only file that's written is the sheet, at the very path that was checked and found not to be the
  file of the list that was read. Identifying a list that's given with `<` is only tested.

**Checked for every sheet**
- The rigidity matrix of the pose that's drawn gives just the motions that the pebble game counted.

**Only tested**
- Motions, clusters and surplus bars agree with textbook linkages, and with a separate model that
  solves the velocity equations of hundreds of random mechanisms.
- The SVG is well formed, shows those shades and positions, and warns of special dimensions.
- The usual linkages come out clear, with no crossed links or crossed names. Others may have
  crossings. If a pin is drawn over a link that it doesn't join, the sheet says so.
