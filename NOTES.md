# Notes

## Open questions
None.

## Rules that must always hold
1. The number of motions that I'm told is the true one for pins in general positions, even where one
   part is overbraced and another is floppy.
2. A pin that joins three links counts as two joints.
3. Links share a shade only when they can't move relative to one another, and links that are locked
   together always share one.
4. If I leave out any or all of the surplus bars, or just one of the other choices, every pin that I
   listed is still on some link, and nothing moves that didn't before.
5. The sketch is never degenerate: no pins on top of each other, no three in a line, and no pose
   that has more motions than were counted, whether the rams float or are held.
6. Every sheet warns me that special dimensions, such as parallel bars, may behave differently.
7. My list of links is never overwritten by `-o`, whether I name it, pipe it, or give it with `<`,
   `<<` or `<<<`.
8. A comment after my pins is never counted as pins, however I space its `#`. Either it is left out,
   or the list is refused. README.md gives the one limit, which is a forgotten colon.
9. The motions left with the rams held are the true number for pins in general positions, even where
   rams fight. If I'm told 0, nothing can flop.
10. Adding or removing a ram never changes the first verdict, the counts, the clusters, the surplus
    bars or which links share a shade.
11. Leaving out surplus bars never leaves a ram's pin without a link.
12. A link that I color has that color on the sheet, whatever the seed or the order of my list.
13. Colors never change the counts, or where anything is drawn.
14. Only the frame's piece is ever gray. A fill is gray if the largest and smallest of its red, green
    and blue differ by less than 40 of 255.
15. Every link can be seen on the sheet, or the sheet says that it's hidden.

## Other rules
- Names are case-sensitive. A link's name may have spaces but no colon. Pins are separated by spaces
  or commas. A ram's name, pins and comment are written as a link's are.
- A comment is a line that begins with `#`, or the rest of a line after a `#` that stands alone. So
  `title Harrow #2` is whole, and a link's name may hold a `#` too.
- A `#` anywhere in a pin's name is a mistake in the list. The message gives the line and the pin as it
  was typed, and says how to write a comment.
- Any numeral can begin a pin, such as Ⅳ or ①. If a line's pins have several mistakes, I'm told of a `#`
  first, then of a pin that begins with no letter or digit, and then of commas mixed with spaces.
- A link with no pins, a pin twice on one link, two links with one name, and a character that can't
  be printed are all refused. So is an invisible character, except in a title or a comment.
- A title keeps its invisible characters, in the report and on the sheet. It can't have control
  characters, or the direction controls U+202A to U+202E and U+2066 to U+2069.
- A ram may come anywhere in the list. It's refused, with the line, unless it has two different pins
  that are each on a link, and a name that no link or other ram has. So is `fixed` naming a ram.
- If a link takes the name of an earlier ram, the mistake is on the link's line, and gives the ram's too.
- A color line may come anywhere, and its name and comment are written as a link's are. It's refused,
  with the line, unless it has a link's name, one colon and one of the eight colors in lower case. So
  is a second one for a link, even with the same color.
- Coloring a link colors all that are locked to it. A color doesn't outrank rule 3. If two color lines
  can't both be followed under it, the mistake is on the later one, and gives the earlier one too, with
  or without `-o`.
- A piece that I don't color keeps the shade that it has with no color lines, unless I gave that shade
  to another piece. Then it gets one that the sheet wasn't using. The report doesn't mention colors.
- Lines end with LF or CR LF. Any other line break with text on both sides is refused, even in a
  comment.
- A pin on only one link is allowed, as for a tool's tip. It's drawn as a small hole, and reported in
  case it's a slip. With a ram on it, it's a pivot, and isn't reported.
- Links that aren't connected to the frame are accepted, counted and flagged as loose. Each loose
  assembly has three motions, and any inside it. For this, a ram connects links as a bar would.
- The rams are held one by one, in the order listed, and each that takes away a motion is a working
  ram. It moves the links that are locked to the frame with all the working rams held, but not when it
  alone of them floats.
- A ram can't stroke if the links alone keep its pins a fixed distance apart. Any other ram that isn't
  working fights each working ram that, if it alone of them floated, would free this one's length.
- "Still free" names the links that aren't locked to the frame with every ram held. It's left out if
  there are none, or no rams.
- The report puts a link's or a ram's name in quotes, as CSV would, if it has a comma or begins with a
  quote.
- Where there's a choice, the bars that are listed last are the surplus ones, and the others are given
  under "Or instead". A plate counts as a bar.
- A pin's only link is never surplus, even with a ram on that pin. It isn't named under "Surplus bars"
  or "Or instead", and it isn't dashed. So a linkage can be overbraced with no link that can go, and the
  report says so.
- The fixed link is drawn as a hatched beam, with a pedestal under each of its pins. They're gray
  unless I color that link or one that's locked to it.
- A link with one pin is drawn with a free end. A bar that another link would hide is drawn bent, and
  such a plate gets an extra corner.
- If a plate still shows little of its fill or its outline once the pins are placed, it gets one more
  corner, out in the clear, where that would make it plainly seen. No pin moves for this.
- A plate's name is near its middle, or if that's covered, on the widest part of it that shows.
- A ram is drawn over the links, with a white barrel at its first pin and a dark rod. Its name is on the
  barrel. If a bar or an earlier ram has the same pins, it's drawn alongside, on a bracket from each
  pin. The key shows a ram only if there is one.
- A pin counts as drawn over a link or a ram, for the "Not joints" line, as soon as their outlines
  touch.
- A link counts as hidden, for the "Hidden" line, if links, rams and pins leave only slivers of its fill,
  up to about two pixels wide. The line names links in the order listed.
- A crowded, overbraced sketch may have a nearly flat triangle, and README.md has to say so.
- Each link that's locked to nothing has its own shade.
- Shades never repeat, but beyond about forty pieces some look alike, so clusters are also listed by
  name.
- When I name my list, `-o` replaces any other file that I name, even another list.
- A list that's given with `<>`, or with `<` after some of it was read, is treated as piped. So is a
  here-string or here-document that I name as `/dev/stdin` or `/dev/fd/3`. An earlier sheet is any file
  that begins with `<svg `.
- `-o /dev/stdout`, or any other name for standard output, prints the sheet with no report, as
  `-o -` does.
- The same list and seed always give the same sheet.
