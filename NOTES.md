# Notes

## Open questions
None.

## Rules that must always hold
1. The number of motions that I'm told is the true one for pins in general positions, with the rams
   floating and with them held. That's so even where rams fight, or one part is overbraced and another
   is floppy. If I'm told 0, nothing can flop.
2. A pin that joins three links counts as two joints.
3. Two links share a shade just when they're locked together, so a link that's locked to nothing has its
   own. No color line outranks this.
4. If I leave out any or all of the surplus bars, or just one of the other choices, nothing moves that
   didn't before, and every pin that I listed, a ram's included, is still on some link.
5. The sketch is never degenerate: no pins on top of each other, no three in a line, and no pose
   that has more motions than were counted, whether the rams float or are held.
6. Every sheet warns me that special dimensions, such as parallel bars, may behave differently.
7. My list of links is never overwritten by `-o`, whether I name it, pipe it, or give it with `<`,
   `<<` or `<<<`.
8. A comment after my pins is never counted as pins, however I space its `#`. Either it is left out,
   or the list is refused. README.md gives the one limit, which is a forgotten colon.
9. Adding or removing a ram never changes the first verdict, the counts, the clusters, the surplus
   bars or which links share a shade.
10. A link that I color has that color on the sheet, whatever the seed or the order of my list. Colors
    never change the counts, or where anything is drawn.
11. Only the frame's piece is ever gray. A fill is gray if the largest and smallest of its red, green
    and blue differ by less than 40 of 255.
12. Every link can be seen on the sheet, or the sheet says that it's hidden.

## Other rules

### The list
- Lines end with LF or CR LF. Any other line break with text on both sides is refused, even in a
  comment.
- Outside a comment, a character that can't be printed is refused. A title keeps its invisible ones, in
  the report and on the sheet, but can't have the direction controls U+202A to U+202E or U+2066 to U+2069.
- Any numeral can begin a pin, such as Ⅳ or ①.
- If a line's pins have several mistakes, I'm told of a `#` first, then of a pin that begins with no
  letter or digit, and then of commas mixed with spaces. A bad pin is shown as it was typed.
- A link with no pins, a pin twice on one link, and `fixed` naming a ram are refused.
- No two links or rams can have one name. The mistake is on the later line, and if the earlier is a
  ram's, the message gives that line too.
- A color line names its link as the link's own line does, and has one colon and one color in lower
  case. A second one for a link is refused even with the same color. If two clash, the mistake is on
  the later one.

### The report
- A link's or a ram's name is put in quotes, as CSV would, if it has a comma or begins with a quote.
- A plate can be a surplus bar. By rule 4, a pin's only link can't, so a linkage can be overbraced with
  no link that can go, and the report says so.
- Loose links are counted. Each loose assembly has three motions, and any inside it.
- For "Unshared pins" and "Loose", a ram shares pins and connects links as a bar would.

### The sheet
- The same list and seed always give the same sheet.
- The fixed link is drawn as a hatched beam, with a pedestal under each of its pins. They're gray
  unless their piece is colored.
- An unshared pin is drawn as a small hole, and any other as a pivot.
- A link with one pin is drawn with a free end, and a bar that another link would hide is drawn bent.
- A plate gets a corner if another link has all its pins and would hide it. If it still shows little of
  its fill or its outline once the pins are placed, it gets one more, out in the clear, where that would
  make it plainly seen. No pin moves for this.
- A plate's name is near its middle, or if that's covered, on the widest part of it that shows.
- A ram is drawn over the links, with a white barrel at its first pin and a dark rod. Its name is on the
  barrel. If a bar or an earlier ram has the same pins, it's drawn alongside, on a bracket from each
  pin. The key shows a ram only if there is one.
- For "Not joints", a pin is over a link or a ram as soon as their outlines touch.
- For "Hidden", a link is hidden if links, rams and pins leave only slivers of its fill, up to about two
  pixels wide. The row names links in the order listed.
- Coloring one piece changes another's shade only if it takes that shade. The other then gets one that
  the sheet wasn't using.
- Beyond about forty pieces, some shades look alike, so clusters are also listed by name.

### Saving
- A list that's given with `<>`, or with `<` after some of it was read, is treated as piped. So is a
  here-string or here-document that I name as `/dev/stdin` or `/dev/fd/3`.
- An earlier sheet is any file that begins with `<svg `.
- `-o /dev/stdout`, or any other name for standard output, acts as `-o -` does.
