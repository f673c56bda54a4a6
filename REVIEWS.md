# Reviews

## 2027-01-08, at 7aba1cb (after colors)

Three bugs, all at the edges. No wrong count, cluster, surplus bar, ram's row or color was found.

### What was tried
- 6,000 random lists of up to 12 links, with rams and colors, against a separate model that solves the
  velocity equations. It judged both counts, the clusters, the surplus bars and other choices, each
  ram's row, "Still free" and which colors are refused. For one list in six, it judged the fills too.
  All agreed.
- Some fifty odd lines: markup, comments, accents, invisible characters, very long names, and names
  that look like keywords. Every sheet was well formed.
- `-o` through symbolic and hard links, pipes, `<`, `<<<` and /dev/fd, closed and full outputs, extreme
  seeds, and the program piped into itself.
- Hubs, wheels, chains, harrows, planters and shuffled trusses of up to about 1,500 links. The slowest
  report took 12 s, and the slowest sheet 16 s. Three smaller sheets were looked at in a browser.

### Bugs, worst first
1. **`-o` overwrites a list that's given as a here-string.** In bash 5.2:

       { echo "link frame: $(seq -s ' ' -f pivot%g 1500)"
         for i in $(seq 1500); do echo "link spring tine $i: pivot$i tip$i"; done
         echo "fixed frame"; } > list.txt
       tmp/main - -o list.txt <<< "$(cat list.txt)"

   It should exit 2 and leave list.txt alone, by rule 7 in NOTES.md. It does so for a short list given
   in the same way, and for `cat list.txt |`. Instead it exits 0 with no warning, and list.txt is now
   the SVG. That list is 72 KB, but with `BASH_COMPAT=50`, which makes bash behave as 5.0 did, a copy
   of examples/loader.txt is lost too.

2. **A title with some invisible characters is refused.** The input is:

       printf 'title \xf0\x9f\x91\xa8\xe2\x80\x8d\xf0\x9f\x8c\xbe Harrow\nlink frame: A B\nfixed frame\n' | tmp/main -

   That's the farmer emoji, which has a joiner (U+200D) in it. It should be accepted, since NOTES.md
   allows an invisible character in a title, and the gear emoji with its U+FE0F is accepted. Instead it
   exits 1 with "line 1: there's a character here that can't be printed". So does a Persian title with
   the non-joiner that its spelling needs (U+200C), and a title with a soft hyphen (U+00AD).

3. **A moving piece is gray once there are 18 pieces.** The input is:

       { echo "link frame: $(seq -s ' ' -f P%g 17)"
         for i in $(seq 17); do echo "link tine $i: P$i"; done
         echo "fixed frame"; } | tmp/main - -o - | grep -o "link-18' fill='[^']*'"

   No tine should be gray, since NOTES.md keeps gray for the frame's piece: "no other piece is ever
   gray". Instead tine 17 is #989687, a warm gray that's darker than the frame's. A six-row planter has
   such an arm, and it's the only gray on the sheet if the toolbar is colored. Larger sheets have more,
   such as #bdb3bb for the 139th piece and #888d8b for the 145th.

### For the owner to decide
These follow README.md or NOTES.md, but could hurt a user.
- **Stray words are read as pins, and can flip the verdict with no warning.** Take the four-bar
  `frame: A B`, `crank: A C`, `rod: C D`, `rocker: D B`, which has 1 motion.
  - With `// steel` after the crank and the rocker, it "can't move", and the rod is called surplus.
  - With C renamed, as in `link crank: A, front pin` and `link rod: front pin, D`, it "can't move" either.

  The stray words are shared, so "Unshared pins" doesn't show them. Should `//` be refused as a pin,
  and a line that separates some pins by commas and others by spaces alone?
- **A forgotten colon isn't caught in one more case than README.md gives.** The comment needn't touch a
  pin. Adding `link brace A D #note: the top` to that four-bar gives 4 motions and not 0. It does show
  under "Unshared pins" and "Loose".
- **`-o` replaces another list without asking.** `tmp/main a.txt -o b.txt` exits 0, and the list in
  b.txt is gone. With drafts side by side in one folder, that's one slip of tab completion.
- **Two pieces can't have one color.** A left and a right wing that are both pink exit 1. This is the
  open question in NOTES.md.

## 2027-01-08, at 5fd164d (a second look, mostly at the picture)

One new bug, in the drawing. The code hasn't changed since the review above, so its three bugs stand.

### What was tried
- About 1,400 sheets were measured in a browser, for links that can't be seen, names on the wrong link or
  pin, tiny lettering and anything off the page. 900 were random lists of up to 8 links. The rest were
  hitches, backhoes, rakes, planters and stacked plates, most with ten or twelve seeds. The hitch, the
  backhoe, the examples and the machines of up to 12 rows had none of those faults.
- 239 lists with no color lines, against a build from before colors. Every report and sheet was the same.
- `-o` with `..`, trailing slashes, a dangling link, a missing folder and an output that's appended to,
  and a save that's cut short by a size limit. The list and the earlier sheet were always kept.
- Rams on the frame alone, on loose links and beside twin bars, a list cut short, and an empty one.
- Large shapes: a frame with 3,000 holes, 300 bars on two pins, 1,000 rams on two pins, and 1,500 links in
  grids, scissors, many branches or none joined. Their sheets took up to 65 s, about what README.md says.
  Heavily overbraced plates are slower, even with no sheet: 63 s for a grid of 1,444 with four pins each,
  and 163 s for 1,500 with five random pins. No real machine is like those, so they aren't counted as a bug.

### Bug
1. **A plate vanishes from the sheet when two or more others cover it between them.** The input is:

       link frame: A M
       link wing: A N B C
       link front gusset: A N B
       link rear gusset: A B C
       ram fold: M N
       fixed frame

   The wing should be seen, since the spec has the plates drawn, and NOTES.md gives a plate that would be
   hidden an extra corner. Instead the gussets hide all of it, with each of seeds 1 to 10, and "wing" is
   lettered on the rear gusset. Both gussets are surplus, so every plate in sight is dashed, and the whole
   wing looks as if it could be left out. The sheet gives no warning.

   It can hide the surplus link too:

       link frame: A M
       link front plate: A N B
       link rear plate: A C D
       link middle plate: A B C
       link web: A N B C D
       ram fold: M N
       fixed frame

   The sheet says "Surplus bars: web", so the web should be seen dashed. Instead nothing in the drawing
   looks dashed, and "web" is lettered on the middle plate. The web is hidden with each of seeds 1 to 10.
   Both reports are right. Of the 900 random lists, 25 had a link that was wholly hidden.

### For the owner to decide
- **Three pins can look in line on a sheet that isn't crowded.** README.md warns of that only for crowded
  ones. With `frame: A B C D` and four links from `tine 1: A` to `tine 4: D`, the four pivots are within
  one pixel of a level line 914 pixels long. That meets rule 5 exactly, but not to the eye.
- **A name can be lettered on a link of another piece.** README.md allows crossings, but doesn't mention
  this. On the 16-row planter below, "row unit 10" and "row unit 15" are both on row unit 15's plate, so the
  two seem to share a shade. Planters of up to 12 rows were clear of this.

      { echo "link tractor: A B"; echo "link lower: A C"; echo "link upper: B D"
        echo "link toolbar: C D $(for i in $(seq 16); do printf 'U%s L%s ' $i $i; done)"
        for i in $(seq 16); do echo "link upper arm $i: U$i V$i"; echo "link lower arm $i: L$i W$i"
          echo "link row unit $i: V$i W$i disc$i"; done
        echo "fixed tractor"; } | tmp/main - -o planter.svg

- **"and" is one more stray word that's read as a pin.** The four-bar in the review above, written as
  `link crank: A and C` and so on, "can't move". The only hint is "pin and counts as 3".
