# Reviews

## 2027-01-08, at 7aba1cb (after colors)

Three bugs, all at the edges. No wrong count, cluster, surplus bar, ram's row or color was found.

### What was tried
- 6,000 random lists of up to 12 links, with rams and colors, against a separate model that solves the
  velocity equations. It judged both counts, the clusters, the surplus bars and other choices, each
  ram's row, "Still free" and which colors are refused. For one list in six, it judged the fills too.
  All agreed.
- Some fifty odd lines: markup, comments, accents, invisible characters, very long names, and names
  that look like keywords. Every sheet was well formed.
- `-o` through symbolic and hard links, pipes, `<`, `<<<` and /dev/fd, closed and full outputs, extreme
  seeds, and the program piped into itself.
- Hubs, wheels, chains, harrows, planters and shuffled trusses of up to about 1,500 links. The slowest
  report took 12 s, and the slowest sheet 16 s. Three smaller sheets were looked at in a browser.

### Bugs, worst first
1. **`-o` overwrites a list that's given as a here-string.** In bash 5.2:

       { echo "link frame: $(seq -s ' ' -f pivot%g 1500)"
         for i in $(seq 1500); do echo "link spring tine $i: pivot$i tip$i"; done
         echo "fixed frame"; } > list.txt
       tmp/main - -o list.txt <<< "$(cat list.txt)"

   It should exit 2 and leave list.txt alone, by rule 7 in NOTES.md. It does so for a short list given
   in the same way, and for `cat list.txt |`. Instead it exits 0 with no warning, and list.txt is now
   the SVG. That list is 72 KB, but with `BASH_COMPAT=50`, which makes bash behave as 5.0 did, a copy
   of examples/loader.txt is lost too.

2. **A title with some invisible characters is refused.** The input is:

       printf 'title \xf0\x9f\x91\xa8\xe2\x80\x8d\xf0\x9f\x8c\xbe Harrow\nlink frame: A B\nfixed frame\n' | tmp/main -

   That's the farmer emoji, which has a joiner (U+200D) in it. It should be accepted, since NOTES.md
   allows an invisible character in a title, and the gear emoji with its U+FE0F is accepted. Instead it
   exits 1 with "line 1: there's a character here that can't be printed". So does a Persian title with
   the non-joiner that its spelling needs (U+200C), and a title with a soft hyphen (U+00AD).

3. **A moving piece is gray once there are 18 pieces.** The input is:

       { echo "link frame: $(seq -s ' ' -f P%g 17)"
         for i in $(seq 17); do echo "link tine $i: P$i"; done
         echo "fixed frame"; } | tmp/main - -o - | grep -o "link-18' fill='[^']*'"

   No tine should be gray, since NOTES.md keeps gray for the frame's piece: "no other piece is ever
   gray". Instead tine 17 is #989687, a warm gray that's darker than the frame's. A six-row planter has
   such an arm, and it's the only gray on the sheet if the toolbar is colored. Larger sheets have more,
   such as #bdb3bb for the 139th piece and #888d8b for the 145th.

### For the owner to decide
These follow README.md or NOTES.md, but could hurt a user.
- **Stray words are read as pins, and can flip the verdict with no warning.** Take the four-bar
  `frame: A B`, `crank: A C`, `rod: C D`, `rocker: D B`, which has 1 motion.
  - With `// steel` after the crank and the rocker, it "can't move", and the rod is called surplus.
  - With C renamed, as in `link crank: A, front pin` and `link rod: front pin, D`, it "can't move" either.

  The stray words are shared, so "Unshared pins" doesn't show them. Should `//` be refused as a pin,
  and a line that separates some pins by commas and others by spaces alone?
- **A forgotten colon isn't caught in one more case than README.md gives.** The comment needn't touch a
  pin. Adding `link brace A D #note: the top` to that four-bar gives 4 motions and not 0. It does show
  under "Unshared pins" and "Loose".
- **`-o` replaces another list without asking.** `tmp/main a.txt -o b.txt` exits 0, and the list in
  b.txt is gone. With drafts side by side in one folder, that's one slip of tab completion.
- **Two pieces can't have one color.** A left and a right wing that are both pink exit 1. This is the
  open question in NOTES.md.
