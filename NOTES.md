# Notes

## Rules that must always hold
1. A printed plan catches the pony however it moves. Meeting a ranger along a trail catches it.
2. Each turn's shaded clearings are exactly those that the pony could still occupy.
3. Rangers can follow a printed plan: each one stays, or walks a single trail of the map.
4. No smaller team than the printed one can be sure of catching the pony.
5. Running out of memory is never reported as proof that more rangers are needed.
6. A map with a list is solved only if its trails name exactly the listed clearings.
7. Adding a correct list to a map changes nothing that's printed.
8. Which kind of apostrophe, quotation mark or dash is typed in a name never changes the number of
   rangers. README.md gives the kinds.
9. An answer is said to catch the pony exactly when no route leaves it free, and its shading is exact.
   So every plan that the program prints passes, written as an answer.
10. A printed escape is one that the pony can really run, at its speed, without being caught in any turn.
11. The star's line is all that `--star` adds to a marking. The verdict, the moves, the shading and any
    escape are the same.
12. A gold star is only given if no smaller team can be sure of catching the pony. The number on a "no"
    line is the one that solving the same map prints as "Fewest rangers".
13. Exit code 0 or 4, or 3 with `--star`, means that the whole output was written, unless its reader
    stopped early.
14. The case of a name's letters never changes the number of rangers or a verdict. `I`, `i`, `İ` and `ı`
    count as one letter.
15. The kind of space after a keyword never changes the number of rangers or a verdict.

## Other rules
- Everyone moves at once. Each ranger walks one trail or stays, and the pony runs as many trails as
  its speed, or fewer, or none. It ends every turn in a clearing.
- Seeing the pony counts as catching it.
- A lookout sees a pony that only runs through if its ranger stays for the whole turn, and only then.
- A fast pony can cross a clearing that a ranger is walking to or from, by other trails. This favors
  the pony, so a plan doesn't depend on how quickly the rangers walk.
- The rangers start wherever suits them.
- Real maps seldom need six rangers or come in separate pieces. So the pieces are searched together,
  with no time limit and no sign of progress, and README.md warns of such maps.
- Names are the same clearing if they differ only in case, in the kind or number of spaces between
  their words, in invisible characters, or in the signs of rule 8. Only those nine signs are merged, so
  a non-breaking hyphen, a minus sign, `--`, `´`, `ʼ` or `„` makes a different name.
- Accents tell names apart, except for a dot above an i. So `í` differs from `i`, and `ż` from `z`.
- A name can't be blank, or hold a comma, a colon, a `#` or a control character. A tab between its
  words is one, and so is a mark that sets the direction of text, though it's invisible. A control
  character is reported before anything else that's wrong with the name, apart from a `#`.
- A zero-width space isn't a space, so it can't follow a keyword.
- Spaces and invisible characters before a quotation mark don't stop it from beginning a name.
- On a trail, lookout, clearings or ranger line, a comment is refused if a digit from 0 to 9 comes first
  after its first `#` and any spaces or invisible characters. So `## 2 miles` is a comment. A comment on
  a speed line, or on a line of its own, can begin with anything.
- Any of Unicode's line breaks ends a line and its comment, including a lone CR.
- A map's lines can come in any order. Repeating a trail, a sight line or a listed name changes nothing.
- A clearings line has one name or more, written and compared as on a trail line. Only a map with a
  list is checked for misspellings on its trails.
- A mistake in writing a clearings line is reported first. Next is the first other line with a mistake,
  such as a name that isn't listed, even if it would be a 65th clearing. Then comes the first listed
  clearing that's on no trail. Those two messages give the line, and the name as it's typed there.
- A map is refused if it has no trail, a trail from a clearing to itself, no speed or two speeds, or
  a lookout line that names a clearing which is on no trail, since that's probably a misspelling. That
  message has the name as it's typed.
- Rangers may share a clearing or a trail. A speed of 0 is allowed, and so is a map in separate pieces.
- When memory runs out, larger teams aren't tried. If it only runs out while a plan is being
  shortened, the longer plan is printed.
- A map gets the same plan on any number of cores.
- Giving any option twice is refused before anything else, even with the same value. That includes
  `--star`, and `--help` or `-h`.
- With `--check`, the command line is checked first, then the map, and only then is the answer opened.
  A `--memory` that isn't a size is refused even if there's no search for it to limit.
- An answer's mistakes are found line by line, and from left to right, whatever their kind. A `#` that's
  refused is reported in place of any mistake in the name just before it, which it may be part of.
- An answer that isn't UTF-8 is refused as a whole, with exit code 1, as a map is.
- An answer can have any number of rangers and turns. It needn't use the fewest of either to pass.
- `--star` only searches for teams that are smaller than the answer's. So a lone ranger who catches the
  pony gets the star with any `--memory`, and a larger team may get it with too little memory to solve
  the map.
- An unknown star exits with 3, though the answer is right, so that a script can tell that it needs
  another run. If its marking is lost too, both are reported, and the exit code is 101.
