# Notes

## Rules that must always hold
1. A printed plan catches the pony however it moves. Meeting a ranger along a trail catches it.
2. Each turn's shaded clearings are exactly those that the pony could still occupy, in a plan or a marking.
3. Rangers can follow a printed plan: each one stays, or walks a single trail of the map.
4. No smaller team can be sure of catching the pony than the one that solving prints, or one that gets a
   gold star. The number on a star's "no" line is the one that solving the same map prints.
5. Running out of memory is never reported as proof that more rangers are needed.
6. An answer is said to catch the pony exactly when no route leaves it free. So every plan that the
   program prints passes, written as an answer.
7. A printed escape is one that the pony can really run, at its speed, without being caught in any turn.
8. The star's line is all that `--star` adds to a marking. The verdict, the moves, the shading and any
   escape are the same.
9. Exit code 0 or 4, or 3 with `--star`, means that the whole output was written, unless its reader
   stopped early.
10. A list of clearings only checks a map. The map is solved only if its trails name exactly the listed
    clearings, and a correct list changes nothing that's printed.
11. Names are the same clearing if they differ only in case, in the kind or number of spaces between their
    words, in invisible characters, or in the kind of apostrophe, quotation mark or dash. So none of those
    ever changes the number of rangers or a verdict.
    - `I`, `i`, `İ` and `ı` count as one letter. Other accents tell names apart, so `í` differs from `i`,
      and `ż` from `z`. So do the invisible tags that spell out a flag.
    - Only the nine signs that README.md gives are merged. A non-breaking hyphen, a minus sign, `--`, `´`,
      `ʼ` or `„` makes a different name.
12. The kind of space after a keyword never changes the number of rangers or a verdict. A zero-width space
    isn't a space. Like any invisible character in or beside a keyword, it makes the keyword unknown.

## Other rules

### The game
- A fast pony can cross a clearing that a ranger is walking to or from, by other trails. This favors
  the pony, so a plan doesn't depend on how quickly the rangers walk.
- Rangers may share a clearing or a trail.

### Lines and names
- Any of Unicode's line breaks ends a line and its comment, including a lone CR.
- On a trail, lookout, clearings or ranger line, a comment is refused if a digit from 0 to 9 comes first
  after its first `#` and any spaces or invisible characters. So `## 2 miles` is a comment. A comment on
  a speed line, or on a line of its own, can begin with anything.
- A name can't be blank, or hold a colon. A tab between its words is a control character. A control
  character is reported before anything else that's wrong with the name, apart from a `#`.
- Spaces and invisible characters before a quotation mark don't stop it from beginning a name.
- A map or an answer that isn't UTF-8 is refused as a whole, with exit code 1.

### Maps
- A map's lines can come in any order. Repeating a trail, a sight line or a listed name changes nothing.
- A clearings line has one name or more, written and compared as on a trail line.
- A speed of 0 is allowed.
- A map is refused if it has no trail, a trail from a clearing to itself, no speed or two speeds, or
  a lookout line that names a clearing which is on no trail, since that's probably a misspelling.
- A mistake in writing a clearings line is reported first. Next is the first other line with a mistake,
  such as a name that isn't listed, even if it would be a 65th clearing. Then comes the first listed
  clearing that's on no trail.
- A message about a name that isn't listed, or is on no trail, gives the line and the name as it's typed there.

### Answers
- An answer can have any number of rangers and turns.
- An answer's mistakes are found line by line, and from left to right, whatever their kind. A `#` that's
  refused is reported in place of any mistake in the name just before it, which it may be part of.

### Memory
- When memory runs out, larger teams aren't tried. If it only runs out while a plan is being
  shortened, the longer plan is printed.
- A lone ranger who catches the pony gets the star with any `--memory`, and a larger team may get it with
  too little memory to solve the map.
- If a star is unknown and its marking is lost too, both are reported, and the exit code is 101.

### The command line
- An option that's given twice is refused before anything else, even with the same value. That includes
  `--star`, and `--help` or `-h`. `-hh` is one argument, and prints the help.
- The command line is checked first, then the map, and only then is an answer opened. A `--memory` that
  isn't a size is refused even if there's no search for it to limit.
