# Find the Wandering Pony

This command helps park staff to make puzzle sheets for campers. In each puzzle, a pony moves unseen
between a park's clearings, and rangers have to find it. You give it the trails, the lookouts' sight lines
and the pony's speed. It prints the fewest rangers that are sure to catch the pony, their moves, and the
clearings to shade on the sheet after each turn. It also marks campers' answers.

Each plan is checked before it's printed, and that check is proved to pass only a plan that catches the
pony and has exact shading. It's also proved that no smaller team could do it. Reading your files is only
tested. [What's proved](#whats-proved) has the whole list.

## The game
The rangers start where they like, and the pony starts anywhere out of their sight. In each turn they
all move at once. Each ranger walks one trail or stays. The pony stays, or runs any number of trails up
to its speed, and ends the turn in a clearing. The pony is caught if it does any of these things:
- It takes a trail that a ranger is walking, in either direction.
- It ends the turn in a ranger's clearing, or in sight of a ranger.
- It runs through the clearing, or the sight, of a ranger who stays for the whole turn.

The rangers never know where the pony is, so their plan has to work whatever it does. A clearing is
*shaded* if the pony could still be there. Once nothing is shaded, the pony has been caught.

## Solving a map
Run `stet build` in this folder, which writes the program to tmp/main. Then give it a map.

```console
$ cat maps/campground.txt
# A loop around the campground, with a side trail up to the tower.
speed 2
clearings Gate, Old Oak, Pond, Meadow, Ridge, Tower
trail Gate, Old Oak, Pond, Meadow, Gate
trail Pond, Ridge, Tower
lookout Tower: Meadow, Pond
$ tmp/main maps/campground.txt
Fewest rangers: 2
Turns: 3

Start
  Ranger 1 starts at Gate
  Ranger 2 starts at Old Oak
  Shaded: Pond, Meadow, Ridge, Tower

Turn 1
  Ranger 1 walks from Gate to Meadow
  Ranger 2 walks from Old Oak to Pond
  Shaded: Ridge, Tower

Turn 2
  Ranger 1 walks from Meadow to Pond
  Ranger 2 walks from Pond to Ridge
  Shaded: Tower

Turn 3
  Ranger 1 stays at Pond
  Ranger 2 walks from Ridge to Tower
  Nothing is shaded. The pony is caught.
```

To read the map from standard input, pass `-` as its name. `tmp/main --help` lists the options.

## Writing a map
A map is a text file with up to 64 clearings. Each line begins with one of four keywords.

| Line | Meaning |
|-|-|
| `speed 2` | The pony can run up to two trails in a turn. |
| `trail Pond, Ridge, Tower` | A two-way trail joins each of these clearings to the next. |
| `lookout Tower: Meadow, Pond` | A ranger at Tower sees Meadow and Pond. It doesn't work in reverse. |
| `clearings Gate, Pond, Ridge` | These are the only names that the other lines may use. |

A `#` begins a comment. At the end of a line, it needs a space on each side. Don't put a `#` or a comma in
a name. [The fine print](#the-fine-print-on-names-and-comments) says what happens if you do.

**List your clearings.** The `clearings` line is optional, but without it a misspelling on a trail goes
unnoticed: `Old Oka` becomes one more clearing, and the sheet may be wrong. With a list, a name that
isn't listed is refused, and so is a listed clearing that's on no trail. The list can come anywhere, on
one line or several. It only checks, so the sheet's spelling and order come from the trails.

## Marking an answer
Most maps have many right answers, so `--check` plays a camper's answer out by the game's rules. Each
line of an answer is one ranger. It says where they start, and then where they are after each turn.
Repeat a name to stay. A ranger whose line is shorter than the longest stays at their last clearing, and
keeps watch.

```console
$ cat answers/wrong.txt
ranger Gate, Gate, Gate, Old Oak
ranger Meadow, Pond, Ridge, Tower
$ tmp/main maps/campground.txt --check answers/wrong.txt
Answer: lets the pony escape
Rangers: 2
Turns: 3

Start
  Ranger 1 starts at Gate
  Ranger 2 starts at Meadow
  Shaded: Old Oak, Pond, Ridge, Tower

Turn 1
  Ranger 1 stays at Gate
  Ranger 2 walks from Meadow to Pond
  Shaded: Old Oak, Ridge, Tower

Turn 2
  Ranger 1 stays at Gate
  Ranger 2 walks from Pond to Ridge
  Shaded: Old Oak, Pond, Meadow, Tower

Turn 3
  Ranger 1 walks from Gate to Old Oak
  Ranger 2 walks from Ridge to Tower
  Shaded: Gate, Ridge

Escape
  The pony starts at Old Oak
  Turn 1: it stays at Old Oak
  Turn 2: it stays at Old Oak
  Turn 3: it runs from Old Oak to Pond to Ridge
```

If nothing is shaded at some point, the first line is `Answer: catches the pony`, and later turns are
neither printed nor counted. An answer needn't use the fewest rangers or turns to be right.

Otherwise the escape is the route that runs the fewest trails in all. A tie goes to the start that comes
first in the order of the Shaded lines. Then, turn by turn, it goes to the shorter run, and then to the
run whose clearings come first in that order.

An answer is refused if it has no ranger, a badly written line, a name that isn't on the map or a walk
along no trail, even after the pony is caught. A mistake in the map is reported before any in the answer.
Either file may be `-`, but not both.

## Gold stars
A right answer earns a gold star if no smaller team is sure to catch the pony. To find out, add `--star`.

```console
$ cat answers/right.txt
ranger Gate, Meadow
ranger Old Oak, Pond, Ridge, Tower
$ tmp/main maps/campground.txt --check answers/right.txt --star
Answer: catches the pony
Rangers: 2
Turns: 3
Gold star: yes, no smaller team can do it

Start
  Ranger 1 starts at Gate
  Ranger 2 starts at Old Oak
  Shaded: Pond, Meadow, Ridge, Tower

Turn 1
  Ranger 1 walks from Gate to Meadow
  Ranger 2 walks from Old Oak to Pond
  Shaded: Ridge, Tower

Turn 2
  Ranger 1 stays at Meadow
  Ranger 2 walks from Pond to Ridge
  Shaded: Tower

Turn 3
  Ranger 1 stays at Meadow
  Ranger 2 walks from Ridge to Tower
  Nothing is shaded. The pony is caught.
```

That adds one of these lines straight after `Turns:`, and the rest of the marking is the same.

| Line | Meaning |
|-|-|
| `Gold star: yes, no smaller team can do it` | The answer has the fewest rangers. |
| `Gold star: no, 2 rangers are enough` | Solving the map gives this number. The answer is still right, and exits with 0. |
| `Gold star: unknown, memory ran out` | The answer is right, but the search didn't finish. It exits with 3, so try a larger `--memory`. |

Every ranger line counts, even if that ranger never moves, and the number of turns doesn't matter. The
smaller team may start anywhere. Its moves aren't printed, since campers may want another try. An answer
that lets the pony escape, or that's refused, gets no line and no search.

## Time and memory
**Most maps are solved quickly, but each extra ranger multiplies the work.** On four processors,
campgrounds of 30 to 64 clearings that need three or four rangers mostly took under a quarter of a second.
The 5 by 5 and 5 by 6 grids took about a third of a second at speed 1. Campgrounds that need five mostly
took up to a few seconds, and 2 of 230 weren't finished in 20 seconds. To time a season's sheets, run
`python3 bench/season.py tmp/main`.

**An ordinary campground in one piece can take minutes.** There's no time limit, and no sign of progress.
Number 32507 of bench/season.py, which needs five rangers, took over three minutes.

**Other shapes can be slow too.** A map of 33 clearings with many dead ends took half a minute for four
rangers. With a trail between every two of 12 clearings, the search wasn't finished in 100 seconds. A map
may be in separate pieces, but they're searched together. So three separate rings of 21 took 50 seconds
and 4 GB, though each is solved at once by itself.

**The plan has the fewest rangers, but it may not have the fewest turns.** Once the program has a plan,
it looks for the shortest, and gives up if that looks out of reach. That usually takes a few tenths of a
second at most, but it can take over a second. Even a small map may not get the shortest plan.

**The search's tables may use three quarters of the free memory,** unless you give a size, as in
`--memory 500M`. If that isn't enough, the program says so and exits with 3.

**Marking is quick without `--star`.** It doesn't look for the fewest rangers, so it works on maps that are
too hard to solve, and the size in `--memory` makes no difference. Ten rangers and 1,000 turns on 64
clearings took under a tenth of a second.

**`--star` prints nothing until its search ends,** and exit code 102 loses the marking too. So on a hard
map, mark the answer without `--star` first. The search is the one that solves a map, and keeps to
`--memory` in the same way. It only tries teams that are smaller than the answer's and doesn't shorten a
plan, so it does no more work than solving.

## Exit codes
| Exit code | Meaning |
|-|-|
| 0 | A plan was printed, or the answer catches the pony. |
| 1 | The map or the answer has a mistake. |
| 2 | The command line is wrong, as when an option is given twice, or the map or the answer can't be read. |
| 3 | Memory ran out. The message names the team that was being tried, which may well be enough. With `--star`, the right answer is still marked. |
| 4 | The answer lets the pony escape. |
| 101 | The output couldn't be written in full, as on a full disk, whatever the verdict. Or the program panicked. |
| 102 | The system refused memory before the limit was reached, and nothing is concluded. |
| 141 | The output's reader, such as `head`, stopped early. There's no message. |

## What's proved
These hold for every map and answer once they've been read, under the game's rules as src/rules.stet
states them. All but the last assume that the output can be written.
- **A plan catches the pony whatever route it takes,** and rangers only stay or walk one trail. This
  is checked on every plan before it's printed, and it's that check which is proved.
- **The shading is exact.** Every route that's still uncaught ends in a shaded clearing, and every
  shaded clearing has such a route (src/pony.stet).
- **No smaller team can be sure of catching the pony.** Wherever fewer rangers start and however long
  they search, some route leaves it free (`solve` in src/solver.stet, and src/pony.stet). This is
  proved of the search as it runs, with its tables, its threads and each of the shortcuts below. So
  a search that gave up early can't pass for one that found no plan.
- **Running out of memory rules no team out.** If the search for a team runs out, the program exits
  with 3, and every team smaller than that one really is too few. Solving then prints nothing to standard
  output, and `--star` prints the marking with its star unknown. Keeping to `--memory` is only tested.
- **What's printed is the plan that was checked:** its number of rangers, their moves, and each
  turn's own shading, by name (src/report.stet).
- **An answer is said to catch the pony exactly when no route leaves it free.** Its rangers move as
  their lines say, until the first turn with nothing shaded or the end of the longest line, and its
  shading is exact, like a plan's (src/marking.stet).
- **The pony can really run a printed escape,** at its speed and uncaught in every turn. This is checked
  on every escape before it's printed, and it's that check which is proved (src/escape.stet).
- **A gold star only goes to the smallest team.** A "no" line gives the fewest rangers that can catch
  the pony, which is fewer than the answer has and the same as solving prints. The star is only unknown
  if memory ran out (src/star.stet).
- **A star is only looked for with `--star`, and for an answer that catches the pony.** Every such
  answer gets its line, provided that there's a memory limit: either `--memory` gives one, or the
  machine can tell how much is free. What happens without one is neither proved nor tested.
- **What's printed for an answer is its verdict, its turns, and any escape or star's line,** and the
  exit code agrees. Only solving, marking and `--help` print to standard output or exit with 0.
- **Exit code 0, 3 or 4 means that all that was printed has been written,** as far as the system
  reports. Otherwise the code is 101, or 141 if the reader stopped. The message is only tested.

To follow the proof about smaller teams, start at src/rank.stet. Its lemmas are in src/proofs/.

## What's checked as it runs
The program stops with a panic, and gives no answer, if one of these fails. The checks are proved to
be enough, but it's only tested that they always pass.
- The plan that the search proposes is played out by the rules, and so is the escape from an answer.
- An answer that's been read starts its rangers on the map, and keeps them to its trails.
- Each part of the map that's used to rule a team out is no harder than the whole, and each mirror
  image really is one (src/mapping.stet).
- The map's trails go both ways, and only join its clearings.

## What's only tested
The proofs are about runs that finish. These things are tested, and not proved:
- The search ends, and without a panic. On random maps, it's compared with plain searches that take no
  shortcuts, for teams of up to four. Those tests also lower the sizes at which it starts to use threads
  and parts of the map. On 118 campgrounds of 30 to 64 clearings, the built program has to agree with the
  numbers from before it was tuned, and its plans are played out again.
- The plan is the shortest, where that's quick to find, and is the same on any number of processors.
- A map is read correctly, which includes comparing its names and checking them against its list.
- An answer is read correctly, and its first mistake is the one that's reported. Printed plans for random
  maps are written out as answers, and have to pass.
- Marking ends promptly and without a panic, and the escape has the fewest trails and wins its ties. It's
  compared with a model that tries every run, on small random maps.
- Looking for a star ends, and without a panic. Stars are compared with a plain search on small random
  maps, and with solving on ten campgrounds. Its time was only compared with solving's by hand.
- The command line is read correctly, and the messages say what they should, including the size of the
  team that memory ran out for.
- The tables count their memory correctly, so that the search keeps to its limit and doesn't give up
  while there's room. Exit code 102 comes from Stet's runtime, and no test here reaches it.

## The fine print on names and comments
An answer's keyword, names and comments are read in the same way as a trail line's.

A name such as `Site #4` is refused, so write `Site 4`. `Site # 4` is refused too, since a comment on a
line of names can't begin with a digit. Begin it with a word, as in `# about 2 miles`. This doesn't catch
`Loop # A` or `Site ## 1`, which read as `Loop` or `Site` and a comment, so the rest of the line is lost.
A list of clearings doesn't guard against those, since it's cut short in the same way.

Commas always separate names, so a name can't hold one, even in quotation marks. A name that begins
with `"`, `“` or `”` and has no second one is refused, which catches `"Pond, North"`. `"The Rock"` and
`6" Pipe` are fine. Other commas still split a name unnoticed, even with a list: `Pond, North`,
`'Pond, North'` and `The "Pond, North"` are each two clearings.

Word processors and phones swap some signs unasked. So when names are compared, `'`, `‘` and `’` count
as one sign. So do `"`, `“` and `”`, and so do `-`, `–` and `—`. A name is printed as a trail first
spelled it.

Capitals make no difference to a name. Turkish pairs `I` with `ı` and `İ` with `i`, so those four count
as one letter. That makes `Kır` and `Kir` one clearing, so tell such names apart in some other way.

Any kind of space can follow a keyword, including a no-break space. A byte order mark at the start of a
line is ignored, so files can be joined. A name with a control character, such as a left-to-right mark,
is refused, and the message gives the first one's code, as in `U+200E`.

## For programmers
A state of the search is the rangers' positions and a mask of where the pony could be, with one bit of a
word for each clearing. The search discards a state whose mask contains that of an earlier one with the
same positions. It runs on every processor, and takes these shortcuts, none of which changes the number
of rangers:
- It shades the clearings that the pony is bound to take back before they matter (src/terrain.stet).
- It skips a ranger's walk if a state as good already has them at its far end (src/agenda.stet).
- It explores only one mirror image of each state (src/symmetry.stet).
- It rules a team out if it can't even catch a pony that keeps to part of the map (src/core.stet).

It looks for the shortest plan by joining two halves (src/states.stet).

Start reading at src/main.stet. A module's tests are beside it, the tests of the whole command are in
src/end_to_end/, and the scripts in test/ run the built program. Before a change lands, it has to pass
`stet prove --thorough` and `stet test --thorough --scripts`. NOTES.md has the rules that it must keep.
