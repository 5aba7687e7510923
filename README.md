# Find the Wandering Pony

A pony moves unseen between a park's clearings. Given the trails, the lookouts' sight lines and the
pony's speed, this command prints the fewest rangers that are sure to catch it, their moves, and the
clearings to shade on a puzzle sheet after each turn.

    stet build
    tmp/main maps/campground.txt

```text
Fewest rangers: 2
Turns: 3

Start
  Ranger 1 starts at Gate
  Ranger 2 starts at Old Oak
  Shaded: Pond, Meadow, Ridge, Tower

Turn 1
  Ranger 1 walks from Gate to Meadow
  Ranger 2 walks from Old Oak to Pond
  Shaded: Ridge, Tower
...
```

## Writing a map
A map has up to 64 clearings, one for each bit of a word. Pass `-` to read it from standard input.

```text
speed 2                                  # The pony can run up to two trails in a turn.
trail Gate, Old Oak, Pond, Meadow, Gate  # A two-way trail joins each clearing to the next.
trail Pond, Ridge, Tower
lookout Tower: Meadow, Pond              # A ranger at Tower sees these. It doesn't work in reverse.
```

## The game
The rangers start where they like, and the pony starts anywhere out of their sight. In each turn they
all move at once: each ranger walks one trail or stays, and the pony runs up to its speed or stays.
The pony is caught if it:
- takes a trail that a ranger is walking, in either direction
- ends the turn in a ranger's clearing, or in sight of one
- runs through the clearing, or the sight, of a ranger who stays for the whole turn

## Time and memory
A state is the rangers' positions and a mask of where the pony could be. The search discards a state
whose mask contains that of an earlier one with the same positions. It runs on every core, and takes
these shortcuts, none of which changes the number of rangers:
- It shades the clearings that the pony is bound to take back before they matter (src/terrain.stet).
- It skips a ranger's walk if a state as good already has them at its far end (src/agenda.stet).
- It explores only one mirror image of each state (src/symmetry.stet).
- It rules a team out if it can't even catch a pony that keeps to part of the map (src/core.stet).

Once it has a plan, it spends up to a few tenths of a second looking for the shortest, by joining two
halves. It gives up sooner if that looks out of reach, so a large map may get a longer plan than it
needs.

Each extra ranger multiplies the work. On four cores, campgrounds of 30 to 64 clearings that need
three or four rangers mostly took under a quarter of a second, and the 5 by 5 and 5 by 6 grids about a
third of a second at speed 1. Those that need five took up to a few seconds, and 2 of 230 weren't
finished in 20 seconds. To time a season's sheets, run `python3 bench/season.py tmp/main`.

The search's tables may use three quarters of the free memory, or the size in `--memory 500M`.

| Exit code | Meaning |
|-|-|
| 0 | A plan was printed. |
| 1 | The map has a mistake. |
| 2 | The command line is wrong, or the map can't be read. |
| 3 | Memory ran out. The message names the team that was being tried, which may well be enough. |
| 102 | The system refused memory before the limit was reached, and nothing is concluded. |

## What's proved
These hold for every map, under the game's rules as src/rules.stet states them.
- **A plan catches the pony whatever route it takes,** and rangers only stay or walk one trail. Each
  plan is checked before it's printed, and it's that check which is proved. The program would stop
  with a panic if the search proposed a bad one.
- **The shading is exact.** Every route that's still uncaught ends in a shaded clearing, and every
  shaded clearing has such a route (src/pony.stet).
- **Running out of memory rules no team out.** A search that goes over its memory limit gives no
  answer, and a team is only called too small if the search for it ended without a plan.

## What's only tested
- That the search overlooks no plan, and so that the number of rangers really is the fewest. That
  includes each of the shortcuts above. It's compared on small random maps with a plain version that
  discards only exact repeats, and on somewhat larger ones with a search that takes no shortcuts, as
  is the length of the shortest plan.
- Reading the map, and the printed text, which the plain version replays turn by turn.
- That the tables count their memory correctly.
