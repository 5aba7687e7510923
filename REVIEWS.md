# Reviews

## 2027-01-09, at 9d35052
One bug was found, in how a failed write is reported. No plan, shading, verdict, escape or star was
wrong for the map as it was read.

### Bug: a wrong answer's marking can be lost or cut short with no warning

    echo 'ranger Gate' > answer.txt
    tmp/main maps/campground.txt --check answer.txt > /dev/full

- **Right answer:** exit code 101 and a message. README.md gives 101 for "The output couldn't be
  written, as on a full disk", and solving the same map into /dev/full does exit with 101 and print
  `The program couldn't write its standard output.`
- **What it did:** it exited with 4 and printed nothing to standard error, just as when the marking is
  saved. With a limit on the file's size, a 5,000-stop answer left a marking that was cut off at 1,024
  bytes, without its escape, and again exited with 4 in silence.
- **The same happens when a star is unknown.** Take the five lines `ranger Gate`, `ranger Pond`,
  `ranger Tower`, `ranger Old Oak` and `ranger Ridge`, and add `--star --memory 1`. It exits with 3,
  which README.md says means that "the right answer is still marked", and only reports the memory.

### For the owner to decide
These are known limits, or could be what's wanted, but each can hurt a user.
- **A list of clearings doesn't guard against `Loop # A`,** since the list is cut short in the same way.
  With `speed 1`, `clearings Gate, Loop # A, Loop # B` and `trail Gate, Loop # A, Loop # B, Gate`, it
  prints 1 ranger for a loop that needs 2. The answer `ranger Gate, Loop # A` then gets a gold star.
  `Site ## 1` also cuts a line short.
- **Without a list, one clearing can still become two,** so a loop that needs 2 rangers gets a plan for 1.
  Besides a misspelling, that happens with a non-breaking hyphen, with `...` and `…`, and with Turkish
  capitals, as in `trail Işık, Pond, Gate, IŞIK`. NOTES.md says that case never matters. A list catches it.
- **`--star` holds the marking back until its search ends.** Eight rangers who sweep an 8 by 8 grid at
  speed 1 are marked at once without it. With it, and the default memory, nothing had been printed when
  it was stopped after a minute.
- **Some maps in one piece are slow, with no sign of progress.** A random one with 42 clearings, 45 trails
  and 15 dead ends took 42 seconds for five rangers. Campground 9130 of bench/season.py took 20 for four.
- **`--check a.txt --check b.txt` marks only b.txt,** with no warning, and a marking doesn't name its file.
- **NOTES.md's open question stands.** A right answer exits with 3 if its star's search runs out of memory.

### What was tried
- 10,000 random maps of up to 10 clearings, against a model written for this review: the fewest rangers
  (teams of up to four), the shortest plan (up to three), the shading, the stars, and 20,000 escapes
  with their ties. They included mirror images, separate pieces, many lookouts, and speeds from 0 to
  2^63 - 1.
- 2,400 maps of up to 64 clearings, whose stars were compared with solving. Most had their plans played
  out again too. Another 77, many of them dense or in pieces, were stopped after four seconds. Also 250
  new campgrounds, and trees, wheels and loops with campsites. None panicked.
- Memory from 0 to 500M, where a star and solving peaked alike and close to the limit or under it. The
  same plans on one, two and four cores. Answers with 100,000 rangers, or with 20,000 turns.
- Names with accents, odd spaces, signs and keywords in them, and odd comments and line breaks. Files
  that were doubled, swapped, empty, linked or piped, a plan piped back in, and wrong command lines.
- Not tried: exit code 102, and a machine that can't report its free memory.

## 2027-01-09, second review, at b800d45
No new bug was found. The code hasn't changed since the review above, and its bug is still there. A
closed standard output (`>&-`) loses a wrong answer's marking in the same way.

### For the owner to decide
- **An ordinary campground in one piece can take minutes, with no sign of progress.** Campground 32507
  has 54 clearings, 75 trails and speed 1, and took 260 seconds on four cores, for five rangers:

      (cd bench && python3 -Bc 'import season; print(season.campground(32507))') | tmp/main -

  Nearly all of that goes on ruling out four, so `--star` took 249 seconds for a right answer with five.
  At speed 2, the same map takes one second. Campground 30937 took 76 seconds for five, and 20261 took
  263 for six. Of campgrounds 20000 to 21199, four took over 20 seconds. README.md says that
  2 of 230 weren't finished in 20 seconds, but not how long they can take. It isn't counted as a bug,
  since nothing shows that four can be ruled out in seconds.
- **A comma in a name makes two clearings, even with quotation marks and a list.** This path of three
  needs 1 ranger. It's read as a loop through a clearing called `North"`, and gets 2:

      speed 1
      clearings "Pond, North", Gate, "Ridge, North"
      trail "Pond, North", Gate, "Ridge, North"

  NOTES.md says that a name can't hold a comma, but README.md doesn't, and nothing is refused.
- **With `--star`, exit code 102 loses the marking too.** The default memory takes no account of
  `ulimit -v`. Under `ulimit -v 300000`, a right answer with five rangers for campground 20040 printed
  only the runtime's error. With `--memory 100M`, it was marked and its star was unknown.
- **A line that looks right can be refused, with a message that doesn't help.** A no-break space straight
  after `trail`, or a byte order mark where two files were joined, gives "expected a line that begins
  with clearings, trail, lookout or speed". A left-to-right mark in a name is refused as a control
  character, though NOTES.md says that invisible characters make no difference to a name.
- **README.md promises a little too much of the shortest plan,** on maps that no park is likely to have.
  With 56 clearings, 1,528 trails and speed 0, looking for it took over a second, and not "a few tenths".
  With 8 clearings and 26 trails, six rangers got one turn or two, by the order of the map's lines.

### What was tried
- About 10,000 maps of up to 64 clearings, in shapes other than a season's campgrounds: hubs
  with campsites, spiders, petals, grids with a still pony, fast ponies, dozens of lookouts, dense maps
  and small islands. Most of their plans were played out by a model written for this review, and every
  move and shading agreed. About 40, mostly islands, were stopped after five seconds. None panicked.
- For about 970 of those, the plan was run backwards with a spare ranger, and marked with `--star`. Each
  passed, and its "no" line had solving's number. On 400, shuffling the lines didn't change it.
- 4,200 new campgrounds, for time and panics, of which 40 were stopped early and not run again. Memory
  limits from 5M to 150M on four hard maps, which finished or exited with 3, within the limit or 14 MB.
- What the last review left out. Exit code 102 prints nothing to standard output. If the free memory
  can't be read (`ulimit -n 3`), solving exits with 2 and asks for `--memory`.
- Closed standard streams, a small stack, odd file names and sizes, UTF-16, and names that begin with
  `Trail` or `Ranger`.
- Not tried: a container's memory limit, several large searches that compete for the machine's memory,
  and the answer for a map that needs ten rangers or more, since none was solved in 15 seconds.
