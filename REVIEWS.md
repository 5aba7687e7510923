# Reviews

## 2027-01-09, at 9d35052
One bug was found, in how a failed write is reported. No plan, shading, verdict, escape or star was
wrong for the map as it was read.

### Bug: a wrong answer's marking can be lost or cut short with no warning

    echo 'ranger Gate' > answer.txt
    tmp/main maps/campground.txt --check answer.txt > /dev/full

- **Right answer:** exit code 101 and a message. README.md gives 101 for "The output couldn't be
  written, as on a full disk", and solving the same map into /dev/full does exit with 101 and print
  `The program couldn't write its standard output.`
- **What it did:** it exited with 4 and printed nothing to standard error, just as when the marking is
  saved. With a limit on the file's size, a 5,000-stop answer left a marking that was cut off at 1,024
  bytes, without its escape, and again exited with 4 in silence.
- **The same happens when a star is unknown.** Take the five lines `ranger Gate`, `ranger Pond`,
  `ranger Tower`, `ranger Old Oak` and `ranger Ridge`, and add `--star --memory 1`. It exits with 3,
  which README.md says means that "the right answer is still marked", and only reports the memory.

### For the owner to decide
These are known limits, or could be what's wanted, but each can hurt a user.
- **A list of clearings doesn't guard against `Loop # A`,** since the list is cut short in the same way.
  With `speed 1`, `clearings Gate, Loop # A, Loop # B` and `trail Gate, Loop # A, Loop # B, Gate`, it
  prints 1 ranger for a loop that needs 2. The answer `ranger Gate, Loop # A` then gets a gold star.
  `Site ## 1` also cuts a line short.
- **Without a list, one clearing can still become two,** so a loop that needs 2 rangers gets a plan for 1.
  Besides a misspelling, that happens with a non-breaking hyphen, with `...` and `…`, and with Turkish
  capitals, as in `trail Işık, Pond, Gate, IŞIK`. NOTES.md says that case never matters. A list catches it.
- **`--star` holds the marking back until its search ends.** Eight rangers who sweep an 8 by 8 grid at
  speed 1 are marked at once without it. With it, and the default memory, nothing had been printed when
  it was stopped after a minute.
- **Some maps in one piece are slow, with no sign of progress.** A random one with 42 clearings, 45 trails
  and 15 dead ends took 42 seconds for five rangers. Campground 9130 of bench/season.py took 20 for four.
- **`--check a.txt --check b.txt` marks only b.txt,** with no warning, and a marking doesn't name its file.
- **NOTES.md's open question stands.** A right answer exits with 3 if its star's search runs out of memory.

### What was tried
- 10,000 random maps of up to 10 clearings, against a model written for this review: the fewest rangers
  (teams of up to four), the shortest plan (up to three), the shading, the stars, and 20,000 escapes
  with their ties. They included mirror images, separate pieces, many lookouts, and speeds from 0 to
  2^63 - 1.
- 2,400 maps of up to 64 clearings, whose stars were compared with solving. Most had their plans played
  out again too. Another 77, many of them dense or in pieces, were stopped after four seconds. Also 250
  new campgrounds, and trees, wheels and loops with campsites. None panicked.
- Memory from 0 to 500M, where a star and solving peaked alike and close to the limit or under it. The
  same plans on one, two and four cores. Answers with 100,000 rangers, or with 20,000 turns.
- Names with accents, odd spaces, signs and keywords in them, and odd comments and line breaks. Files
  that were doubled, swapped, empty, linked or piped, a plan piped back in, and wrong command lines.
- Not tried: exit code 102, and a machine that can't report its free memory.
