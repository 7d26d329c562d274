# Reviews

## 2027-01-07, at 2ddebc2

**I found no bug.** Five things that NOTES.md allows could still hurt a user.

### For the owner to decide, worst first

1. **Should ordinary wishes be able to cost the buyers every sketch?** The first seven lines here get
   four sketches. With the three wishes there are none: exit 1, "the stairs didn't fit", on seeds 1
   to 5 and with `--runs 10000`. NOTES.md says that a wished door can't be left out for the flight,
   even for a `wish:`. A builder would more likely expect the same sketches, with a wish missed.

       shape: 1 by 3
       room: Hall, tiny, entrance
       room: Kitchen, small
       room: Living room, large
       room: Bathroom, small
       room: Loft, huge, upstairs
       stairs: Hall, Loft
       wish: Hall adjoins Kitchen
       wish: Hall adjoins Living room
       wish: Hall adjoins Bathroom

2. **Should a failed `--replace` keep the earlier sketches?** I saved examples/okafors.txt, and ran it
   again with `--replace --seed 2` where writes fail (`trap '' XFSZ; ulimit -f 2`). It exited with 3,
   and left the folder empty. Its message names the file that it couldn't write, and doesn't say that
   the four earlier sketches are gone.

3. **Should a near miss name a `must: … backs onto` that's behind "the stairs didn't fit"?** This
   home gets two sketches without its last line, or with that line as a `wish:`. As it stands, it gets
   none, and only the stairs are blamed. README.md's advice for that message doesn't mention solid
   walls.

       shape: 1 by 2
       room: Hall, 4, entrance
       room: Kitchen, 20
       room: Living room, 6
       room: Loft, 30, upstairs
       stairs: Hall, Loft
       must: Hall backs onto Kitchen

4. **Should an ordinary `backs onto` send people outdoors?** In the first three sketches of this
   home, the only way to the bathroom is across the deck. They come before the one with an indoor
   way, and the summary says only "meets 1 of 1 wish".

       room: Hall, 9, entrance
       room: Deck, 12, outdoor
       room: Bathroom, 6, private
       wish: Bathroom backs onto Hall

5. **May a door swing over the square at the stairs' foot?** In examples/two-floors.txt, on seeds 1
   to 10, none did. With its Hall and Landing made `small`, one did in 7 of the 40 sketches, such as
   sketch-3.svg of seed 1.

### What I tried

- **400 generated homes** of 2 to 11 rooms, on one floor or two, with many `backs onto` wishes. I read
  their 1315 pages back with a checker of my own, for gaps and overlaps, routes, essential wishes, each
  tick, doors in solid walls, each wall's number, numbers that hide each other, and an 80 cm walk from
  the flight to each door. All were right. 52 homes got no sketch, and still got none with ten times
  the runs, or without their ordinary wishes. I looked at five pages in Chromium.
- **60 homes with a known answer,** made from sketches of the examples by turning every shared wall
  into a `must:`. Each got a sketch with the default runs.
- **The ticket's complaint:** the Okafors with `wish: Bathroom backs onto Kitchen` and `-n 40`. 32
  sketches met it, and none of the 40 had that door.
- **Text:** each mistake that the ticket lists, rooms called "backs", "onto" and "water", markup, emoji,
  other scripts, odd spaces, byte-order marks, CRLF, UTF-16, a name of 3000 letters, a file that's cut
  short or repeated, a pipe, and a sketch as the wishes. I had no font to see whether Chinese, Thai or
  Hindi names touch a wall.
- **Saving:** linked files and folders, a folder named like a sketch, and six runs at once with
  `--replace`, 20 times over. No folder mixed two runs, and no link's target was changed.
- **Limits:** sizes and shapes of 1 and 9999, the largest `-n` and `--runs`, and 24 alike rooms. 30 rooms
  took 5 s, and 60 on two floors took 39 s. Nothing panicked.

## 2027-01-07, at 8f7136e

**I found no bug,** looking where the review above didn't. Its five questions are still open, and
here are four more.

### For the owner to decide, worst first

1. **Should "found no sketch" suggest more runs?** This home gets no sketch on 8 of the seeds 1 to 10,
   and the message blames "Dining room faces the dock". With `--runs 100` it gets one that meets every
   wish. README.md warns of this, but the message doesn't, so a builder may tell the buyers to give up
   an essential wish. It's rare: one of the 150 tight homes below.

       shape: 1 by 4
       dock: north
       water: west, east
       room: Hall, 6, entrance
       room: Guest room, 20, private
       room: Pantry, 3, private
       room: WC, 3
       room: Walk-in closet, 3
       room: Sun deck, 20, outdoor
       room: Dining room, 20
       must: Sun deck backs onto Guest room
       must: Guest room backs onto Hall
       must: Walk-in closet faces water
       must: Dining room faces dock
       must: Hall avoids WC
       must: Guest room faces dock
       must: Hall faces dock
       must: Dining room avoids Hall
       must: Sun deck faces dock
       must: Hall avoids Pantry

2. **Is 40 s acceptable for 30 rooms?** README.md says about 10 s, on one floor or two. With
   `shape: 3 by 1`, the stairs between a Hall and a Landing of 20 square meters each, 14 private cabins
   of 9 on each floor and no wishes, two runs took 39 s and 49 s on four cores. With cabins that aren't
   alike, it took 29 s.

3. **May a wish's number cover part of a room's name?** It did on 47 of the 2239 pages below, always
   in a room of 1 square meter. For a mild case, rename the Bathroom of examples/two-floors.txt to
   "Mechanical room" and give it a size of 1: in sketch-1.svg, the 4 clips the M. Another home had two
   `overlies` for that room, and its name read "echanic room".

4. **Should an invisible direction mark be refused?** A Hebrew name with U+200F before it, as pasted
   text may have, gets exit 2 and "there's a control character in this line". There's nothing to see
   on that line, and NOTES.md says that names are matched without regard to invisible characters.

### What I tried

- **"Homes without such a wish keep their files and their speed":** 120 generated homes, through this
  build and that of cc8b445. Every file, message and exit code was the same, in 44.7 s against 44.3 s.
- **400 more homes,** with rooms as small as 1 square meter, and their 2239 pages read back. No sketch
  repeated another under any trade of alike names, and no room was far from its share of the floor.
  On one floor, no smaller choice of opened `backs onto` walls would have reached every room.
- **What the search misses:** 43 small homes that ran out of sketches had just as many with
  `--runs 200` and another seed, and without their ordinary wishes. Of 150 homes with mostly essential
  wishes, 127 got all four sketches and 23 got none. `--runs 300` helped only the one in question 1.
- **Interruptions:** SIGINT, SIGTERM, SIGHUP and SIGKILL during a search with `--replace`, and SIGINT
  while waiting for a locked folder. Each stopped at once, and left the earlier sketches. One core
  gave the same files as four.
- **Paths and options:** an empty `-o`, the wishes' own file or folder as `-o`, names that aren't UTF-8,
  files named nearly like sketches, and the extremes of `--seed`.
- **Text:** decimal sizes, comments after a line, negated and contradictory wishes, accents typed two
  ways, and U+FFFF. In Chromium, I measured Arabic, Hebrew, Russian, Greek, Armenian, Georgian and
  German names. Only a made-up one of Arabic's widest letters crossed a wall.
- **Limits:** `-n 200` for the Okafors took 24 s, and 60 rooms on two floors, 58 of them in two alike
  sets, took 65 s.
