# Reviews

## 2027-01-07, at 2ddebc2

**I found no bug.** Five things that NOTES.md allows could still hurt a user.

### For the owner to decide, worst first

1. **Should ordinary wishes be able to cost the buyers every sketch?** The first seven lines here get
   four sketches. With the three wishes there are none: exit 1, "the stairs didn't fit", on seeds 1
   to 5 and with `--runs 10000`. NOTES.md says that a wished door can't be left out for the flight,
   even for a `wish:`. A builder would more likely expect the same sketches, with a wish missed.

       shape: 1 by 3
       room: Hall, tiny, entrance
       room: Kitchen, small
       room: Living room, large
       room: Bathroom, small
       room: Loft, huge, upstairs
       stairs: Hall, Loft
       wish: Hall adjoins Kitchen
       wish: Hall adjoins Living room
       wish: Hall adjoins Bathroom

2. **Should a failed `--replace` keep the earlier sketches?** I saved examples/okafors.txt, and ran it
   again with `--replace --seed 2` where writes fail (`trap '' XFSZ; ulimit -f 2`). It exited with 3,
   and left the folder empty. Its message names the file that it couldn't write, and doesn't say that
   the four earlier sketches are gone.

3. **Should a near miss name a `must: … backs onto` that's behind "the stairs didn't fit"?** This
   home gets two sketches without its last line, or with that line as a `wish:`. As it stands, it gets
   none, and only the stairs are blamed. README.md's advice for that message doesn't mention solid
   walls.

       shape: 1 by 2
       room: Hall, 4, entrance
       room: Kitchen, 20
       room: Living room, 6
       room: Loft, 30, upstairs
       stairs: Hall, Loft
       must: Hall backs onto Kitchen

4. **Should an ordinary `backs onto` send people outdoors?** In the first three sketches of this
   home, the only way to the bathroom is across the deck. They come before the one with an indoor
   way, and the summary says only "meets 1 of 1 wish".

       room: Hall, 9, entrance
       room: Deck, 12, outdoor
       room: Bathroom, 6, private
       wish: Bathroom backs onto Hall

5. **May a door swing over the square at the stairs' foot?** In examples/two-floors.txt, on seeds 1
   to 10, none did. With its Hall and Landing made `small`, one did in 7 of the 40 sketches, such as
   sketch-3.svg of seed 1.

### What I tried

- **400 generated homes** of 2 to 11 rooms, on one floor or two, with many `backs onto` wishes. I read
  their 1315 pages back with a checker of my own, for gaps and overlaps, routes, essential wishes, each
  tick, doors in solid walls, each wall's number, numbers that hide each other, and an 80 cm walk from
  the flight to each door. All were right. 52 homes got no sketch, and still got none with ten times
  the runs, or without their ordinary wishes. I looked at five pages in Chromium.
- **60 homes with a known answer,** made from sketches of the examples by turning every shared wall
  into a `must:`. Each got a sketch with the default runs.
- **The ticket's complaint:** the Okafors with `wish: Bathroom backs onto Kitchen` and `-n 40`. 32
  sketches met it, and none of the 40 had that door.
- **Text:** each mistake that the ticket lists, rooms called "backs", "onto" and "water", markup, emoji,
  other scripts, odd spaces, byte-order marks, CRLF, UTF-16, a name of 3000 letters, a file that's cut
  short or repeated, a pipe, and a sketch as the wishes. I had no font to see whether Chinese, Thai or
  Hindi names touch a wall.
- **Saving:** linked files and folders, a folder named like a sketch, and six runs at once with
  `--replace`, 20 times over. No folder mixed two runs, and no link's target was changed.
- **Limits:** sizes and shapes of 1 and 9999, the largest `-n` and `--runs`, and 24 alike rooms. 30 rooms
  took 5 s, and 60 on two floors took 39 s. Nothing panicked.
