# Notes

## Open questions
- Is it enough that an interrupted run's *unfinished* files aren't named like sketches? Several files
  can't get their names at once, so a run that's killed in that instant leaves some whole sketches,
  and the next run then needs `--replace`.

## Rules that must always hold
1. Each floor's rooms fill the same outline, with no gap and no overlap, and every room that I listed
   is there, on its own floor.
2. Rooms that touch only at a corner never count as adjoining. It takes a door's width of wall,
   and rooms on different floors never adjoin.
3. I can walk from the front door to every room on either floor without passing through a private
   one. That goes for a bathroom too, so it's never reached only through a private bedroom. The
   stairs count as a door, and are the only way between floors.
4. I'm never offered a sketch that misses an essential wish.
5. A sketch tells the truth about which wishes it meets. A met "adjoins" has its door.
6. Any two sketches that I'm offered differ in which rooms adjoin, or face the water or the dock.
   Moving a wall by less than a door's width doesn't make a new sketch, and nor does any trade of
   names among alike rooms: those of the same square meters and marks, whatever is wished for them.
   Nor does a change only in what lies over what, or in the flight's place. Rooms on different
   floors are never alike, and a room with the stairs is alike to no other.
7. The dock and the open water are on different sides, and the front door is on the dock's, on
   the lower floor.
8. A sketch is dropped as a repeat only if it really is one, by rule 6. One pair of neighbors is
   enough to tell two sketches apart, on either floor, and so are two rooms that aren't alike
   changing places.
9. A name means the same room whether its apostrophes are straight (') or curly (‘ and ’).
10. The stairs are one straight flight of 80 by 240 cm. It's in the same place on both floors, wholly
    inside both of its rooms.
11. I can step onto the stairs at their foot, and off at their head, which is the opposite end. An
    80 cm square of floor lies straight beyond the foot in the lower room, and another beyond the
    head in the upper room. On both floors, an arrow on the flight points from foot to head.
12. The flight never stands between me and a door, on either floor. In each of its rooms, a way at
    least 80 cm wide leads from the square to each door, clear of the flight, and each door has
    80 cm of wall along it. That includes the front door, and the door of any met "adjoins".
13. I'm never offered a layout that has no such place for the stairs. One is turned down for its
    stairs only if no place and no choice of doors would do, and exactly 80 cm is enough.
14. Where a sketch says that one room backs onto another, they share at least 80 cm of wall, and
    there's no door in it.
15. A layout that could be offered without an ordinary wish can be offered with it.
16. If the new sketches can't be written, I still have the earlier ones.
17. No wish's number covers a room's name, or another number.

## Other rules
- The builder enters the sides that face the dock and the water, and a run's sketches all share
  them.
- A door's width is 80 cm of the rough sizes. A shorter stretch of shared wall meets none of
  "adjoins", "backs onto" and "avoids", and a corner meets "avoids".
- The outline has the area of the floor whose rooms total more. Each room's size may be stretched by
  up to 15% either way before its floor's area is shared out. The flight takes no area.
- Upstairs, doors lead from the stairs' room where they can, as they do from the entrance below.
  Only the entrance, the stairs' rooms and outdoor rooms may be long and thin at no cost.
- If the flight would block a door, that room gets its door from another shared room where it can.
- On either floor, the door of an ordinary "adjoins" is left out if the flight leaves no way to it,
  and the wish is missed. The flight goes where the fewest ordinary wishes are given up, counting
  "adjoins" and "backs onto" together.
- A near miss whose stairs didn't fit says so, and doesn't also call the upstairs rooms unreachable
  for that. Its suspects are listed in the order written, even those that it missed.
- The flight is never drawn under a name or a door's swing. A name moves to the part of its room
  that's beside it, and if it doesn't fit there, the whole plan is drawn larger. The drawing prefers,
  but doesn't insist on, a flight that's along a wall, and no door swinging over its two squares.
- A met "overlies" has its number in both rooms, as near to where they overlap as is clear.
- Rooms that adjoin as was wished get a door between them even if both are private.
- The wall of an ordinary "backs onto" gets a door only if some room couldn't be reached otherwise,
  or not past the flight (rules 3, 12 and 13). The wish is then missed, and as few wishes are given
  up as can be. A longer way round is taken first, even through the open air.
- The wall of an essential "backs onto" never gets a door. A near miss in which that wall cuts off a
  room says that the room couldn't be reached, and names the wish.
- Rooms that share 80 cm of wall count as adjoining in rule 6: a door doesn't make a new sketch.
- A met "backs onto" has its number as near to the middle of the shared wall as is clear.
- A room that's both private and outdoor has the private color, and a deck's planks and railing.
- A name is wrapped, shrunk or turned to fit its room. If it still doesn't fit, the whole plan is
  drawn larger. So it is if a number would cover another, or any of the rectangle around a name.
- The search prefers, but doesn't insist on: rooms that aren't thin, outdoor rooms and larger rooms
  on an outside wall, and indoor routes to indoor rooms. It may give up an ordinary wish for those,
  on either floor.
- Before it gives up on a sketch, the search tries again with those preferences and the ordinary
  wishes set aside until it has a layout that can be offered.
- Each later sketch tries for the wishes that all the earlier ones missed. It also tries to differ
  from them in many ways, and for that alike rooms are counted together: it matters how many cabins
  face the water or adjoin the hall, and not which.
- `--runs` is from 1 to 10000. Any other number is refused before a file is touched.
- Unless `--runs` is 10000, every "found no sketch" message ends by suggesting more.
- The same wishes and options give the same sketches.
- Room names are matched without regard to case, extra spaces or invisible characters. They can't
  have a comma, the word "adjoins", "avoids", "overlies" or "faces", or the words "backs onto"
  together. Sketches and summaries show a name as its `room:` line spelled it.
- Any of Unicode's line breaks ends a line of the wishes, as they may in pasted text.
- A repeated room, wish or setting is refused, and so is a private entrance. So is a pair that's
  wished both to adjoin and to back onto each other, but either may go with "avoids".
- An upstairs room with no `stairs:` line is reported at the first such room's line.
- Finding fewer sketches than were asked for is a success. Finding none leaves the folder as it was,
  even with `--replace`.
- New sketches are first written as hidden drafts, `.room-adjacency-draft-N.tmp`. Any such files that
  an interrupted run left are removed by the next one that saves.
- `--replace` removes only files named `sketch-N.svg`, and removes them all before any draft gets its
  name. A run that's killed just then may leave only some of one run's sketches, but never a mix of
  two runs'.
- If saving fails before any earlier sketch is gone, none of the new ones is left. A folder that had
  to be made stays, empty.
- No file is overwritten. On a disk that ignores case, a `Sketch-2.svg` stops a run that would
  save `sketch-2.svg`, even with `--replace`. So does a folder with a sketch's name and files in it.
  Both are found before anything is changed.
