# Notes

## Rules that must always hold
1. Each floor's rooms fill the same outline, with no gap and no overlap, and every room that I listed
   is there, on its own floor.
2. It takes a door's width of shared wall, 80 cm, for rooms to adjoin. Rooms that touch only at a
   corner never do, and nor do rooms on different floors.
3. I can walk from the front door to every room on either floor without passing through a private
   one. That goes for a bathroom too, so it's never reached only through a private bedroom. The
   stairs count as a door, and are the only way between floors.
4. I'm never offered a sketch that misses an essential wish, and an ordinary wish never keeps a
   layout from being offered.
5. A sketch tells the truth about which wishes it meets. A met "adjoins" has its door, and a met
   "backs onto" has at least 80 cm of shared wall with no door in it.
6. A sketch is dropped as a repeat if, and only if, it's the same as another in which rooms adjoin,
   or face the water or the dock.
   - One pair of neighbors is enough to tell two sketches apart, on either floor, and so are two
     rooms that aren't alike changing places.
   - Moving a wall by less than a door's width isn't enough. Nor is a change in the doors, in what
     lies over what or in the flight's place.
   - Nor is any trade of names among alike rooms: those of the same square meters and marks, on the
     same floor, whatever is wished for them. A room with the stairs is alike to no other.
7. The dock and the open water are on different sides, and the front door is on the dock's, on
   the lower floor.
8. I can use the stairs. A layout is turned down for them if, and only if, no place and no choice of
   doors would give all of this, where exactly 80 cm is enough:
   - They're one straight flight of 80 by 240 cm, in the same place on both floors, and wholly inside
     both of its rooms. On both floors, an arrow on it points from its foot to its head.
   - An 80 cm square of floor lies straight beyond the foot in the lower room, and another beyond
     the head, which is the opposite end, in the upper room.
   - From each square, a way at least 80 cm wide leads clear of the flight to each door of that room,
     and each door has 80 cm of wall along it. That includes the front door, and the door of any met
     "adjoins".
9. A name means the same room whether its apostrophes are straight (') or curly (‘ and ’).
10. No wish's number covers a room's name, or another number.
11. If the new sketches can't be written, I still have the earlier ones.
12. None of my files is overwritten or removed, except that `--replace` removes those named
    `sketch-N.svg`. Without it, a run removes only drafts and the sketches that it saved itself.

## Other rules

### Reading the wishes
- Room names are matched without regard to case, extra spaces or invisible characters. They can't
  have a comma, or the word "adjoins", "avoids", "overlies" or "faces". Sketches and summaries show a
  name as its `room:` line spelled it.
- Any of Unicode's line breaks ends a line of the wishes, as they may in pasted text.
- A repeated room, wish or setting is refused, and so is a private entrance. "Avoids" may go with
  "adjoins" or "backs onto" for the same pair.
- An upstairs room with no `stairs:` line is reported at the first such room's line.
- A `--runs` that's out of range is refused before a file is touched.

### Rooms and doors
- A run's sketches all have the dock and the water on the sides that the builder entered.
- Each room's size may be stretched by up to 15% either way before its floor's area is shared out.
  The flight takes no area.
- A shared wall of less than 80 cm meets none of "adjoins", "backs onto" and "avoids". A corner meets
  "avoids".
- Doors lead from the entrance where they can, and upstairs from the stairs' room. If the flight
  would block a room's door, it gets one from another shared room where it can.
- Rooms that adjoin as was wished get a door between them even if both are private.
- The wall of an ordinary "backs onto" gets a door only if some room couldn't be reached otherwise,
  or not past the flight. A longer way round is taken first, even through the open air.
- The doors and the flight's place give up as few ordinary wishes as the layout allows, counting
  "adjoins" and "backs onto" together.

### The search
- The same wishes and options give the same sketches.
- The search prefers, but doesn't insist on: rooms that aren't thin, outdoor rooms and larger rooms
  on an outside wall, and indoor routes to indoor rooms. It may give up an ordinary wish for those.
  Only the entrance, the stairs' rooms and outdoor rooms may be long and thin at no cost.
- Before it gives up on a sketch, it tries again with those preferences and the ordinary wishes set
  aside until it has a layout that can be offered.
- Each later sketch tries for the wishes that all the earlier ones missed. It also tries to differ
  from them in many ways, and for that alike rooms are counted together: it matters how many cabins
  face the water or adjoin the hall, and not which.
- Finding fewer sketches than were asked for is a success. Finding none leaves the folder as it was,
  even with `--replace`.

### When no sketch is found
- A near miss whose stairs didn't fit doesn't also call the upstairs rooms unreachable for that. Its
  suspects are listed in the order written, even those that it missed.
- A near miss in which the wall of an essential "backs onto" cuts off a room says that the room
  couldn't be reached, and names the wish.
- Unless `--runs` is 10000, the message ends by suggesting more.

### The drawing
- A name is wrapped, shrunk or turned to fit its room, and moves to the part that's beside the
  flight. If it still doesn't fit, the whole plan is drawn larger. So it is if a number would cover
  another, or any of the rectangle around a name.
- The flight is never drawn under a name or a door's swing. The drawing prefers, but doesn't insist
  on, a flight that's along a wall, and no door swinging over its two squares.
- A met "backs onto" has its number as near to the middle of the shared wall as is clear. A met
  "overlies" has its number in both rooms, as near to where they overlap as is clear.
- A room that's both private and outdoor has the private color, and a deck's planks and railing.

### Saving
- New sketches are first written as hidden drafts, `.room-adjacency-draft-N.tmp`. Any such files that
  an interrupted run left are removed by the next one that saves.
- A folder never mixes two runs' sketches. A run that's killed while it removes the earlier ones, or
  while its drafts get their names, may leave some whole sketches of one run. The next run then needs
  `--replace`.
- If saving fails before any earlier sketch is gone, none of the new ones is left. A folder that had
  to be made stays, empty.
- On a disk that ignores case, a `Sketch-2.svg` stops a run that would save `sketch-2.svg`, even with
  `--replace`. So does a folder with a sketch's name and files in it. Both are found before anything
  is changed.
