# Notes

## Open questions
- **Who chooses the sides?** The spec says that different sides face the dock and the water. That's
  read as a fact about the berth, which the builder enters, so all of a run's sketches share it.
- **How much wall makes two rooms adjoin?** The spec only rules out a corner. A sliver of wall looks
  like a corner and can't hold a door, so rooms adjoin only if they share a door's width of wall.
- **May a bathroom be reached only through its bedroom?** Not if the bedroom is private: the spec
  says that *every* room is reachable without passing through a private one.

## Rules that must always hold
1. The rooms fill the outline, with no gap and no overlap, and every room that I listed is there.
2. Rooms that touch only at a corner never count as adjoining.
3. I can walk from the front door to every room without passing through a private one.
4. I'm never offered a sketch that misses an essential wish.
5. A sketch tells the truth about which wishes it meets.
6. No two sketches that I'm offered are the same arrangement, even as mirror images.
7. The dock and the open water are on different sides, and the front door is on the dock's.
