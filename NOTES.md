# Notes

## Open questions
The spec is a short brief. These are the readings that the owner is most likely to want changed.

- **Is a number that's already in use a move or a swap?** A move: the track goes to that number, and
  the ones in between shift by one. A swap is two renames within one pause.
- **Which numbers does she mean, when she makes several changes in one pause?** The ones that she
  saw. After deleting track 2, renaming 7 to 5 still means "before the track that's called 5".
- **Is the 7 in a new `7 rings.mp3` a place or part of the title?** A place, since the name can't
  tell us. `12 7 rings.mp3` keeps it.
- **What are a track's notes, and where do dancers come from?** Notes are files with the track's
  name, as `04 Tango.txt` is for `04 Tango.mp3`. Their `Dancers:` and `Costume:` lines are read.

## Rules that must always hold
1. Renumbering never overwrites or loses one of my files.
2. Tracks that I didn't touch stay in the same order, and one that I did goes where I asked.
3. Once the folder has settled, its numbers run from one without gaps, in filename order.
4. A track's notes stay with that track, and never end up on another.
5. After a crash or a power cut, the next run finishes with the order that I asked for.
6. The watcher never takes one of its own renames for a request of mine.
7. Every dancer who has to change costume between one track and the next is flagged.
