# Notes

## Rules that must always hold
The limits in README.md say where the program still falls short of 4, 7, 8 and 11.

1. Renumbering never overwrites or loses one of my files.
2. Tracks that I didn't touch stay in the same order, and one that I did goes where I asked.
3. Once the folder has settled, its numbers run from one without gaps, in filename order.
4. A track's notes stay with that track, and never end up on another. A track that I haven't touched,
   or have only renamed, always keeps them.
5. After a crash or a power cut, the next run finishes with the order that I asked for.
6. The watcher never takes one of its own renames for a request of mine.
7. Every dancer who has to change costume between one track and the next is flagged, whichever of her
   names or groups the two tracks use. Her sheet shows exactly the changes that the page flags for her.
8. Renaming a track to just a number never costs it its title, its extension or its notes.
9. Every numbered file that isn't in the show is named on the page, and so are notes that a
   renumbering sets aside.
10. A name that the roster doesn't know never passes without a warning, except after "all".
11. Leaving out one group never takes out a dancer because another group has its name with a different
    number.
12. The roster is never renamed or changed.
13. After `settle --save` succeeds, `Running order.txt` holds what `print` shows for the folder's path as
    it was typed. It's never half a page, even after a crash.

## Other rules
Names
- A track is a file or a symbolic link that ends in .aac, .aif, .aiff, .flac, .m4a, .mp3, .mp4, .oga,
  .ogg, .opus, .wav or .wma. Notes end in .txt, .md, .pdf, .doc, .docx, .odt or .rtf, and only the
  first two are read. Hidden files, subfolders and everything else are left alone.
- A numbered backup, unfinished download or symbolic link that's neither a track nor notes is named on
  the page too. `watch` prints the page one pause after any such numbered file comes or goes.
- A number ends at a space, `-`, `_`, `.`, `)` or the extension, and what follows it is kept as it is.
  `3rd Act` and `80s Medley` have no number.
- Settled numbers have two digits, or as many as the last one needs.
- A track that's renamed to a number alone keeps its separator along with its title. A separator after
  the number, as in `4 - .mp3`, isn't a new title.
- With no extension, a number alone or with the track's own title, in any case, keeps the title, the
  separator and the extension. Any other name that isn't a track's takes it out of the show. A
  track's or notes' extension always counts as one, so `4b.wav` changes it.
- Such a file has to have the size and the time that a track was saved with, and its inode too if
  the other files have kept theirs. So a copy, or a cut that was only dropped in during that pause,
  is left alone. Where inodes can't tell, a copy or a hard link is only taken for its track if she
  makes or renames it in the very pause in which she deletes, edits or renames the track.
- A track that loses its number, or only gets a new title, keeps its place.
- If several tracks ask for one number, new ones come first, then those that moved up, the track that
  had it, and those that moved down. New tracks without a number are in filename order.
- A new file takes the place of a track that was deleted in the same pause, if it has that track's name,
  its title, or its size and time. It takes each kind of notes that it doesn't bring itself. A number of
  its own still moves it.
- A file that she edits and renames in one pause is only the same track if it keeps a title of its
  own. Otherwise it's new, and its notes are left over.
- A copy of a track is a new track, even if she edits or renames the original in the same pause.
  That needs a disk that keeps its inodes, and an editor that changes the file in place.

Notes
- Notes that arrive with a new cut, in one pause and under its name, are its notes, unless two new cuts
  have that name. The deleted track's notes of the same kind are left over. A track that she has edited
  counts as a new cut, and notes that she has renamed or edited count as arriving.
- Notes that are saved over those of a track that's still there stay with that track, even if a new cut
  has their name, since nothing tells them from an edit.
- Notes that she renames along with their track stay with it, even if another track has that name too.
- Other new or renamed notes go to the one track that has their name, or else had it, or else has their
  title. If two tracks fit, neither gets them. A track has at most one file of each kind.
- A deleted track's notes stay in the folder, and a new cut with the same title picks them up. So does a
  track that she renames to their very name, title and all. If they have no title, no track gets them
  until she renames or edits them.
- Left-over notes get a `Notes without a track` line, in filename order, if they have a number, even
  after `unused `, `unused (2) ` and so on. Here `1999` is a number if the show has ever had 1,000
  tracks.
- If two tracks share a title, and she deletes one and gives the other its number, the other gets
  its notes if it has none.

Dancers and costumes
- Dancers are separated by commas, semicolons, colons, tabs, `&`, `/`, most symbols such as `|` and `+`,
  a full stop that ends a word, one dash between spaces, "and" or "or", or listed on the lines below
  `Dancers:`, with bullets, numbers or neither.
- Case doesn't count in a name, and other punctuation counts as a space. Nor do remarks count, even in
  `Dancers (6):`. A remark runs from a bracket to the first one that closes.
- "Ava" and "Ava Lee" are two dancers unless the roster says otherwise, and so are "Zoe" and "Zoë".
- An entry that starts with "all", "everyone" or "everybody", or with a phrase such as "the whole
  team", counts as everyone, unless it's a name on the roster. So does "all seniors" if the roster has
  no such group, and "everyone but Ava" if there's no roster.
- A list of dancers may start in the middle of a line, as in `Lead dancer: Ava`, but a costume can't.
- A line that starts with `#` ends a list wherever a sentence would. A short remark such as `Blackout`
  can be taken for a dancer.
- A colon between two digits is part of a time: it neither ends a list nor separates names. An indented
  line with a time is always part of the list above it.
- If either of two tracks names no costume, or several, the dancers that they share are flagged.
  `Costumes: red, gold` names two and `Costume: red, gold` one. They're flagged too if a costume
  goes on to another line, or has "?", "TBA", "TBC", "TBD" or "to be decided" anywhere in it.
- The separators that make a costume go on are `,`, `;`, `:`, `&`, `/`, `+` and a lone `|` or dash. It
  can go on to a line with a colon, but not to one that's blank, starts a list of dancers or gives
  another costume. Only the costume's first line is shown.
- The running order shows "(none listed)" for a track that lists no dancers, and flags nobody beside it.
- An entry among the dancers is undecided if it's just "?", "TBA", "TBC", "TBD" or "to be decided".
  Here too, case, punctuation and remarks don't count, so `T.B.D.` and `???` are, and `Ava?` is Ava.
  Such an entry is flagged like a name, and so is "none" if it isn't the only one. So a real dancer
  isn't flagged for being next to `Dancers: TBD`.
- A track whose notes couldn't be read gets a `Not checked` line with their path, as the folder's was
  typed, and the reason. It gets none for its dancers.
- Notes are read as UTF-8, or as UTF-16 if they say so. A line that's neither is read as Windows-1252.

With a roster
- It's `Roster.txt`, in any case, and is never a track's notes. Several are read as one, in filename
  order. If one can't be read, as a link or a subfolder can't, none is used: the page says so below
  the list, and `sheets` refuses.
- It never stops a renumbering, or puts off one that's due. `watch` prints the page one pause after
  it comes, changes or goes, or with a renumbering that's due, even if the page is the same.
- Blank lines and those that start with `#` are skipped, and so are remarks in brackets. A line with a
  colon is a group, and any other is a dancer. Lines that start with the same name add up. Only commas
  separate the names after the `=` or the colon. Encodings and spellings are as in notes.
- All that's before a line's `=` or colon is one name. So the line `Ava, Bea` is one dancer, and "Ava"
  is unknown.
- A group's name can have a time in it, as in `4:30 Class: Ava`, if another colon follows. So
  `Row 1:7, 8` is the group Row 1.
- A line of the roster's names can also have "but" and "except", or "everyone" or "the whole team" with
  no words after it, and not be taken for a sentence.
- A name means every dancer that it leads to, through any number of groups, even in a circle. It's
  shared if two dancers have it, or a dancer and a group.
- A group's name means just that group, with or without "all" before it. `All Stars` only means
  `Stars` if it's no name itself.
- A name on the roster that notes would split, such as `Ava St. Clair` or `Kick & Pom`, is read whole,
  unless all of it is a word that separates names.
- A number that starts a group's name is part of it, unless `.` or `)` follows the number. That name is
  read and shown whole in notes, in other groups and after `sheets`. So is `2.5 Class`,
  `Tap - 2027 Class` or `1 Varsity`. Other numbers before a name are a list's, so `1. Class` and
  `2. Class` are one group.
- A name is unknown if it leads to no dancer, as an empty group does. It's flagged like a dancer, and
  everyone includes it. A track that uses it, even through a group or after "but", gets a `Not on the
  roster` line. An undecided entry gets `Not checked` instead, and a lone "none" gets neither.
- A flag has its dancers in roster order, and then the unknown names that either track has. Two tracks
  of everyone, with nobody left out, give `everyone`.
- The first "but" or "except" on a line of notes takes all the names after it out of those before it.
  Another line can put a dancer back. A list with no names before a "but" leaves the dancers unknown.
- After a "but", an unknown name takes out nobody, and "everyone" is unknown. Nor does a shared name,
  even from inside a group, though the rest of that group is taken out.
- The Dancers column has each line's names or `everyone`, and then in brackets those that took someone
  out. It's just `everyone` if one line has the whole team.

Sheets
- `May be incomplete` lists every track with a `Not checked` or `Not on the roster` line, whoever's
  sheets are printed. A blank line comes between it and the `Notes without a track` lines.
- The name after `sheets` is read as in notes, so it can be a nickname or "everyone". With no readable
  roster, or an unknown name, `sheets` only prints an error and exits with 1.

The saved page
- A page that's up to date isn't written again, and none is while the folder can't be renumbered.
- `Saved Running order.txt` is printed below any `Renamed` lines. `watch` then prints the page too, even
  if it's the same.
- The file is only replaced if it holds, byte for byte, the page that `--save` last wrote or found
  there, or the one before. Anything else with that name is hers, as a link or a subfolder is. So is an
  outdated page once the checksums are gone.
- If the page isn't saved, the renumbering stands, and one line on standard error says why. `settle`
  exits with 1. `watch` says so once for each new reason, and tries again when the folder next settles.
  Nor is it saved if she has asked for another order in the instant since the renumbering.
- With or without `--save`, a file called exactly `Running order.txt` is never a track's notes if it
  starts with the page's heading or can't be read.

Renumbering
- The watcher settles the folder as soon as it starts. Only one `watch` or `settle` can run in it.
- A file whose name is still taken waits under one like `05~ Tango.mp3`. After a crash it can be seen
  and played under that name, until the next run.
- A rename that she makes during a renumbering, or after a crash in one, refers to the new numbers.
  If it gives a track the number that the unfinished renumbering found it with, it isn't a move.
- Nothing is renumbered while a new cut, or a download such as `Tango.mp3.part`, is open for writing,
  a subfolder has a name that's needed, a name would exceed 255 bytes, or `.running-order.json` is
  damaged. `settle` says so and exits with 1. `watch` says so once, and tries again after each pause.
- The same goes for a renumbering that would change what a track or notes lead to, if they're a symbolic
  link straight to another file in the folder.
- Ctrl-C, SIGTERM and SIGHUP let a renumbering finish. The watcher exits with 1 if its folder, or
  one above it, is moved or removed.
- On a network disk the watcher only hears of changes that are made on this machine.
