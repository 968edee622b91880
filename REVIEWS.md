# Reviews

## 2027-01-09, at c09bedb

Tried with the built program: some 45 layouts of notes and rosters, 30 ways of renaming, replacing
and copying, and `watch --save` through each kind of change, with one show inside another and its
output sent into the folder. Also the page as a link, a pipe and her own file, a kill or a disk error
at each write, sync and rename, 700 drawn folders of odd names, 2,500 of garbled notes, and 10,000
tracks with one title (under 1 s). None of those lost a file, panicked or left half a page.
Power cuts, FAT and NFS weren't tried.

### Bugs, worst first

In 1, 2 and 5 the notes are `01 A.txt`, and start with `Costume: red`. `02 B.txt` has
`Dancers: everyone` and `Costume: black`, and both tracks are there. Run `print`.

**1. A time in a list of dancers drops that dancer and all below her, with no warning.**

    Dancers:
    Ava
    Bea - enters at 1:30
    Cleo

- Right: Ava, Bea and Cleo are flagged (rule 7), as they are with `Bea - enters late`. NOTES.md ends
  a list at a heading such as `Lights: blue`, and a time isn't one.
- Seen: only Ava is listed and flagged. With all three on the roster, Bea's and Cleo's sheets lack
  track 01, and don't say `May be incomplete`. `Dancers: Ava,` above `Bea, Cleo from 1:30` loses both too.

**2. A line of names is dropped if one has a word in lower case, even a name on the roster.**
The roster has Ava, Bea, Cleo and Maria de la Cruz.

    Dancers: Ava, Bea
    Maria de la Cruz, Cleo

- Right: all four are flagged (rules 7 and 10), as they are with `Maria Cruz, Cleo`. The line is just
  two of the roster's names, so it doesn't "read like a sentence".
- Seen: only Ava and Bea are flagged, with no warning, and Maria's sheet lacks track 01. The same
  happens with no roster, in a double-spaced list, and to `all Varsity` or `the whole team` on that line.

**3. In a copy of the folder, renaming a track to a number costs it its title and its notes.**
Settle `01 Opening`, `02 Tango` and `03 Waltz`, each an .mp3 with .txt notes. Copy the folder with
`cp -r`, or pack and unpack it with `tar`. In the copy, rename `02 Tango.mp3` to `3b.mp3`, and `settle`.

- Right: `03 Tango.mp3` and `03 Tango.txt` (rules 4 and 8). She edited nothing, and README.md says that
  changes made while the watcher is off count too. It works after `cp -a`.
- Seen: `03.mp3`, shown as `(untitled)` with no dancers, and `Notes without a track: 02 Tango.txt`.
  As `3b`, it leaves the show. If the tracks are untitled and she swaps `01.mp3` and `02.mp3` in the
  copy, each gets the other's notes, and nothing is said.

**4. A different song with a deleted track's size and time gets its notes.** Cuts of one length in
.wav, unpacked from one archive, can have both. Settle `01 Opening.wav`, `02 Tango.wav` with
`02 Tango.txt`, and `03 Finale.wav`. Add `Salsa.wav`, with other bytes but Tango's size and time
(`touch -r`). Then delete `02 Tango.wav`, and `settle`.

- Right: Salsa goes last, and Tango's notes are left over (rule 4). NOTES.md only lets a new file take
  them if it has that track's name or title.
- Seen: `Renamed Salsa.wav -> 02 Salsa.wav` and `Renamed 02 Tango.txt -> 02 Salsa.txt`. The page gives
  Salsa the dancers and the costume of Tango, with no warning.

**5. Two kinds of name on the roster aren't read whole,** though NOTES.md says that they are.

- The roster has Ava and Or, and the notes `Dancers: Ava, Or`. Right: both are flagged. Seen: only Ava,
  with no warning, and Or's sheet lacks track 01.
- The roster has Ava, Bea and `10 and Under: Ava`, and the notes `Dancers: everyone except 10 and Under`.
  Right: `everyone (not 10 and Under)`, with no warning. Seen: `everyone (not Under)` and
  `Not on the roster: 10`.

### Known gaps that could hurt, for the owner to decide

README.md or NOTES.md allows each of these. Each was seen, and gives no warning unless it says so.

A dancer's change isn't flagged:
- Groups that differ only in a leading number are one. With `2027 Seniors: Ava` and `2028 Seniors: Bea`,
  `everyone except 2027 Seniors` takes Bea out too. Age groups such as `10 and Under` fare the same.
- Brackets aren't read. On the roster, `Ava (Lee)` and `Ava (Kim)` are one dancer. In notes,
  `Varsity (Di for Cleo)` misses Di, and with no roster `Seniors (Ava, Bea)` misses both.
- `Varsity except Cleo; JV` leaves all of JV out. If `Kick & Pom` is a group, `Kick; Pom` means that
  one, and not the groups Kick and Pom.
- `Back row: Bea` or `Varsity except Cleo`, on the line below `Dancers: Ava`, isn't read.
- `Ava's costume: gold` below `Costume: red` isn't read, so she gets no flag before another red track.
- Two tracks with `Costume: to be determined` have the same costume. With no roster,
  `Dancers: to be announced` is a dancer.
- A track with no notes is a break. That includes `Salsa.mp3` beside `Salsa notes.txt`, which the page
  doesn't mention, and `02 Tango.mp3` dropped in as she renames the old cut to `Tango old.mp3`.

Notes and titles:
- With untitled tracks, notes that an editor saves under their name from before a renumbering go to
  the track that has that number now, if it has none. Editing and swapping two in one pause crosses
  their notes.
- `03 Waltz.mp3` renamed to `1000.mp3` becomes `03 1000.mp3`, and its title is gone. A new
  `3D Dance.mp3` loses its `3D`.

The order:
- With five tracks, renaming 1 to `3` and 5 to `2` in one pause makes them 04 and 01. And `1.10` plays
  before `1.2`.
- A track that's a link to another by way of a second link, such as `current`, is left dangling by a
  renumbering.
- A .txt file that keeps growing, such as a player's log, puts off the renumbering until it stops.

The saved page:
- An edit that she saves just as the page is replaced is lost (seen by slowing the rename).
- After `cp show/* stick/`, which leaves the hidden files behind, and a change of order, the old page
  counts as hers. The terminal says so, but backstage the file shows the old order as if it were today's.
