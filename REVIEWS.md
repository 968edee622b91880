# Reviews

## 2027-01-09, at c09bedb

Tried with the built program: some 45 layouts of notes and rosters, 30 ways of renaming, replacing
and copying, and `watch --save` through each kind of change, with one show inside another and its
output sent into the folder. Also the page as a link, a pipe and her own file, a kill or a disk error
at each write, sync and rename, 700 drawn folders of odd names, 2,500 of garbled notes, and 10,000
tracks with one title (under 1 s). None of those lost a file, panicked or left half a page.
Power cuts, FAT and NFS weren't tried.

### Bugs, worst first

In 1, 2 and 5 the notes are `01 A.txt`, and start with `Costume: red`. `02 B.txt` has
`Dancers: everyone` and `Costume: black`, and both tracks are there. Run `print`.

**1. A time in a list of dancers drops that dancer and all below her, with no warning.**

    Dancers:
    Ava
    Bea - enters at 1:30
    Cleo

- Right: Ava, Bea and Cleo are flagged (rule 7), as they are with `Bea - enters late`. NOTES.md ends
  a list at a heading such as `Lights: blue`, and a time isn't one.
- Seen: only Ava is listed and flagged. With all three on the roster, Bea's and Cleo's sheets lack
  track 01, and don't say `May be incomplete`. `Dancers: Ava,` above `Bea, Cleo from 1:30` loses both too.

**2. A line of names is dropped if one has a word in lower case, even a name on the roster.**
The roster has Ava, Bea, Cleo and Maria de la Cruz.

    Dancers: Ava, Bea
    Maria de la Cruz, Cleo

- Right: all four are flagged (rules 7 and 10), as they are with `Maria Cruz, Cleo`. The line is just
  two of the roster's names, so it doesn't "read like a sentence".
- Seen: only Ava and Bea are flagged, with no warning, and Maria's sheet lacks track 01. The same
  happens with no roster, in a double-spaced list, and to `all Varsity` or `the whole team` on that line.

**3. In a copy of the folder, renaming a track to a number costs it its title and its notes.**
Settle `01 Opening`, `02 Tango` and `03 Waltz`, each an .mp3 with .txt notes. Copy the folder with
`cp -r`, or pack and unpack it with `tar`. In the copy, rename `02 Tango.mp3` to `3b.mp3`, and `settle`.

- Right: `03 Tango.mp3` and `03 Tango.txt` (rules 4 and 8). She edited nothing, and README.md says that
  changes made while the watcher is off count too. It works after `cp -a`.
- Seen: `03.mp3`, shown as `(untitled)` with no dancers, and `Notes without a track: 02 Tango.txt`.
  As `3b`, it leaves the show. If the tracks are untitled and she swaps `01.mp3` and `02.mp3` in the
  copy, each gets the other's notes, and nothing is said.

**4. A different song with a deleted track's size and time gets its notes.** Cuts of one length in
.wav, unpacked from one archive, can have both. Settle `01 Opening.wav`, `02 Tango.wav` with
`02 Tango.txt`, and `03 Finale.wav`. Add `Salsa.wav`, with other bytes but Tango's size and time
(`touch -r`). Then delete `02 Tango.wav`, and `settle`.

- Right: Salsa goes last, and Tango's notes are left over (rule 4). NOTES.md only lets a new file take
  them if it has that track's name or title.
- Seen: `Renamed Salsa.wav -> 02 Salsa.wav` and `Renamed 02 Tango.txt -> 02 Salsa.txt`. The page gives
  Salsa the dancers and the costume of Tango, with no warning.

**5. Two kinds of name on the roster aren't read whole,** though NOTES.md says that they are.

- The roster has Ava and Or, and the notes `Dancers: Ava, Or`. Right: both are flagged. Seen: only Ava,
  with no warning, and Or's sheet lacks track 01.
- The roster has Ava, Bea and `10 and Under: Ava`, and the notes `Dancers: everyone except 10 and Under`.
  Right: `everyone (not 10 and Under)`, with no warning. Seen: `everyone (not Under)` and
  `Not on the roster: 10`.

### Known gaps that could hurt, for the owner to decide

README.md or NOTES.md allows each of these. Each was seen, and gives no warning unless it says so.

A dancer's change isn't flagged:
- Groups that differ only in a leading number are one. With `2027 Seniors: Ava` and `2028 Seniors: Bea`,
  `everyone except 2027 Seniors` takes Bea out too. Age groups such as `10 and Under` fare the same.
- Brackets aren't read. On the roster, `Ava (Lee)` and `Ava (Kim)` are one dancer. In notes,
  `Varsity (Di for Cleo)` misses Di, and with no roster `Seniors (Ava, Bea)` misses both.
- `Varsity except Cleo; JV` leaves all of JV out. If `Kick & Pom` is a group, `Kick; Pom` means that
  one, and not the groups Kick and Pom.
- `Back row: Bea` or `Varsity except Cleo`, on the line below `Dancers: Ava`, isn't read.
- `Ava's costume: gold` below `Costume: red` isn't read, so she gets no flag before another red track.
- Two tracks with `Costume: to be determined` have the same costume. With no roster,
  `Dancers: to be announced` is a dancer.
- A track with no notes is a break. That includes `Salsa.mp3` beside `Salsa notes.txt`, which the page
  doesn't mention, and `02 Tango.mp3` dropped in as she renames the old cut to `Tango old.mp3`.

Notes and titles:
- With untitled tracks, notes that an editor saves under their name from before a renumbering go to
  the track that has that number now, if it has none. Editing and swapping two in one pause crosses
  their notes.
- `03 Waltz.mp3` renamed to `1000.mp3` becomes `03 1000.mp3`, and its title is gone. A new
  `3D Dance.mp3` loses its `3D`.

The order:
- With five tracks, renaming 1 to `3` and 5 to `2` in one pause makes them 04 and 01. And `1.10` plays
  before `1.2`.
- A track that's a link to another by way of a second link, such as `current`, is left dangling by a
  renumbering.
- A .txt file that keeps growing, such as a player's log, puts off the renumbering until it stops.

The saved page:
- An edit that she saves just as the page is replaced is lost (seen by slowing the rename).
- After `cp show/* stick/`, which leaves the hidden files behind, and a change of order, the old page
  counts as hers. The terminal says so, but backstage the file shows the old order as if it were today's.

## 2027-01-09, second review, at 3e3938f

The code is as in the review above, whose findings aren't repeated. Tried with the built program: some
70 layouts of costumes, separators, brackets and rosters, a dozen ways of replacing a cut, reprises in a
copied folder, file times from 1601 to beyond 9999, and shows that pass 99 and 999 tracks. Also
`watch` through a link, under `nohup`, suspended and flooded with events, `print` during 300
renumberings, links, pipes and subfolders under each special name, notes of 20 MB, and (by strace) a
disk without locks, syncs, hard links or a no-replace rename. None of those lost a file or panicked.
Power cuts and real FAT or NFS disks still haven't been tried.

### Bugs, worst first

In 1 and 5, start from a settled folder of `01 Opening`, `02 Tango` and `03 Waltz`, each an .mp3 with
.txt notes that give Ava red, black and gold. In the others, the notes are those of `01 A.mp3` and
`02 B.mp3`. Run `print` unless it says otherwise.

**1. After a new cut is tried beside the old one, its notes and flags vanish without a word.**
Drop in a new cut as `2b Tango.mp3`, and `settle`. Then delete the old `02 Tango.mp3`, and `settle`.

- Right: the page lists the notes as without a track. README.md's Limits promise that for this very
  case, and it happens if the cut is dropped in as `2 Tango.mp3`.
- Seen: the notes become `unused 02 Tango.txt`, which the page never mentions. Tango counts as a break,
  both of Ava's flags are gone, and neither the page nor her sheet has a warning. The same happens if
  the first `settle` finds both `02 Tango.mp3` and `02 Tango.wav`.

**2. A costume that goes on to another line is cut short, and the change isn't flagged.**
Both tracks have `Dancers: Ava`. The second has `gold` where the first has `red`:

    Costume: black leotard,
      skirt: red

- Right: Ava is flagged. NOTES.md says so "if a costume goes on to another line" (and rule 7).
- Seen: both costumes are `black leotard,`, with no flag and no warning. So too with `- Skirt: red`
  below `Costume: black leotard`, though `- red skirt` is flagged, and with `red skirt` below
  `Costume: black leotard with`.

**3. After `Costumes:`, a leading number is dropped, so different costumes are the same.**
Both tracks have `Dancers: Ava`, with `Costumes: 1-piece black` and `Costumes: 2-piece black`.

- Right: Ava is flagged (rule 7), as she is with `Costume:`.
- Seen: both are shown as `piece black`, with no flag. `2026 uniform` and `2027 uniform` fare the same.

**4. A remark with brackets inside it is read as dancers.** The roster has Ava, Bea and Cleo. The first
track has `Costume: red` and `Dancers: everyone except Ava (Bea (understudy))`, and the second
`Dancers: everyone` and `Costume: black`.

- Right: Bea and Cleo are flagged, as they are with `(Bea, understudy)`. NOTES.md says that remarks in
  brackets don't count.
- Seen: `everyone (not Ava, Bea ))`, and only Cleo is flagged, with no warning. In a list of one name to
  a line, `Bea (cue: chorus (2nd))` silently drops her and all below her, though `Bea (cue: chorus)`
  doesn't. The roster's line `Ava (captain (2027))` gives `Not on the roster: Ava`.

**5. On a disk with new inodes, renaming a reprise to a number costs it its title and its notes.**
`cp -p "02 Tango.mp3" "04 Tango.mp3"`, give that its own `04 Tango.txt`, and `settle`. Copy the folder
with `cp -a`, which keeps the times, as plugging a stick in again does. In the copy, rename
`04 Tango.mp3` to `1b.mp3`, and `settle`.

- Right: `02 Tango.mp3` with the reprise's notes (rules 4 and 8), as in the original folder. Only one
  track has changed its name, so there's no doubt which it is.
- Seen: `02.mp3`, shown as `(untitled)` with no dancers, and `Notes without a track: 04 Tango.txt`.
  As `1b`, it leaves the show.

**6. Some punctuation hides a dancer, if there's no roster.** The costumes are red and gold.

- `Dancers: Ava, Bea` and then `Dancers: Ava -- solo, Bea`. Right: both are flagged, as with one hyphen,
  since NOTES.md has "a dash between spaces" as a separator. Seen: only Bea, with no warning.
- `Dancers: Ava, Bea` and then `Ava * Bea`, `Ava.Bea` or `1. Ava 2. Bea` after `Dancers:`, or the two names
  with a soft line break (U+2028 or a vertical tab) between them. Right: both are flagged (rule 7).
  Seen: nobody is, with no warning.
- `Dancers: A.J.` and then `Dancers: AJ`. Right: she's flagged, since NOTES.md says that punctuation
  doesn't count. Seen: no flag. README.md does ask for one spelling, so the two pages disagree.

**7. The saved page depends on how the folder's path was typed,** if some notes can't be read. Make
`01 A.txt` a symbolic link, and run `settle show --save`. Then, inside the folder, run `print .`

- Right: the file holds what `print` shows (rule 13), and `settle . --save` doesn't write it again.
- Seen: the file has `Not checked: show/01 A.txt: …`, `print` has `Not checked: 01 A.txt: …`, and the
  page is saved again. No flag is lost.

### Known gaps that could hurt, for the owner to decide

README.md or NOTES.md allows each of these, or leaves it open. Each was seen.

- A group that's wrapped on the roster, as `Varsity: Ava,` above an indented `Bea, Cleo`, has only Ava.
  Bea and Cleo lose its flags and its tracks, with no warning.
- Names that differ only in a symbol or the word "costume" are one. With the groups `Pom` and `Pom+`, or
  `Crew` and `Costume Crew`, excepting one silently takes out both.
- `sheets` says nothing of notes that the page lists as without a track, so a sheet can lack a track
  and not say `May be incomplete`.
- Old notes beat new ones. She deletes `02 Tango.mp3` but not its notes, and drops in `03 Tango.mp3` with
  a new `03 Tango.txt`. The new notes become `unused 03 Tango.txt`, and the page shows the old costume
  with no warning. As `Tango.mp3` and `Tango.txt`, they're passed over with no message at all.
- She keeps `Tango backup.mp3` (`cp -p`), and in the same pause trims `02 Tango.mp3` in an editor that
  saves by renaming. The backup gets the notes, and the real cut counts as a break.
- `02 9 to 5.mp3` renamed to `9 to 5.mp3` moves, and becomes `03 to 5.mp3`.
- A paused download, with an empty `Salsa.mp3` beside a closed `Salsa.mp3.part`, leaves an empty track in
  the show, and the finished one is added after it.
- A link that isn't a track, such as `current` to `02 Tango.mp3`, is left dangling by a renumbering.
- A 3 MB picture embedded as `- <img src="data:…">` in the list of dancers of two tracks makes `print`
  take 38 s. Elsewhere in the notes, 15 MB takes 0.1 s.
