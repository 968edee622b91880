#!/usr/bin/env python3
"""Prints and saves the page of 10,000 tracks with $PROGRAM, and the sheets of their 200 dancers."""
import os
import subprocess

TRACKS = 10_000
DANCERS = 200


def run(*args):
    return subprocess.run([os.environ["PROGRAM"], *args], check=True, capture_output=True, text=True).stdout


# The groups make one circle, so each of them is the whole team.
roster = "".join(f"Dancer {n} = D{n}\nG{n}: D{n}, G{(n + 1) % DANCERS}\n" for n in range(DANCERS))
os.mkdir("show")
with open("show/Roster.txt", "w") as file:
    file.write(roster)
for track in range(TRACKS):
    open(f"show/{track + 1}.mp3", "w").close()
    with open(f"show/{track + 1}.txt", "w") as file:
        file.write(f"Dancers: G{track % 7} but D{track % DANCERS}, Jo\nCostume: {track}\n")
run("settle", "show")
with open("show/Roster.txt") as file:
    assert file.read() == roster

page = run("print", "show")
assert page.count("Not on the roster: Jo\n") == TRACKS
flags = [line.split(" for ")[1].split(":")[0].split(", ") for line in page.splitlines() if "Quick" in line]
assert len(flags) == TRACKS - 1
for track, flagged in enumerate(flags):
    left_out = (track % DANCERS, (track + 1) % DANCERS)
    assert flagged == [f"Dancer {n}" for n in range(DANCERS) if n not in left_out], track

*sheets, ending = run("sheets", "show").split("\n\n")
assert len(sheets) == DANCERS and ending.count(",") == TRACKS - 1
for n, sheet in enumerate(sheets):
    assert sheet.count("(untitled)") == TRACKS - TRACKS // DANCERS
    assert sheet.count("Quick change") == sum(f"Dancer {n}" in flagged for flagged in flags), n
assert run("sheets", "show", "d5") == f"{sheets[5]}\n\n{ending}"


def saved_page():
    with open("show/Running order.txt") as file:
        return file.read()


assert run("settle", "show", "--save") == "Saved Running order.txt\n" and saved_page() == page

# A reader never sees part of a page while it's being replaced.
os.remove(f"show/{TRACKS}.txt")
new_page = run("print", "show")
saving = subprocess.Popen([os.environ["PROGRAM"], "settle", "show", "--save"], stdout=subprocess.DEVNULL)
while saving.poll() is None:
    assert saved_page() in (page, new_page)
assert saving.returncode == 0 and saved_page() == new_page != page
