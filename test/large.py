#!/usr/bin/env python3
"""Renumbers 10,000 untitled tracks and their notes with $PROGRAM, killing it part of the way."""
import os
import subprocess
import time

COUNT = 10_000
PROGRAM = os.environ["PROGRAM"]


def parked_count():
    return sum("~." in name for name in os.listdir("show"))


def kill_when(is_time):
    process = subprocess.Popen([PROGRAM, "settle", "show"], stdout=subprocess.DEVNULL)
    while process.poll() is None and not is_time():
        time.sleep(0.001)
    process.kill()
    process.wait()


def run(command):
    return subprocess.run([PROGRAM, command, "show"], check=True, capture_output=True, text=True).stdout


os.mkdir("show")
for number in range(1, COUNT + 1):
    for extension in ("mp3", "txt"):
        with open(f"show/{number:05}.{extension}", "w") as file:
            file.write(f"Dancers: Ava\nCostume: {number}\n")
assert run("settle") == ""

# With the last track first, every file needs a name that another one holds.
os.rename(f"show/{COUNT}.mp3", "show/0.mp3")
kill_when(lambda: parked_count() > 0)
kill_when(lambda: os.path.exists("show/00100.mp3") and parked_count() > COUNT)
run("settle")

assert len([name for name in os.listdir("show") if not name.startswith(".")]) == 2 * COUNT
for number, origin in enumerate([COUNT, *range(1, COUNT)], start=1):
    for extension in ("mp3", "txt"):
        with open(f"show/{number:05}.{extension}") as file:
            assert file.read().endswith(f": {origin}\n"), (number, extension)
assert run("print").count("Quick change for Ava") == COUNT - 1

# Every track loses its extension, in the reverse order, and as many other files are left out.
for number in range(1, COUNT + 1):
    os.rename(f"show/{number:05}.mp3", f"show/{COUNT + 1 - number}")
    open(f"show/{number:05} Video.webm", "w").close()
kill_when(lambda: os.path.exists("show/00100.mp3"))
run("settle")

for number, origin in enumerate(reversed([COUNT, *range(1, COUNT)]), start=1):
    for extension in ("mp3", "txt"):
        with open(f"show/{number:05}.{extension}") as file:
            assert file.read().endswith(f": {origin}\n"), (number, extension)
assert run("print").count("Not in the running order") == COUNT
