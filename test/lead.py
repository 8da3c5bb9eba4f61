#!/usr/bin/env python3
"""Times the cues of real processes, as their lights would get them."""
import os
import statistics
import subprocess
import time
from concurrent.futures import ThreadPoolExecutor
from datetime import datetime

PROGRAM = os.environ["PROGRAM"]


def play(folder, house, lead, until):
    """Returns each cue's beat, and how many seconds before that beat the cue came."""
    options = ["--house", house, "--sheet", "sheet", "--lead", f"{lead}s", "--until", str(until)]
    cues = []
    with subprocess.Popen([PROGRAM, "play", folder, *options], stdout=subprocess.PIPE) as process:
        for line in process.stdout:
            came = time.time()
            at, _, beat, *_ = line.decode().split()
            begins = datetime.fromisoformat(at.replace("Z", "+00:00")).timestamp()
            cues.append((int(beat), begins - came))
    assert process.returncode == 0, house
    return cues


def check(folder, house, lead, usable_lead, until):
    cues = play(folder, house, lead, until)
    beats, leads = [beat for beat, _ in cues], [early for _, early in cues]
    assert beats == sorted(set(beats)) and beats[-1] <= until, (house, beats)
    assert max(leads) <= lead, (house, max(leads))

    # A busy machine may delay some cues.
    typical = statistics.median(leads)
    assert usable_lead - 0.1 < typical <= usable_lead, (house, typical)
    print(f"{house} came {typical:.4f} s early")


def start(folder, *options):
    command = [PROGRAM, "start", folder, "--pattern", "a", "--require", "elm", *options]
    subprocess.run(command, check=True)


def main():
    with open("sheet", "w") as sheet:
        print("a: on off", file=sheet)

    # The usual notice lasts 1 s in the street. The lane has the most beats that a lead can span.
    start("street", "--tempo", "240")
    start("lane", "--tempo", "6000", "--notice", "10000")
    houses = [
        ("street", "oak", 0, 0, 24),
        ("street", "elm", 0.3, 0.3, 24),
        ("street", "ash", 2, 1, 24),
        ("lane", "fir", 5, 5, 1100),
    ]
    with ThreadPoolExecutor(len(houses)) as pool:
        list(pool.map(lambda house: check(*house), houses))


main()
