#!/usr/bin/env python3
"""Runs a street of real processes on a real folder, while freezing and killing them at random."""
import glob
import json
import os
import random
import signal
import subprocess
import time
from datetime import datetime, timedelta

PROGRAM = os.environ["PROGRAM"]
NOTICE = 2
REQUIRED = ["elm", "oak"]
PHRASES = {
    "elm": {"twinkle": 4, "chase": 2},
    "oak": {"twinkle": 3, "chase": 4},
    "ash": {"twinkle": 5, "chase": 7},
    "fir": {"twinkle": 1, "chase": 9},
    "yew": {"twinkle": 1, "chase": 2},
}
LEADS = {"oak": "30ms", "yew": "400ms"}


def play(house):
    with open(f"{house}.out", "a") as out, open(f"{house}.log", "a") as log:
        command = [PROGRAM, "play", "street", "--house", house, "--sheet", house]
        command += ["--lead", LEADS[house]] if house in LEADS else []
        return subprocess.Popen(command, stdout=out, stderr=log)


def propose():
    """Starts a proposal of any kind, which the rules may not allow."""
    pattern = ["--pattern", random.choice(["twinkle", "chase"])]
    tempo = ["--tempo", str(random.choice([1200, 2000, 3000]))]
    newcomer = ["--require", random.choice(list(PHRASES))]
    release = ["--release", random.choice(list(PHRASES))]
    notice = ["--notice", str(random.randint(1, 3))]
    kinds = [pattern, tempo, pattern + tempo, newcomer, newcomer + pattern, release, notice]
    command = [PROGRAM, "propose", "street", *random.choice(kinds)]
    return subprocess.Popen(command, stdout=subprocess.DEVNULL, stderr=subprocess.DEVNULL)


def read_json(path):
    with open(path) as file:
        return json.load(file)


def parse_time(text):
    return datetime.fromisoformat(text.replace("Z", "+00:00"))


def agreed_changes():
    decisions = [read_json(path) for path in glob.glob("street/*.decision")]
    return {d["agreed"]["beat"]: d["agreed"]["change"] for d in decisions if "agreed" in d}


def model(house, beats):
    """Steps through the show a beat at a time, and returns what the house should print."""
    changes = agreed_changes()
    now = parse_time(read_json("street/show.json")["start"])
    pattern, tempo, played, cues = "twinkle", 1200, 0, []
    is_required = house in REQUIRED
    for beat in range(beats):
        if beat in changes:
            is_required |= house in changes[beat].get("require", [])
            is_required &= house not in changes[beat].get("release", [])
            if is_required and changes[beat].keys() & {"pattern", "tempo"}:
                assert played % PHRASES[house][pattern] == 0, (house, beat)
            tempo = changes[beat].get("tempo", tempo)
            if "pattern" in changes[beat]:
                pattern, played = changes[beat]["pattern"], 0
        lights = played % PHRASES[house][pattern]
        cues.append((now, f"{house} {beat} {tempo}bpm {pattern} {lights}"))
        now += timedelta(minutes=1) / tempo
        played += 1
    return cues


def check(house):
    with open(f"{house}.out") as out:
        lines = out.read().splitlines()
    beats = [int(line.split()[2]) for line in lines]
    assert beats and beats == sorted(set(beats)), f"{house} repeated a beat, or played none"
    expected = model(house, beats[-1] + 1)
    for line, beat in zip(lines, beats):
        at, rest = line.split(" ", 1)
        assert (parse_time(at), rest) == expected[beat], (line, expected[beat])
    assert beats[-1] >= max(agreed_changes()), f"{house} didn't reach the last change"


def check_rules():
    """Each agreed change has to have its notice, and an offer from every house that it needed."""
    required, notice = set(REQUIRED), NOTICE
    for path in sorted(glob.glob("street/*.decision")):
        stem, agreed = path.removesuffix(".decision"), read_json(path).get("agreed")
        if agreed:
            beat, change = agreed["beat"], agreed["change"]
            assert beat >= read_json(f"{stem}.proposal")["deadline"] + notice, path
            required = (required | set(change.get("require", []))) - set(change.get("release", []))
            notice = change.get("notice", notice)
            assert required, path
            for house in required:
                assert beat in read_json(f"{stem}.answer.{house}")["ready"], (path, house)


def disturb(houses, proposers):
    name = random.choice(list(houses))
    victim = random.choice([houses[name], *proposers[-1:]])
    action = random.random()
    if action < 0.4:
        # Changes that queue far ahead would have so much notice that no race could matter.
        if max(map(last_beat, houses.keys() - LEADS)) >= max(agreed_changes(), default=0):
            proposers.append(propose())
    elif action < 0.5:
        victim.send_signal(signal.SIGSTOP)
    elif action < 0.55:
        assert houses[name].poll() is None, f"{name} ended by itself"
        houses[name].kill()
        houses[name].wait()
        houses[name] = play(name)
    elif action < 0.62:
        for process in [*houses.values(), *proposers]:
            process.send_signal(signal.SIGCONT)


def last_beat(house):
    with open(f"{house}.out") as out:
        return max((int(line.split()[2]) for line in out if line.endswith("\n")), default=-1)


def main():
    for house, phrases in PHRASES.items():
        with open(house, "w") as sheet:
            for pattern, length in phrases.items():
                print(f"{pattern}:", *range(length), file=sheet)

    rules = ["--notice", str(NOTICE), "--answer-time", "150ms"]
    rules += [word for house in REQUIRED for word in ["--require", house]]
    opening = ["--pattern", "twinkle", "--tempo", "1200"]
    subprocess.run([PROGRAM, "start", "street", *opening, *rules], check=True)

    houses, proposers = {house: play(house) for house in PHRASES}, []
    try:
        end = time.monotonic() + 8
        while time.monotonic() < end:
            disturb(houses, proposers)
            time.sleep(random.random() * 0.04)

        for process in [*houses.values(), *proposers]:
            process.send_signal(signal.SIGCONT)
        assert all(process.wait(60) in (0, 1) for process in proposers)

        # Once the street is calm it has to agree, though a busy machine may miss some deadlines.
        assert any(propose().wait(60) == 0 for _ in range(50))
        end = time.monotonic() + 60
        while min(map(last_beat, houses)) < max(agreed_changes()) and time.monotonic() < end:
            time.sleep(0.1)
    finally:
        for process in [*houses.values(), *proposers]:
            process.kill()
            process.wait()

    for house in PHRASES:
        check(house)
    check_rules()
    print(len(agreed_changes()), "of", len(glob.glob("street/*.decision")), "changes were agreed")


main()
