#!/usr/bin/env python3
"""Holds real houses up as they print, by pausing their terminals as Ctrl-S does."""
import glob
import json
import os
import select
import subprocess
import termios
import time
from concurrent.futures import ThreadPoolExecutor
from contextlib import contextmanager
from datetime import datetime

PROGRAM = os.environ["PROGRAM"]


def lights(command):
    return subprocess.run([PROGRAM, *command.split()], capture_output=True, text=True)


def start(folder, options):
    assert lights(f"start {folder} --pattern twinkle {options}").returncode == 0


def write_by_hand(path, contents):
    with open(f"{path}.unfinished", "w") as file:
        json.dump(contents, file)
    os.rename(f"{path}.unfinished", path)


class Terminal:
    def __init__(self):
        screen, self.device = os.openpty()
        self.screen = open(screen, "rb", buffering=0)

    def pause(self):
        termios.tcflow(self.device, termios.TCOOFF)

    def resume(self):
        termios.tcflow(self.device, termios.TCOON)

    def read_line(self):
        return self.screen.readline().decode()

    def discard_lines(self):
        while select.select([self.screen], [], [], 0.02)[0]:
            self.read_line()


@contextmanager
def play(folder, options, stdout, stderr):
    command = [PROGRAM, "play", folder, "--house", "elm", "--sheet", "sheet", *options.split()]
    with subprocess.Popen(command, stdout=stdout, stderr=stderr) as process:
        try:
            yield process
        finally:
            process.kill()


def check_old_show_stays_out():
    start("street", "--tempo 600 --require elm --require oak --answer-time 200ms")
    terminal = Terminal()
    with play("street", "", terminal.device, subprocess.DEVNULL) as elm:
        terminal.read_line()
        assert lights("propose street --pattern chase").returncode == 1

        # Proposal 2 is open when elm is paused, and overdue when it goes on.
        deadline = int(lights("status street").stdout.split("now: beat ")[1].split(",")[0]) + 20
        proposal = {"change": {"tempo": 60}, "deadline": deadline, "within": 8}
        write_by_hand("street/000002.proposal", proposal)
        time.sleep(0.3)
        terminal.pause()
        time.sleep(2.5)

        for path in glob.glob("street/*"):
            os.remove(path)
        start("street", "--tempo 120 --require ash")
        terminal.resume()
        assert elm.wait(30) == 2

    assert os.listdir("street") == ["show.json"], os.listdir("street")
    assert lights("status street").returncode == 0


def check_skips_old_beats(folder, tempo, logs_to_terminal):
    start(folder, f"--tempo {tempo} --require elm")
    terminal = Terminal()
    log = terminal.device if logs_to_terminal else subprocess.DEVNULL
    with play(folder, "--lead 5s", terminal.device, log):
        terminal.read_line()
        terminal.pause()
        terminal.discard_lines()

        # A far change lets elm use all of its lead, so many cues are due at once.
        change = {"agreed": {"beat": 1000, "change": {"pattern": "chase"}}}
        write_by_hand(f"{folder}/000001.decision", change)
        time.sleep(6)
        resumed = time.time()
        terminal.resume()

        over, allowed = [], 1
        while True:
            line = terminal.read_line()
            if line.startswith("elm:"):
                if "agreed" in line and not over:
                    allowed = 0  # This is the line that it was writing.
                continue
            begins = datetime.fromisoformat(line.split()[0].replace("Z", "+00:00")).timestamp()
            if begins + 60 / tempo > resumed:
                break
            over.append(line)

    assert len(over) <= allowed, over


def main():
    with open("sheet", "w") as sheet:
        print("twinkle: red green red green\nchase: porch eaves", file=sheet)

    with ThreadPoolExecutor(4) as pool:
        checks = [
            pool.submit(check_old_show_stays_out),
            pool.submit(check_skips_old_beats, "lane", 120, logs_to_terminal=False),
            pool.submit(check_skips_old_beats, "road", 600, logs_to_terminal=False),
            pool.submit(check_skips_old_beats, "mews", 120, logs_to_terminal=True),
        ]
    for check in checks:
        check.result()


main()
