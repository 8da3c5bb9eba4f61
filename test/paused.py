#!/usr/bin/env python3
"""Holds real houses up as they print, by pausing their terminals as Ctrl-S does."""
import glob
import os
import subprocess
import termios
import time
from contextlib import contextmanager

PROGRAM = os.environ["PROGRAM"]


def lights(command):
    return subprocess.run([PROGRAM, *command.split()], capture_output=True, text=True)


def start(folder, options):
    assert lights(f"start {folder} --pattern twinkle {options}").returncode == 0


class Terminal:
    def __init__(self):
        screen, self.device = os.openpty()
        self.screen = open(screen)

    def pause(self):
        termios.tcflow(self.device, termios.TCOOFF)

    def resume(self):
        termios.tcflow(self.device, termios.TCOON)

    def read_line(self):
        return self.screen.readline()


@contextmanager
def play(folder, options, stdout, stderr):
    command = [PROGRAM, "play", folder, "--house", "elm", "--sheet", "sheet", *options.split()]
    with subprocess.Popen(command, stdout=stdout, stderr=stderr) as process:
        try:
            yield process
        finally:
            process.kill()


def check_old_show_stays_out():
    start("street", "--tempo 600 --require elm --require oak --answer-time 200ms")
    terminal = Terminal()
    with play("street", "", terminal.device, subprocess.DEVNULL) as elm:
        terminal.read_line()
        assert lights("propose street --pattern chase").returncode == 1

        # Proposal 2 is open when elm is paused, and overdue when it goes on.
        deadline = int(lights("status street").stdout.split("now: beat ")[1].split(",")[0]) + 20
        with open("proposal", "w") as proposal:
            print(f'{{"change":{{"tempo":60}},"deadline":{deadline},"within":8}}', file=proposal)
        os.rename("proposal", "street/000002.proposal")
        time.sleep(0.3)
        terminal.pause()
        time.sleep(2.5)

        for path in glob.glob("street/*"):
            os.remove(path)
        start("street", "--tempo 120 --require ash")
        terminal.resume()
        assert elm.wait(30) == 2

    assert os.listdir("street") == ["show.json"], os.listdir("street")
    assert lights("status street").returncode == 0


def main():
    with open("sheet", "w") as sheet:
        print("twinkle: red green red green\nchase: porch eaves", file=sheet)

    check_old_show_stays_out()


main()
