"""A one-line editor with a known delay, for the scripts here to measure."""
import argparse
import os
import termios
import time
import tty

parser = argparse.ArgumentParser()
parser.add_argument("--delay", type=float, default=0, help="milliseconds before each redraw")
parser.add_argument("--stall", type=float, default=0, help="milliseconds to freeze at the first key")
parser.add_argument("--batch", action="store_true", help="redraw once for all the waiting keys")
parser.add_argument("--echo", action="store_true", help="keep switching the terminal's echo on")
parser.add_argument("--mute", action="store_true", help="draw nothing for any key")
parser.add_argument("--padding", type=int, default=0, help="bytes to add to each redraw")
options = parser.parse_args()


def switch_echo_on():
    modes = termios.tcgetattr(0)
    modes[3] |= termios.ECHO
    termios.tcsetattr(0, termios.TCSANOW, modes)


def draw(data):
    while data:
        data = data[os.write(1, data):]


tty.setraw(0)
if options.echo:
    switch_echo_on()
draw(b"> ")

is_first = True
while keys := os.read(0, 4096 if options.batch else 1):
    time.sleep((options.delay + (options.stall if is_first else 0)) / 1000)
    is_first = False
    if options.echo:
        switch_echo_on()
    if not options.mute:
        draw(b"\x1b[0m" * (options.padding // 4) + keys.replace(b"\x7f", b"\b \b"))
