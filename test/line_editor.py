"""Shows "line 1", and the next number for each key, after a delay that's exact to microseconds."""
import argparse
import os
import select
import time
import tty

parser = argparse.ArgumentParser()
parser.add_argument("delay", type=float, help="milliseconds of work for each key")
parser.add_argument("--clock", action="store_true", help="draw a clock while there's no key")
parser.add_argument("--first", default="", help="write this by itself as the work begins")
parser.add_argument("--writes", type=int, default=1, help="how often to write that, as it goes on")
options = parser.parse_args()


def work(milliseconds):
    end = time.perf_counter() + milliseconds / 1000
    while time.perf_counter() < end:
        pass


def draw(data):
    while data:
        data = data[os.write(1, data):]


tty.setraw(0)
first = options.first.encode()
draw(b"line 1")
for line in range(2, 99):
    while options.clock and not select.select([0], [], [], 0.13)[0]:
        draw(time.strftime("\r\t\t%X").encode())
    os.read(0, 1)
    for _ in range(options.writes):
        draw(first)
        work(options.delay / options.writes)
        while first.endswith(b"[6n") and os.read(0, 1) != b"R":
            pass  # It has asked where the cursor is, and waits for the answer.
    draw(b"\rline %d\x1b[?25h" % line)
