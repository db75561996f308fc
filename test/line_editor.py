"""Shows "line 1", and the next number for each key, after a delay that's exact to microseconds."""
import argparse
import os
import select
import time
import tty

parser = argparse.ArgumentParser()
parser.add_argument("delay", type=float, help="milliseconds of work for each key")
parser.add_argument("--clock", action="store_true", help="draw a clock while there's no key")
parser.add_argument("--first", default="", help="write this by itself as the work begins")
options = parser.parse_args()

tty.setraw(0)
os.write(1, b"line 1")
for line in range(2, 99):
    while options.clock and not select.select([0], [], [], 0.13)[0]:
        os.write(1, time.strftime("\r\t\t%X").encode())
    os.read(0, 1)
    end = time.perf_counter() + options.delay / 1000
    if options.first:
        os.write(1, options.first.encode())
    while time.perf_counter() < end:
        pass
    os.write(1, b"\rline %d\x1b[?25h" % line)
