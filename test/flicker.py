#!/usr/bin/env python3
"""Runs the built program on a 4K frame that flickers, with a matched spot as large as it can be."""
import random

from reel import pack_sizes, read, run, set_up

WIDTH, HEIGHT, PIXEL_SIZE = 4096, 3112, 3
FLICKER = (12, -20, 0)  # how much brighter each channel of frame 2 is
ROW_SIZE = WIDTH * PIXEL_SIZE

# The scenery has every level, so the flicker takes some of it past white and some past black.
scenery = random.Random(1).randbytes(HEIGHT * ROW_SIZE)
clean = bytearray(scenery)
for channel, change in enumerate(FLICKER):
    levels = bytes(min(max(level + change, 0), 255) for level in range(256))
    clean[channel::PIXEL_SIZE] = scenery[channel::PIXEL_SIZE].translate(levels)

# Dirt hides all but the outermost pixels.
dirty = bytearray(clean)
for y in range(1, HEIGHT - 1):
    start, end = y * ROW_SIZE + PIXEL_SIZE, (y + 1) * ROW_SIZE - PIXEL_SIZE
    dirty[start:end] = bytes(end - start)

set_up(WIDTH, HEIGHT, "rgb24", (1, 2, 3), lambda frame: dirty if frame == 2 else scenery)

# The frame comes back exactly, and the border isn't saved.
spot = f"2:{WIDTH - 2}x{HEIGHT - 2}+1+1"
assert run("repair", "--match", spot).stdout == f"repair 1: {spot} from 1 and 3, matched\n"
assert read(2) == clean
assert pack_sizes() == {"1": (WIDTH - 2) * (HEIGHT - 2) * PIXEL_SIZE}

assert run("cut", "3").stdout == f"redid repair 1: {spot} from 1, matched\n"
assert read(2) == clean

run("withdraw", "1")
assert read(2) == dirty
