#!/usr/bin/env python3
"""Runs the built program on a 4K frame that flickers, with a matched spot as large as it can be."""
import os
import random
import subprocess

WIDTH, HEIGHT, PIXEL_SIZE = 4096, 3112, 3
FLICKER = (12, -20, 0)  # how much brighter each channel of frame 2 is
ROW_SIZE = WIDTH * PIXEL_SIZE


def run(*arguments):
    command = [os.environ["PROGRAM"], "reel", *arguments]
    return subprocess.run(command, check=True, capture_output=True, text=True).stdout


def second_frame():
    with open("reel/2.raw", "rb") as file:
        return file.read()


# The scenery has every level, so the flicker takes some of it past white and some past black.
scenery = random.Random(1).randbytes(HEIGHT * ROW_SIZE)
clean = bytearray(scenery)
for channel, change in enumerate(FLICKER):
    levels = bytes(min(max(level + change, 0), 255) for level in range(256))
    clean[channel::PIXEL_SIZE] = scenery[channel::PIXEL_SIZE].translate(levels)

# Dirt hides all but the outermost pixels.
dirty = bytearray(clean)
for y in range(1, HEIGHT - 1):
    start, end = y * ROW_SIZE + PIXEL_SIZE, (y + 1) * ROW_SIZE - PIXEL_SIZE
    dirty[start:end] = bytes(end - start)

os.mkdir("reel")
for frame, pixels in (1, scenery), (2, dirty), (3, scenery):
    with open(f"reel/{frame}.raw", "wb") as file:
        file.write(pixels)
run("init", f"--width={WIDTH}", f"--height={HEIGHT}", "--format=rgb24")

# The frame comes back exactly, and the border isn't saved.
spot = f"2:{WIDTH - 2}x{HEIGHT - 2}+1+1"
assert run("repair", "--match", spot) == f"repair 1: {spot} from 1 and 3, matched\n"
assert second_frame() == clean
assert os.path.getsize("reel/.retouch/originals/1") == (WIDTH - 2) * (HEIGHT - 2) * PIXEL_SIZE

assert run("cut", "3") == f"redid repair 1: {spot} from 1, matched\n"
assert second_frame() == clean

run("withdraw", "1")
assert second_frame() == dirty
