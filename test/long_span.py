#!/usr/bin/env python3
"""Runs the built program on a pan of 12 pixels a frame, with a hair that stays for 200 frames."""
import random

from reel import pack_sizes, read, run, set_up

WIDTH, HEIGHT, PIXEL_SIZE = 4096, 16, 6
FIRST, LAST, DX = 1, 200, -12
LEFT, TOP, HAIR_WIDTH, HAIR_HEIGHT = 2000, 3, 3, 10
FRAMES = range(LAST + 2)

rng = random.Random(1)
scenery = [rng.randbytes((WIDTH - DX * len(FRAMES)) * PIXEL_SIZE) for _ in range(HEIGHT)]


def clean(frame):
    start = -DX * frame * PIXEL_SIZE
    return b"".join(row[start:start + WIDTH * PIXEL_SIZE] for row in scenery)


def scanned(frame):
    pixels = bytearray(clean(frame))
    if FIRST <= frame <= LAST:
        for y in range(TOP, TOP + HAIR_HEIGHT):
            start = (y * WIDTH + LEFT) * PIXEL_SIZE
            pixels[start:start + HAIR_WIDTH * PIXEL_SIZE] = bytes(HAIR_WIDTH * PIXEL_SIZE)
    return pixels


def expect_frames(expected):
    for frame in FRAMES:
        assert read(frame) == expected(frame), frame


def lenders(frame):
    """What's behind the hair is only in a lender for as long as the pan keeps it in the picture."""
    return " and ".join(
        str(lender)
        for lender in (FIRST - 1, LAST + 1)
        if 0 <= LEFT + (lender - frame) * DX <= WIDTH - HAIR_WIDTH
    )


set_up(WIDTH, HEIGHT, "rgb48le", FRAMES, scanned)

# The picture comes back exactly, and only the hair's own pixels are saved.
spot = f"{HAIR_WIDTH}x{HAIR_HEIGHT}+{LEFT}+{TOP}@{DX},0"
assert run("repair", f"{FIRST}-{LAST}:{spot}").stdout.splitlines() == [
    f"repair 1: {frame}:{spot} from {lenders(frame)}" for frame in range(FIRST, LAST + 1)
]
assert [lenders(frame) for frame in (FIRST, 100, LAST)] == ["0", "0 and 201", "201"]
expect_frames(clean)
assert pack_sizes() == {"1": 200 * HAIR_WIDTH * HAIR_HEIGHT * PIXEL_SIZE}

# Each side of a cut has its own lender, which shows the same picture.
redone = run("cut", "100").stdout.count("redid")
assert redone == sum("and" in lenders(f) for f in range(FIRST, LAST + 1))
expect_frames(clean)

run("withdraw", "1")
expect_frames(scanned)
