#!/usr/bin/env python3
"""Runs the built program on 4K frames, with real signals and with several runs at once."""
import hashlib
import random
import signal

from reel import interrupt, pack_sizes, read, run, set_up, start, write

WIDTH, HEIGHT, PIXEL_SIZE, FRAMES = 4096, 3112, 6, 4
rng = random.Random(1)


def digests():
    return [hashlib.sha1(read(frame)).digest() for frame in range(FRAMES)]


def random_scan():
    return rng.randbytes(WIDTH * HEIGHT * PIXEL_SIZE)


def random_spot():
    size = f"{rng.randint(1, 40)}x{rng.randint(1, 40)}"
    return f"{rng.randrange(FRAMES)}:{size}+{rng.randrange(1000)}+{rng.randrange(1000)}"


set_up(WIDTH, HEIGHT, "rgb48le", range(FRAMES), lambda _: random_scan())
scans = digests()

# Four restorers at once lose no repair, and little is saved.
restorers = [start("repair", *[random_spot() for _ in range(500)]) for _ in range(4)]
assert [process.wait() for process in restorers] == [0] * 4
spots = [line.split()[2] for line in run("list").stdout.splitlines()[1:]]
assert len(spots) == 2000
saved = sum(pack_sizes().values())
sizes = [spot.split(":")[1].split("+")[0].split("x") for spot in spots]
assert saved == sum(int(width) * int(height) * PIXEL_SIZE for width, height in sizes)

# Withdrawing the oldest repairs is the same as making only the others.
assert "redid" in run("withdraw", *map(str, range(1, 501))).stdout
withdrawn = digests()
run("withdraw", "--all")
assert digests() == scans
run("repair", *spots[500:])
assert digests() == withdrawn
run("withdraw", "--all")

# Adopting a new scan is the same as making only the other frames' repairs, beside that scan.
run("repair", *spots)
write(1, random_scan())
scans[1] = digests()[1]
run("adopt", "1")
adopted = digests()
run("withdraw", "--all")
assert digests() == scans
run("repair", *[spot for spot in spots if not spot.startswith("1:")])
assert digests() == adopted
run("withdraw", "--all")

# The largest spot is a whole frame. SIGTERM lets such a repair finish.
whole_frames = [f"{frame}:{WIDTH}x{HEIGHT}+0+0" for frame in (0, 2)]
interrupt(["repair", *whole_frames], 0, signal.SIGTERM)
repaired = digests()
assert [a != b for a, b in zip(repaired, scans)] == [True, False, True, False]
assert run("recover").stderr == ""

# SIGKILL tears a withdrawal, unless it comes too late, and recovery rolls that back.
interrupt(["withdraw", "--all"], 0, signal.SIGKILL)
was_torn = "rolled back" in run("recover").stderr
print("the kill tore the withdrawal" if was_torn else "the kill came too late")
assert digests() == (repaired if was_torn else scans)
run("withdraw", "--all")
assert digests() == scans
assert pack_sizes() == {}
