#!/usr/bin/env python3
"""Runs the built program on 2,000 frames, with real signals during a rollback."""
import re
import signal

from reel import interrupt, read, run, set_up, write

DUSTY = range(2, 2000)
REPAIR = ["repair", "2-1999:4x2+0+0"]

set_up(4, 2, "gray", range(1, 2001), lambda frame: b"XXXXXXXX" if frame in DUSTY else b"aaaaaaaa")

for arguments, signal_number in [
    (["recover"], signal.SIGINT),
    (["list"], signal.SIGTERM),
    (["recover", "--force"], signal.SIGHUP),
]:
    interrupt(REPAIR, 1500, signal.SIGKILL)
    if read(1999) != b"XXXXXXXX":
        print("the kill came too late")
        run("withdraw", "--all")
    elif not interrupt(arguments, 2, signal_number):
        print("the signal came too late")
    torn = sum(read(frame) != b"XXXXXXXX" for frame in DUSTY)
    assert torn == 0, f"{arguments} left {torn} frames torn"

# A refusal names every frame, however long that makes it.
run(*REPAIR)
for frame in DUSTY:
    write(frame, b"NNNNNNNN")
refusal = run("withdraw", "--all", check=False)
assert re.findall(r"frame (\d+)", refusal.stderr) == [str(frame) for frame in DUSTY]
assert refusal.returncode == 1 and "--force" in refusal.stderr
