#!/usr/bin/env python3
"""Runs the built program on 2,000 frames, with real signals during a rollback."""
import os
import re
import signal
import subprocess

COMMAND = [os.environ["PROGRAM"], "reel"]
DUSTY = range(2, 2000)
REPAIR = ["repair", "2-1999:4x2+0+0"]


def read(frame):
    with open(f"reel/{frame}.raw") as file:
        return file.read()


def write(frame, pixels):
    with open(f"reel/{frame}.raw", "w") as file:
        file.write(pixels)


def interrupt(arguments, frame, signal_number):
    """Sends the signal once the frame has changed, and returns whether that ended the command."""
    before = read(frame)
    process = subprocess.Popen(COMMAND + arguments, stdout=subprocess.DEVNULL)
    while process.poll() is None and read(frame) == before:
        pass
    process.send_signal(signal_number)
    return process.wait() == -signal_number


os.mkdir("reel")
for frame in range(1, 2001):
    write(frame, "XXXXXXXX" if frame in DUSTY else "aaaaaaaa")
subprocess.run(COMMAND + ["init", "--width=4", "--height=2", "--format=gray"], check=True)

for arguments, signal_number in [
    (["recover"], signal.SIGINT),
    (["list"], signal.SIGTERM),
    (["recover", "--force"], signal.SIGHUP),
]:
    interrupt(REPAIR, 1500, signal.SIGKILL)
    if read(1999) != "XXXXXXXX":
        print("the kill came too late")
        subprocess.run(COMMAND + ["withdraw", "--all"], check=True, capture_output=True)
    elif not interrupt(arguments, 2, signal_number):
        print("the signal came too late")
    torn = sum(read(frame) != "XXXXXXXX" for frame in DUSTY)
    assert torn == 0, f"{arguments} left {torn} frames torn"

# A refusal names every frame, however long that makes it.
subprocess.run(COMMAND + REPAIR, check=True, capture_output=True)
for frame in DUSTY:
    write(frame, "NNNNNNNN")
refusal = subprocess.run(COMMAND + ["withdraw", "--all"], capture_output=True, text=True)
assert re.findall(r"frame (\d+)", refusal.stderr) == [str(frame) for frame in DUSTY]
assert refusal.returncode == 1 and "--force" in refusal.stderr
