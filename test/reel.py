"""What the scripts share: a folder of frames named reel, and the built program to run on it."""
import os
import subprocess

COMMAND = [os.environ["PROGRAM"], "reel"]


def run(*arguments, check=True):
    return subprocess.run([*COMMAND, *arguments], check=check, capture_output=True, text=True)


def start(*arguments):
    return subprocess.Popen([*COMMAND, *arguments], stdout=subprocess.DEVNULL)


def read(frame, size=-1):
    with open(f"reel/{frame}.raw", "rb") as file:
        return file.read(size)


def write(frame, pixels):
    with open(f"reel/{frame}.raw", "wb") as file:
        file.write(pixels)


def set_up(width, height, pixel_format, frames, scan):
    """Writes scan(frame) for each of the frames, and runs init."""
    os.mkdir("reel")
    for frame in frames:
        write(frame, scan(frame))
    run("init", f"--width={width}", f"--height={height}", f"--format={pixel_format}")


def pack_sizes():
    """The size of each file of saved pixels, by its name."""
    return {entry.name: entry.stat().st_size for entry in os.scandir("reel/.retouch/originals")}


def interrupt(arguments, frame, signal_number):
    """Signals the command once the frame's start has changed. Returns whether that ended it."""
    before = read(frame, 64)
    process = start(*arguments)
    while process.poll() is None and read(frame, 64) == before:
        pass
    process.send_signal(signal_number)
    return process.wait() == -signal_number
