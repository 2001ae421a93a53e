# retouch

Repairs dust spots in raw film frames, in place, and saves only the pixels that it covers. Any
repair can be withdrawn later, and the repairs that depended on it are redone.

## Try it

Build it with `stet build`, which writes tmp/main, and put that on your PATH as `retouch`. Here the
frames are 4x2 gray pixels, so that `cat` can show them.

    mkdir reel
    printf aaaaaaaa > reel/1.raw; printf eXXeeXXe > reel/2.raw
    printf iiiiiiii > reel/3.raw; printf zzzzzzzz > reel/4.raw

    retouch reel init --width 4 --height 2 --format gray
    retouch reel cut 4               # frame 4 starts a new scene
    retouch reel repair 2:2x2+1+0    # repair 1: 2:2x2+1+0 from 1 and 3
    cat reel/2.raw                   # eeeeeeee
    retouch reel repair 3:1x1+1+0    # repair 2: 3:1x1+1+0 from 2
    retouch reel withdraw 1          # withdraws repair 1, and redoes repair 2
    cat reel/3.raw                   # iXiiiiii
    retouch reel withdraw --all

## Commands

| `retouch REEL …` | What it does |
|-|-|
| `init --width W --height H --format F` | Sets up a folder of frames |
| `repair SPOT...`, `repair --from FILE` | Fills each spot, in order, and gives each repair a number |
| `withdraw NUMBER...`, `withdraw --all` | Takes repairs back, and redoes the later ones that overlapped or borrowed from them |
| `cut FRAME...`, `uncut FRAME...` | Marks or unmarks the first frame of a scene, and redoes the repairs that this affects |
| `list` | Shows the cuts and the repairs |
| `recover` | Rolls back a torn change. The other commands do that first by themselves |

- **A frame** is a file whose name ends in its number and `.raw`, such as `scan.0086400.raw`. It has
  rows of pixels from the top down, with no header. The formats are `gray`, `gray16le`, `gray16be`,
  `rgb24`, `rgb48le`, `rgb48be`, `rgba`, `rgba64le` and `rgba64be`.
- **A spot** is `FRAME:WIDTHxHEIGHT+LEFT+TOP`. A file has one on each line, and `#` starts a comment.
  A spot is filled with the average of the frames before and after it, or with a copy of one if the
  other is missing or across a cut.
- **A command makes all of its change or none.** Commands on one reel take turns. After a crash, run
  `recover` before any other program reads the frames.
- **REEL/.retouch** holds the history and the only copy of the covered pixels. Keep it with the frames.
- **The exit code** is 1 if the command was refused or failed, 2 for a wrong option, and 3 if the work
  was done but its report couldn't be written.

Time and memory go by the spots, and not by the size of the frames. On 2,000 4K frames (sparse files)
with 100,000 repairs, one more repair or a simple withdrawal took under 0.1 s. Making all 100,000 at
once took 50 s, and withdrawing them 26 s and 1 GB, which is about seven times the covered pixels.

## What's proved

These are about the pixels that are worked out in memory, given that reads return the right ones.

- A repair borrows only from the adjacent frames of its own scene. Nothing in another scene has any
  effect on a pixel, even through a chain of repairs.
- The pixels worked out for a spot are those of making the repairs one after another. Each channel
  of a fill is the rounded average of its neighbors', and a pixel outside every spot keeps its value.
- The plan for a withdrawal or a cut misses nothing: rewriting just the spots that it names, from the
  repairs that it names, gives the same frames as making only the remaining repairs on the scans.

These are about the files.

- Each write to a frame lies within the rectangle that's being written.
- A change writes no rectangle until a journal that lists it has been saved, and its new history
  isn't saved until the writing has succeeded. Recovery keeps the journal until it's written back.

## What's only tested

- That the commands join those parts up rightly: turning bytes into pixels and back, saving and
  finding the original pixels, and so restoring every frame byte for byte. Random sequences of
  commands are compared with a model that keeps whole frames, and a script uses real 4K frames.
- That the journal holds the right bytes and is synced, so that recovery works. Simulations try a
  kill, a power cut and a failing disk at the file operations of a repair, a withdrawal and a cut.
- Commands that run at the same time, signals, and reading the command line.

Checksums on the history, the saved pixels and the repaired pixels are checked at run time.
