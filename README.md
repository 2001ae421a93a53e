# retouch

Repairs dust spots in raw film frames, in place, and saves only the pixels that it covers. Any
repair can be withdrawn later, and the repairs that depended on it are redone.

## Try it

Build it with `stet build`, which writes tmp/main, and put that on your PATH as `retouch`. Here the
frames are 4x2 gray pixels, so that `cat` can show them.

    mkdir reel
    printf aaaaaaaa > reel/1.raw; printf eXXeeXXe > reel/2.raw
    printf iiiiiiii > reel/3.raw; printf zzzzzzzz > reel/4.raw

    retouch reel init --width 4 --height 2 --format gray
    retouch reel cut 4               # frame 4 starts a new scene
    retouch reel repair 2:2x2+1+0    # repair 1: 2:2x2+1+0 from 1 and 3
    cat reel/2.raw                   # eeeeeeee
    retouch reel repair 3:1x1+1+0    # repair 2: 3:1x1+1+0 from 2
    retouch reel withdraw 1          # withdraws repair 1, and redoes repair 2
    cat reel/3.raw                   # iXiiiiii
    retouch reel withdraw --all

## Commands

| `retouch REEL …` | What it does |
|-|-|
| `init --width W --height H --format F` | Sets up a folder of frames |
| `repair SPOT...`, `repair --from FILE` | Fills each spot, in order, and gives each repair a number |
| `withdraw NUMBER...`, `withdraw --all` | Takes repairs back, and redoes the later ones that overlapped or borrowed from them |
| `cut FRAME...`, `uncut FRAME...` | Marks or unmarks the first frame of a scene, and redoes the repairs that this affects |
| `adopt FRAME... [--force]` | Takes each frame, as it is now, for its scan. Drops its repairs, and redoes all that depend on it |
| `list` | Shows the cuts and the repairs |
| `recover [--force]` | Rolls back a torn change. The other commands do that first by themselves, without force |

- **A frame** is a file whose name ends in its number and `.raw`, such as `scan.0086400.raw`. It has
  rows of pixels from the top down, with no header. The formats are `gray`, `gray16le`, `gray16be`,
  `rgb24`, `rgb48le`, `rgb48be`, `rgba`, `rgba64le` and `rgba64be`.
- **A spot** is `FRAME:WIDTHxHEIGHT+LEFT+TOP`. A file has one on each line, and `#` starts a comment.
  `--from` can be repeated, and the files' spots come after any on the command line.
  A spot is filled with the average of the frames before and after it, or with a copy of one if the
  other is missing or across a cut.
- **A command makes all of its change or none.** Commands on one reel take turns. After a crash, run
  `recover` before any other program reads or replaces the frames.
- **Recovery is refused** if a byte that it would overwrite is neither what it was before the torn
  change nor what that was writing. `recover --force` rolls back regardless, as a spot that a power
  cut has garbled needs, but never through a hard link. It spoils a new scan, so keep a copy first.
- **REEL/.retouch** holds the history and the only copy of the covered pixels. Keep it with the frames.
- **The exit code** is 1 if the command was refused or failed, 2 for a wrong option, and 3 if the work
  was done but its report couldn't be written.

Time and memory go by the spots, and not by the size of the frames. On 2,000 4K frames (sparse files)
with 100,000 repairs, one more repair or a simple withdrawal took under 0.1 s. Making all 100,000 at
once took 50 s, and withdrawing them 26 s and 1 GB, which is about seven times the covered pixels.
In `gray` it can be over twenty times. The time also grows with the square of the spots in one frame:
30,000 of them took 3 s.

## What's proved

**What a repair means.**

- A repair borrows only from the adjacent frames of its own scene. Nothing in another scene has any
  effect on a pixel, even through a chain of repairs.
- Each channel of a fill is the rounded average of its neighbors', and a pixel outside every spot
  keeps its value.
- In every format, bytes turn into pixels and back unchanged, and the same pixels always have the
  same bytes.

**What each command decides to write.** These hold for a command that succeeds, provided that it
finds the reel as its history says: the frames that it reads have what the standing repairs left on
the scans, and the saved pixels that it reads are the scans' own.

- The bytes that `repair`, `withdraw`, `cut` and `uncut` set out to write give the same frames as
  making just the standing repairs on the scans, in order, under the cuts that are now marked. They
  write only marked spots, and miss no pixel that has to change.
- Each adds or takes away just the repairs or the cuts that it's asked to. So after a withdrawal the
  frames are as if those repairs had never been made, and after `withdraw --all` they have the
  scans' own bytes.
- What's saved for a new repair is the scan's own pixels in its spot and no others, even where an
  earlier repair has covered them.

**What's done to the files.**

- A spot is read from its own place in its own frame's file. It's written there row for row, nothing
  else in the file is written, and the file is then synced. No frame is written, even by recovery,
  unless it was just found to have no other hard link.
- A repair's original pixels are saved before its change is begun. A later command saves its own
  under a new name. Cleaning up frees only what no standing repair needs, or what has that new name.
- `init` saves nothing unless it found no history and no saved pixels.
- A command takes the reel's lock before it reads the history, and doesn't go on until it has rolled
  back any journal that it finds there.
- A change writes no spot until a journal has been saved with the bytes that it read from all its
  spots. Its new history isn't saved until the writing has succeeded.
- A journal reads back as it was saved. Rolling back writes just its bytes, and keeps the journal
  until they're written.
- Without `--force`, a change writes no frame until every repaired spot in it has been read into a
  checksum that matched the saved one.

**Where the proofs stop.** Each is about one run of the program. That the next run finds what this
one left is only tested, and so is byte-for-byte restoration over a whole series of commands. The
proofs of what's written say nothing once another program has changed a pixel that's read. They
would also allow a command that always refused.

## What's only tested

- That series of commands leave the right frames, that valid commands are accepted, and that the
  reports and `list` name the right repairs. Random series are compared with a model that keeps whole
  frames, in every format and with gaps in the frame numbers. A script uses real 4K frames.
- That each format has the right channels and byte order, and that the file of saved pixels is
  written as its receipts say.
- That a crash leaves all of a change or none, and that recovery frees what's left over.
  Simulations try a kill, a power cut and a failing disk at the file operations of `init`, a repair,
  a withdrawal and a cut.
- That a change which is refused, or runs out of room, leaves nothing behind.
- That the checksum which is saved for a frame is the right one, also after `--force`.
- Commands that run at the same time, signals, symbolic links, finding the frames, and reading the
  command line.

Checksums on the history, the saved pixels and the repaired pixels are checked at run time, as is
each frame's size.
