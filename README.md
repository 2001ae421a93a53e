# retouch

`retouch` is a Linux command that repairs dust and scratches in scanned film, for a laboratory that
can't afford a second copy of every frame. You mark a spot, and it fills that spot from the
neighboring frames of the same scene. It patches the frame's file in place, and saves only the pixels
that it covers. You can withdraw any repair later, and the repairs that depended on it are redone.

## Try it

Build the program and put it on your PATH, and then go to an empty folder.

    stet build
    mkdir -p tmp/bin && cp tmp/main tmp/bin/retouch && PATH="$PWD/tmp/bin:$PATH"
    cd "$(mktemp -d)"

A reel is a folder with one file for each frame. These frames are 4x2 gray pixels, so that `cat` can
show them, and the Xs are dust. The spot `2:2x2+1+0` is on frame 2, is 2 pixels wide and 2 high, and
starts in column 1 of row 0.

    mkdir reel
    printf aaaaaaaa > reel/1.raw; printf eXXeeXXe > reel/2.raw
    printf iiiiiiii > reel/3.raw; printf zzzzzzzz > reel/4.raw

    retouch reel init --width 4 --height 2 --format gray
    retouch reel cut 4               # frame 4 starts a new scene
    retouch reel repair 2:2x2+1+0    # repair 1: 2:2x2+1+0 from 1 and 3
    cat reel/2.raw                   # eeeeeeee
    retouch reel repair 3:1x1+1+0    # repair 2: 3:1x1+1+0 from 2
    retouch reel withdraw 1          # withdraws repair 1, and redoes repair 2
    cat reel/3.raw                   # iXiiiiii
    retouch reel withdraw --all
    cat reel/2.raw                   # eXXeeXXe, as it was scanned

Dirt that stays for several frames is marked as a span. Here a hair covers the fourth pixel of frames
2 and 3, while the picture behind it moves right by one pixel with each frame.

    mkdir pan
    printf DEFGHIJK > pan/1.raw; printf CDE#GHIJ > pan/2.raw
    printf BCD#FGHI > pan/3.raw; printf ABCDEFGH > pan/4.raw

    retouch pan init --width 8 --height 1 --format gray
    retouch pan repair 2-3:1x1+3+0@1,0    # repair 1: 2:1x1+3+0@1,0 from 1 and 4
                                          # repair 1: 3:1x1+3+0@1,0 from 1 and 4
    cat pan/2.raw                         # CDEFGHIJ
    cat pan/3.raw                         # BCDEFGHI

Old film flickers, and a plain fill then shows as a patch. `--match` gives it its frame's brightness.
Here frame 2 is three levels brighter than its neighbors.

    mkdir dim
    printf ABCD > dim/1.raw; printf D#FG > dim/2.raw; printf ABCD > dim/3.raw

    retouch dim init --width 4 --height 1 --format gray
    retouch dim repair --match 2:1x1+1+0    # repair 1: 2:1x1+1+0 from 1 and 3, matched
    cat dim/2.raw                           # DEFG, where a plain fill gives DBFG

## Commands

| `retouch REEL …` | What it does |
|-|-|
| `init --width W --height H --format F` | Sets up a folder of frames |
| `repair [--match] SPOT...`, `repair [--match] --from FILE` | Fills each spot, in order, and gives each repair a number |
| `withdraw NUMBER...`, `withdraw --all` | Takes repairs back on all their frames, and redoes the later ones that overlapped, borrowed from or were matched to them |
| `cut FRAME...`, `uncut FRAME...` | Marks or unmarks the first frame of a scene, and redoes the repairs that this affects |
| `adopt FRAME... [--force]` | Takes each frame, as it is now, for its scan. Drops it from its repairs, and redoes all that depend on it |
| `list` | Shows the cuts and the repairs |
| `recover [--force]` | Rolls back a torn change. The other commands do that first by themselves, without force. `--force` also accepts an older history |

- **A frame** is a file whose name ends in its number and `.raw`, such as `scan.0086400.raw`. It has
  rows of pixels from the top down, with no header. The formats are `gray`, `gray16le`, `gray16be`,
  `rgb24`, `rgb48le`, `rgb48be`, `rgba`, `rgba64le` and `rgba64be`.
- **A spot** is `FIRST[-LAST]:WIDTHxHEIGHT+LEFT+TOP[@DX,DY]`. It covers the same rectangle on each
  frame from FIRST to LAST, its span. Behind it the picture moves DX pixels right and DY down with
  each frame, and both may be negative. A file has one spot on each line, and `#` starts a comment.
  `--from` can be repeated, and the files' spots come after any on the command line.
- **A fill** comes from two lenders, the frames just before and after the span, and each is read
  where the motion takes the rectangle. The nearer one counts for more, so that a fade stays smooth.
  A frame doesn't use a lender that's missing, is across a cut, or doesn't have all of the shifted
  rectangle. With one lender the fill is a copy, and with none the command is refused.
- **`--match`** applies to every spot of its command, also those from files. A spot's border is the
  pixels that touch it from outside, corners included. One counts if it's inside the picture, and so
  is its shifted place in each lender that's used. The correction is the median of how much brighter
  those pixels are than a plain fill would make them: the higher of two middle values, or 0 if none
  counts. It's added to the plain fill, which stops at black and at white. Each channel has its own,
  alpha too, and so does each frame of a span. The repair stays matched for as long as it stands,
  and each line that names its lenders ends with `, matched`.
- **A span is one repair** with one number, and reports give it a line for each frame concerned.
  It's redone frame by frame.
- **A command makes all of its change or none.** Commands on one reel take turns. A crash can leave a
  change torn, which means half written, so run `recover` before any other program reads or replaces
  the frames. SIGINT, SIGTERM and SIGHUP wait until a change or a rollback has finished.
- **Recovery is refused** if a byte that it would overwrite is neither what it was before the torn
  change nor what that was writing. `recover --force` rolls back regardless, as a spot that a power
  cut has garbled needs, but never through a hard link. It spoils a new scan, so keep a copy first.
- **A command is refused** if another program has changed the repaired pixels of a frame that it would
  write. `withdraw --force` overwrites them. This refusal, recovery's and `adopt`'s each name all the
  frames at fault and no others, in rising order, as in `frame 4, frame 5`.
- **REEL/.retouch** holds the history and the only copy of the covered pixels, which are the originals.
  It also has an empty .stamp file for each `repair` command whose pixels are saved. Keep it with the
  frames.
- **The exit code** is 1 if the command was refused or failed, 2 for a wrong option, and 3 if the work
  was done but its report couldn't be written.

## Scanning a frame again

1. If a command has crashed, run `recover`.
2. Replace the frame's file, while no command is running.
3. Run `adopt` with every frame that you replaced. Their repairs are dropped, and those that borrow
   from them are redone. A span keeps its other frames, and its lenders. From then on, withdrawing
   goes back to the new scans.

`adopt` begins by syncing those frames and their folder, so a power cut can't bring an old frame back.
If that fails, it changes nothing. Copy the scan into place again before you retry, since Linux may
report a lost write only once.

If you replaced a frame first and recovery is refused, copy the new scan elsewhere, run
`recover --force`, copy it back, and adopt it.

`adopt` refuses a frame whose spots all still hold what its repairs left, since a typing mistake
would lose the originals. It also refuses one for which it can't tell, as "Limits" explains. `--force`
lifts those two refusals, and no other. That's also how to give up repairs whose saved pixels are
lost: name all their frames, which keep the fills for good.

## Restoring the history from a backup

If REEL/.retouch/history is lost, put back your newest copy, and leave the rest of .retouch as it is.
While pixels are still saved for a repair that was made after that copy was written, every command is
refused. Find a newer history, or run `recover --force`, which accepts this one and frees those pixels,
so their fills stay for good. What a killed or failed repair left needs no force.

## Limits

**Marking spots**

- You give motion by hand. `retouch` doesn't measure it, or check it against the picture.
- A lone CR doesn't end a line in a file of spots. If such a file begins with a comment, it repairs
  nothing, and the command still exits with 0.

**Other programs' writes**

- A change to pixels that a repair borrowed, or to a matched spot's border, isn't noticed. Until you
  adopt that frame, a withdrawal may not give the same frames as if the repair had never been made.
- Paint on a lender's repaired spot, even from before it was borrowed, or on a matched border, can
  change a standing repair at a withdrawal. That change isn't reported.
- A write during a command isn't noticed. A program that runs under `flock REEL` takes its turn
  instead. That lock is on the reel's folder, so on a network disk it may only hold on one machine.
- A new scan isn't noticed if its bytes in the spots happen to match what a repair or a torn change
  could have left.

**Adopting**

- One changed pixel in one spot makes a frame pass for a new scan, and so does swapping two frames'
  names. A plain `adopt` then gives up all of that frame's originals, and its fills stay for good.
- `adopt` can't tell what a frame's repairs left if `withdraw --force` wrote only some spots of that
  changed frame, when a lender or a border that they depend on had changed too, or couldn't be read.
  Even a new scan of that frame then needs `--force`, until one command has redone or withdrawn all
  of its spots.

**Lost frames**

- A deleted frame stops its span's withdrawal on all its frames, even with `--force`. Put a new scan
  or a blank file of the right size in its place, adopt that frame, and then withdraw the span.
  Any repair that borrows from that frame is redone from the file that you put there.
- A frame that's cut short while a change to it is torn stops every command, even `recover --force`.
  Bring the file back to its size, as with `truncate -s BYTES`, and run `recover --force`. Its lost
  pixels stay lost, so then replace it with a new scan, and adopt that.

**Saved pixels**

- Saved pixels get the permissions that the umask gives, and not those of their frame.
- A folder with files in it in REEL/.retouch/originals, such as a file server's .AppleDouble, stops
  saved pixels from being freed, with a warning. Remove that folder, and run `recover`.

**A restored history**

- If the backup was taken during a change, `recover --force` also rolls that change back, whatever
  its frames hold now.
- A later withdrawal, cut, uncut or adoption isn't noticed, and nor is a later repair whose pixels
  have been freed. The frames that it wrote look as if another program had changed them, so they can
  pass for new scans.
- A change that was torn when the history was lost isn't noticed, and can't be rolled back. If it
  was a repair, its saved pixels are freed as any killed repair's are.
- Just one later `repair` command passes for a killed one if an earlier build ran it, or if its .stamp
  file is lost too. Its pixels are then freed.
- A repair made after `recover --force` accepted an older history isn't noticed if you then go back
  to a history that had already used its number.

**Earlier builds**

- An earlier build calls a history damaged once this one has saved it.
- A change that a build without `recover --force` left torn is rolled back whatever the frames hold,
  since its journal doesn't say what it was writing.
- An earlier build's forced withdrawal left no record of what `adopt` can't tell, so after one of
  those the frame can pass for a new scan.

**Time, memory and disk**

- Time and memory go by the spots, and not by the size of the frames. On 2,000 4K frames (sparse
  files) with 100,000 repairs, one more repair, a simple withdrawal or adopting a frame took under
  0.1 s. Making all 100,000 at once took 12 s. Withdrawing them took 7 s and 0.8 GB, which is about
  six times the covered pixels in `rgb48le`. In `gray` it can be over twenty times.
- The time also grows with the square of the spots in one frame, and 30,000 of them took 3 s.
- Each frame of a span costs about what a single spot does: a span of 200 frames and 200 single spots
  both took 0.25 s. Matched spots take about the same memory as plain ones, and less than twice the
  time.
- Withdrawing a speck can take as much memory as the repairs under it. One of 3x3 pixels took 4.2 GB,
  inside a 200x600 hair that had been repaired frame by frame on 2,000 `rgb48le` frames.
- Every change, even a withdrawal, needs free room for the history and twice the pixels that it
  overwrites. Without that it fails, and changes nothing.

## What's proved

`stet prove` checks the statements in this section for every input, apart from those that say that
they're only tested.

**What a repair means.** These hold for every fill.

- A repair never borrows from a frame of its own span, from outside the picture or across a cut.
  Nothing in another scene has any effect on a pixel, even through a chain of repairs.
- Each frame of a repair reads the rectangle where the motion takes it, in the frames just before
  and after the span. It uses each of those that's in the reel and in its scene, and has all of
  that rectangle.
- Each channel of a plain fill is the average of its lenders', each weighted by how far away the
  other is, with halves rounded up. It's never brighter than both, or darker than both. A pixel
  outside every spot keeps its value.
- Each channel of a matched fill is the plain one plus its correction, the median difference over
  the border pixels that count. The border and the lenders are read as earlier repairs left them.
- A matched fill never wraps around: it stops at 0 and at the format's largest value. Where the
  border already agrees with the lenders, it's the same as a plain one.
- In every format, bytes turn into pixels and back unchanged, and the same pixels always have the
  same bytes.

**What each command decides to write.** These hold for a command that succeeds, provided that it
finds the reel as its history says: the frames that it reads have what the standing repairs left on
the scans, and the saved pixels that it reads are the scans' own. A frame that's being adopted may
hold anything, and that counts as its scan.

- The bytes that `repair`, `withdraw`, `cut`, `uncut` and `adopt` set out to write give the same
  frames as making just the standing repairs on the scans, in order, under the cuts that are now
  marked. They write only marked spots, and miss no pixel that has to change.
- Each adds or takes away just the repairs or the cuts that it's asked to: all the frames of a span
  under one number, or for `adopt` only the frames that it names. A new repair is matched or plain as
  asked, and stays so. So after a withdrawal the frames are as if those repairs had never been made,
  and after `withdraw --all` they have the scans' own bytes.
- `adopt` sets out to write no frame that it names, and reads none of the pixels saved for them.
- `repair` sets out to save the scan's own pixels in each spot and no others, even where an earlier
  repair has covered them.

**What's done to the files.** A change keeps a journal, from which it's rolled back if it's torn.

- A spot is read from its own place in its own frame's file. It's written there row for row, nothing
  else in the file is written, and the file is then synced. No frame is written, even by recovery,
  unless it has just passed a check for other hard links. Counting them is only tested.
- A repair's original pixels are saved before they're overwritten. It's proved that their file is
  saved first, under a name that no standing repair uses. That it then holds them is only tested.
- `adopt` neither rolls back nor makes its change until it has synced each named frame's file, and
  the reel's folder.
- Cleaning up never frees the saved pixels of a repair that's in the history. That assumes that the
  history's next number hasn't been used yet, which every change is proved to keep true.
  Making and removing the .stamp files touches no frame, no saved pixels and not the history.
- Except in `recover --force`, no command rolls back or goes on until it has looked for a later
  repair's saved pixels, and found none. That it finds them is only tested.
- `init` saves nothing unless it found no history and no saved pixels.
- A command takes the reel's lock before it reads the history, and doesn't go on until it has rolled
  back any torn change. That it keeps the lock to the end, and that `init` takes it, is only tested.
- A change writes no spot until a journal has been saved with the bytes that it read from all its
  spots, and those that it's about to write. Its new history isn't saved until the writing has
  succeeded.
- Frames are only written while signals are being held back, also in a rollback. Which signals those
  are, that they wait for all of it, and that they then end the command, is only tested.
- A journal reads back as it was saved. Rolling back writes just its old bytes, and keeps the
  journal until they're written.
- Except in `recover --force`, rolling back writes no frame until it has read every byte that it
  will overwrite, and found each to be the journal's old value or its new one. That leaves out a
  journal from an earlier build, which has no new values.
- Except in `withdraw --force`, a change writes no frame whose spots another program has changed.
  It's proved that all of those spots are read first, and that the frame's checksum has to match the
  saved one. That a change shows in the checksum is only tested.

**Where the proofs stop.** Each is about one run of the program. That the next run finds what this
one left is only tested, and so is byte-for-byte restoration over a whole series of commands. The
proofs of what's written say nothing once another program has changed a pixel that's read. They
would also allow a command that always refused.

## What's only tested

`stet test --scripts` checks the rest, on chosen and random cases.

- Series of commands leave the right frames, valid commands are accepted, and the reports and `list`
  name the right repairs and frames. Random series are compared with a model that keeps whole
  frames, in every format, with spans, motion, matching and gaps in the frame numbers. Scripts use
  real 4K frames, a span of 200 frames in a pan, and a matched spot of nearly a whole frame.
- A reel from an earlier build opens, torn or not.
- Each format has the right channels, depth and byte order.
- A crash leaves all of a change or none, and recovery frees what's left over. Simulations try a
  kill, a power cut and a failing disk at the file operations of `init`, a repair, a withdrawal, a
  cut and an adoption. No real power cut has been tried.
- Recovery needs no force if the torn change could have left every byte.
- `adopt` refuses a frame that's missing, has the wrong size or still holds its repairs.
- A restored history is refused if and only if pixels are saved for a later repair that was made.
  Simulations try each fault in a repair, and a backup from each moment of one.
- A refusal names just the frames that need force.
- A change that's refused, or runs out of room, leaves nothing behind.
- The checksum that's saved for a frame is the right one, or else `adopt` says that it can't tell.
  Random forced withdrawals try this, among other programs' writes.
- Commands that run at the same time take turns, signals wait, and symbolic links are refused.
- The frames are found by their names, and the command line is read rightly, with its spots and
  `--match`.

Checksums on the history, the saved pixels and the repaired pixels are checked at run time, as is
each frame's size.
