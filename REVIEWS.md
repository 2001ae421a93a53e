# Reviews

## 2027-01-08, at 0e21689

Two bugs were found, and neither is fixed.

### Bug 1: after `withdraw --force`, a plain `adopt` can lose a frame's originals

    mkdir reel
    printf aaaaaaaa > reel/1.raw; printf eXXeeXXe > reel/2.raw; printf iiiiiiii > reel/3.raw
    retouch reel init --width 4 --height 2 --format gray
    retouch reel repair 2:1x1+1+0 2:1x1+2+1   # frame 2 is eeXeeXee
    printf eQXeeXee > reel/2.raw              # another program paints over repair 1
    printf cccccccc > reel/1.raw              # frame 1 is scanned again
    retouch reel adopt 1                      # rightly refused, and suggests withdraw --force
    retouch reel withdraw 1 --force           # frame 2 is eXXeeXee, so the paint is gone
    retouch reel adopt 1                      # still refused: "... If it's a new scan, adopt it"
    retouch reel adopt 2                      # dropped repair 2: 2:1x1+2+1
    retouch reel withdraw --all
    cat reel/2.raw                            # eXXeeXee, where the scan was eXXeeXXe

**Right:** `adopt 2` is refused. Frame 2's only spot holds just what repair 2 left, and README.md says
that `adopt` refuses such a frame without `--force`, "since a typing mistake would lose the
originals". It is refused if frame 1 is replaced after the withdrawal.

**Seen:** `adopt 2` exits with 0 and frees the only copy of the covered pixel. The second `adopt 1`
leads the user there, by saying that "another program has changed the repaired pixels of frame 2",
which is no longer true. NOTES.md allows that refusal, but not the adoption.

It also happens with no new scan, if a matched spot's border has changed. On the same starting frames,
run `repair 2:1x1+0+0` and `repair --match 2:1x1+2+1`, write `ggggggeg` to frame 2, which spares the
matched spot, and run `withdraw 1 --force` and `adopt 2`.

### Bug 2: a signal stops a rollback halfway

Make 2,000 frames of 4x2 `gray`, with `aaaaaaaa` in the first and last and `XXXXXXXX` in the others.
Run `repair 2-1999:4x2+0+0`, and send it SIGKILL once frame 1500 has changed. Run `recover`, and send
it SIGINT, SIGTERM or SIGHUP once frame 2 has changed back.

**Right:** the rollback finishes first. NOTES.md says "Once a command has begun to write, SIGINT,
SIGTERM and SIGHUP wait until it has finished", and the repair itself does wait.

**Seen:** each signal ends it at once, with 1,498 of the 1,499 frames not rolled back. So it does in
the rollback that `list` begins with. Nothing is lost, since another `recover` finishes the job, but
until then other programs see a torn repair.

### For the owner to decide

These follow from README.md or NOTES.md, so they aren't counted as bugs. Each was tried, and could hurt.

- **An older history loses the later repairs' originals, with no warning.** If the history is missing,
  the message says to restore it from a backup. With a backup from before repair 2, `withdraw --all`
  exits with 0, leaves that repair's fill in its frame, and frees its saved pixels.
- **A change to a matched spot's border can't be accepted without losing originals.** After
  `repair --match 2:2x2+1+0` on the frames above, write `geeggeeg` to frame 2. Making and withdrawing
  `2:1x1+1+0` then leaves `ggeggeeg`: one pixel of repair 1 has a new correction, and that isn't
  reported. README.md's remedy is to adopt the frame. That needs `--force`, and makes its fills permanent.
- **One changed pixel in one spot lifts `adopt`'s refusal for the whole frame.** Its other spots keep
  their fills for good, without `--force`.
- **A clean new scan that equals the fill gets the old dust back** from `withdraw`, unless it's adopted.
- **A torn frame that's then cut short stops `list` and even `recover --force`,** so the other frames
  stay torn too. The message gives the two sizes, but no way out.

### What else was tried, and held

- 1,782 random reels with 30 commands each, against a model written for this review from README.md and
  NOTES.md. They had all nine formats, spans, motion, `--match`, gaps, cuts and adoptions. Every frame
  was compared after every command, and after a last `withdraw --all`.
- 2,492 runs of `repair`, `withdraw`, `cut` and `adopt`, with SIGKILL, SIGTERM, EIO or ENOSPC at each
  open, read, write, sync, rename and removal. After `recover`, each had made all of its change or
  none, and left no temporary file. A torn change with a journal of 4.6 GB was rolled back too.
- 40 commands at once, `flock`, a reel inside another, links, odd and non-UTF-8 names, the largest
  numbers, `list` piped into `repair`, and a history, saved pixels and frames that were cut short.
- Files of spots with CR LF, a byte-order mark or no spots. A lone CR doesn't end a line, so such a file
  that begins with a comment repairs nothing, and exits with 0.
- A full-height scratch on 200 sparse 4K frames (15 s), and a chain of 20,000 matched repairs (7 s).
  The slowest was 1,000 spots of 200x200 piled on one another, where a withdrawal took 31 s.

A real power cut, a network disk and a reel from an earlier build weren't tried.

## 2027-01-08, second review, at a732453

No new bug was found. The code hasn't changed, so the two above are still open.

### For the owner to decide

These aren't counted as bugs, since each is a documented gap, is forced or warned of, or is something
that no rule covers. Each was tried, and could hurt. The worst come first. The examples start from four
frames of 4x2 `gray`: `aaaaaaaa`, `eXXeeXXe`, `iYYiiYYi` and `mmmmmmmm`.

- **A refusal names one frame, but `--force` then overwrites others.** Run `repair 2-3:2x2+1+0`, paint
  on frame 2's spot, and replace frame 3 with a new scan, `NNNNNNNN`. `withdraw 1` names only frame 2,
  and suggests `--force`. That exits with 0, and leaves the old dust in the new scan: `NYYNNYYN`.
  Likewise `adopt 2 3` names only the first frame that still holds its repairs, and `--force` gives up
  the originals of both. Recovery's refusal does name every frame.
- **`adopt` frees the originals before the new scan is on the disk.** Overwrite a repaired frame, and
  adopt it at once. It syncs the history and the removal of the saved pixels, but never the frame,
  which was still unwritten in the kernel's cache when it exited. A power cut then could bring back the
  old, repaired frame, with no originals. The cut itself wasn't tried. README.md's steps have no `sync`.
- **A frame under the wrong name passes for a new scan.** After that same repair, swap the names of
  frames 2 and 3. `withdraw 1` suggests adopting, and `adopt 2 3` frees their originals without `--force`.
- **A new scan can still be spoiled with exit 0, in two documented ways.** One is to move it into place
  while `repair 2:2x2+1+0` runs. It gets the fill, `adopt 2` then says that it doesn't look like a new
  scan, and `withdraw 1` leaves `NXXNNXXN`. The other is to put it over a frame that the build at
  a8cfbf3 left torn. Then `adopt 2` itself rolls it back to `NXXNNXXN`, and adopts that.
- **A change made before a repair borrows it can also break a withdrawal.** Run `repair 2:2x1+1+0`,
  write `eQQeeXXe` to frame 2, and run `repair 3:2x1+1+0`, which borrows the paint: `i__iiYYi`. Making
  and withdrawing `3:1x1+1+0` then leaves `ie_iiYYi`, and doesn't report repair 2. README.md reads as
  if only a later change does this. Here frame 2's own checksum could have told.
- **Withdrawing a speck can cost as much as all the repairs under it.** A 200x600 hair was repaired
  frame by frame on 2,000 `rgb48le` frames, and then a 3x3 speck inside it on the last one. The speck
  took 14 MB to repair, and 4.2 GB and 7 s to withdraw.
- **One deleted frame stops a span's withdrawal on all its frames,** even with `--force`, and can't be
  adopted. Adopting a blank file of the right size gets past it, but nothing says so.
- **Saved pixels don't get their frame's permissions.** With frames of mode 600 and a umask of 022,
  their file has mode 644. With a umask of 077 it has 600, though the history stays 644.
- **Room that `recover` doesn't free.** A folder with files in .retouch/originals, such as a file
  server's .AppleDouble, stops all saved pixels from being freed, with a warning. And a temporary copy
  of the history stayed for good after one series of failed closes and removals.

### What else was tried, and held

- Reels from five earlier builds (02b076a, b334e6e, a8cfbf3, a735e5e and f232485): 500 random ones, of
  which 264 were left torn. Each went on under this build just as a reel of its own did. The earlier
  builds then either listed it rightly or called it damaged.
- 2,000 random reels of 40 steps, with other programs' writes inside and outside the spots, `--force`
  and kills. No such write was lost without force, no byte changed outside the spots reported, and
  `withdraw --all --force` gave back the scans. Only bug 1 came up, twice.
- About 4,800 commands with one or two injected faults, some lasting, and 7,100 runs of `list` and
  `recover` with faults of their own. Each change was whole or absent, as its exit code and message said.
- Six callers at once on each of 30 reels, with kills and signals. Repeated and mixed signals during
  a write, a signal that was ignored at the start, and closed standard streams.
- 150,000 frames with 1.5 million repairs (42 s to make, about 1 s for one more command), a matched
  span of nearly all those frames, 1-pixel scratches, and the last pixel of a 9.6 GB frame.
- Leading zeros and other odd numbers, flags with values, a reel named like a command, `--from` with
  pipes and links, a frame that's a pipe, a linked .retouch/originals, and too few file descriptors.

A real power cut, a network disk and a second user weren't tried.

## Since these reviews

Both bugs have been fixed, and so have three of the hazards: an older history, a refusal that named
one frame, and `adopt` before the new scan is on the disk. The other hazards are as they were.
