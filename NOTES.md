# Notes

## Open questions
- **Who finds the scene cuts?** The spec doesn't say. The restorer marks them, as with the dust. A
  cut that nobody has marked is borrowed across, until it's marked.
- **What shape is a spot?** The spec doesn't say. It's a rectangle, and each one is its own repair.
- **What if both neighbors are across a cut?** The repair is refused, since nothing can fill it.
- **May other programs write to the frames while repairs stand?** The spec doesn't say. They may,
  and two cases then go unnoticed:
  - *Pixels that a repair borrowed are changed.* A withdrawal works out again the repairs that it
    redoes or uncovers, from the neighbors as they are now, or from the saved pixels in a neighbor's
    own spots. So it can break rule 4, though not rule 1. Saving the borrowed pixels too would mend
    that, at three times the room. Or a checksum of them could refuse the withdrawal.
  - *A frame is replaced while a command runs.* What's saved may then be the old frame's, which
    breaks rule 5. A program that runs under `flock REEL` takes its turn instead.
- **Should there be a way to forget a repair without restoring it?** There's none. So a repair whose
  frame or saved pixels are lost can't be withdrawn, and it stops `withdraw --all`, though repairs
  that don't depend on it can be withdrawn by number. To scan a frame again, withdraw its repairs
  first, since `--force` puts the old scan's pixels into the new one.

## Rules that must always hold
1. Withdrawing every repair restores each frame byte for byte.
2. Pixels outside the marked spots never change.
3. No repair borrows across a scene cut.
4. Withdrawing one repair gives the same frames as if it had never been made.
5. No pixel is overwritten until it has been saved, and a torn repair is rolled back whole.
6. Only the covered pixels are saved, and a frame is patched in place, never copied.
7. Without `--force`, recovery never overwrites a byte that the torn change can't have left there.

## Other rules
- A repair borrows its neighbors as earlier repairs left them. If a neighbor has dust in the same
  place that isn't repaired yet, that dust is borrowed. An average rounds halves up.
- A cut counts as if it had always been marked. One that would leave a repair with no neighbor is
  refused until that repair is withdrawn. Marking a cut twice changes nothing.
- A repair keeps its number when it's redone, and no number is used twice.
- A repair that overlapped or borrowed from a redone one is redone too, and is reported even if its
  pixels come out the same.
- `init` fixes the set of frames. To add or rename some, withdraw everything, remove .retouch, and
  start again. Hidden files and those that don't end in .raw are ignored.
- If the history is missing but saved pixels are left, every command is refused, `init` too.
  A history that's put back is trusted, so an older one has the later repairs' saved pixels freed.
- A gap in the frame numbers acts as a cut.
- A frame that's a symbolic link is refused. One with a second hard link can lend pixels, but isn't
  patched, since its other name would change too. Nor is it rolled back, until that link is gone.
- If another program has changed the pixels in a frame's spots, nothing is written to that frame,
  except by `withdraw --force` and by recovery. Force only overwrites the spots that it withdraws or
  redoes, and is needed again for as long as any other spot isn't what its repair would give.
  It has to work those spots out, so it fails if what they borrow is lost, unless they're withdrawn too.
  Changes outside the spots are kept, and a repair that's redone borrows them.
- A change that a build without `recover --force` left torn is rolled back whatever the frames hold,
  since its journal doesn't say what it was writing.
- Once a command has begun to write, SIGINT, SIGTERM and SIGHUP wait until it has finished.
- If a command says that its change may be torn, `recover` leaves all of it or none, and `list` shows
  which.
- The pixels that one `repair` command saved are freed when the last of its repairs is withdrawn.
  If they were never made, the command frees them as it gives up, or else `recover` does.
- Every change, even a withdrawal, needs free room for the history and twice the pixels that it
  overwrites. Without that it fails, and changes nothing.
- The lock is on the reel's folder, so on a network disk it may only hold on one machine.
