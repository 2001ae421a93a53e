# Notes

## Open questions
None.

## Rules that must always hold
1. Withdrawing every repair restores each frame byte for byte, to what was last adopted if it was.
2. Pixels outside the marked spots never change.
3. No repair borrows across a scene cut.
4. Withdrawing one repair gives the same frames as if it had never been made.
5. No pixel is overwritten until it has been saved, and a torn repair is rolled back whole.
6. Only the covered pixels are saved, and a frame is patched in place, never copied.
7. Without `--force`, recovery never overwrites a byte that the torn change can't have left there.
8. `adopt` never writes to a frame that it names, and leaves the others as if that frame had always
   been the scan and had never been repaired.

## Other rules
- A repair borrows its neighbors as earlier repairs left them. If a neighbor has dust in the same
  place that isn't repaired yet, that dust is borrowed. An average rounds halves up.
- A cut counts as if it had always been marked. One that would leave a repair with no neighbor is
  refused until that repair is withdrawn. Marking a cut twice changes nothing.
- A repair keeps its number when it's redone, and no number is used twice.
- A repair that overlapped or borrowed from a redone one is redone too, and is reported even if its
  pixels come out the same.
- `init` fixes the set of frames. To add or rename some, withdraw everything, remove .retouch, and
  start again. Hidden files and those that don't end in .raw are ignored.
- If the history is missing but saved pixels are left, every command is refused, `init` too.
  A history that's put back is trusted, so an older one has the later repairs' saved pixels freed.
- A gap in the frame numbers acts as a cut.
- A frame that's a symbolic link is refused. One with a second hard link can lend pixels, but isn't
  patched, since its other name would change too. Nor is it rolled back, until that link is gone.
- If another program has changed the pixels in a frame's spots, nothing is written to that frame,
  except by recovery (rule 7) and `withdraw --force`. That only overwrites the spots that it withdraws
  or redoes, and is needed again for as long as any other spot isn't what its repair would give.
  It has to work those spots out, so it fails if what they borrow is lost, unless they're withdrawn too.
  Changes outside the spots are kept, and a repair that's redone borrows them.
- `adopt` looks at every frame that it names before it suspects a typing mistake, and one refusal
  stops them all. It only reads those frames, so they may be read-only or have another hard link.
- `adopt` needs the saved pixels of the repairs that it redoes or borrows from. So if one file of
  them is lost, the frames whose repairs depend on each other have to be adopted together.
- A change that a build without `recover --force` left torn is rolled back whatever the frames hold,
  since its journal doesn't say what it was writing. Such a build calls this one's history damaged.
- Once a command has begun to write, SIGINT, SIGTERM and SIGHUP wait until it has finished.
- If a command says that its change may be torn, `recover` leaves all of it or none, and `list` shows
  which. It can't for an `adopt` that drops no repair, so run that again.
- The pixels that one `repair` command saved are freed when the last of its repairs is withdrawn or
  dropped. If they were never made, the command frees them as it gives up, or else `recover` does.
- Every change, even a withdrawal, needs free room for the history and twice the pixels that it
  overwrites. Without that it fails, and changes nothing.
- The lock is on the reel's folder, so on a network disk it may only hold on one machine.
