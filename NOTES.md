# Notes

## Open questions
- An earlier build's saved pixels may have a number past the history's next one. The history is then
  certainly older, but that last repair may have been killed. Should it need `recover --force`? It
  does today, since a wrong guess would lose originals.

## Rules that must always hold
1. Withdrawing every repair restores each frame byte for byte, to what was last adopted if it was.
2. Pixels outside the marked spots never change.
3. No repair borrows across a scene cut, however far away its lender is.
4. Withdrawing one repair gives the same frames as if it had never been made, with spans,
   motion and matching too.
5. No pixel is overwritten until it has been saved, and a torn repair is rolled back whole, on all
   the frames of its span.
6. Only the covered pixels are saved, and a frame is patched in place, never copied.
7. Without `--force`, recovery never overwrites a byte that the torn change can't have left there.
8. `adopt` never writes to a frame that it names, and leaves the others as if that frame had always
   been the scan and had never been repaired.
9. A repair never borrows from a frame of its own span, or from outside the picture. All that a
   matched one takes from its own frame is the correction, which it measures on the border.
10. A matched fill never wraps around: too bright stays white, and too dark stays black.
11. Where the border already agrees with the lenders, a matched fill is the same as a plain one.
12. A refusal over changed or still-repaired frames names every frame for which force is needed.
13. Without `--force`, a frame that still holds its repairs never loses its saved pixels, within the
    limits that README.md gives.
14. `adopt` changes nothing until every frame that it names is on the disk, under its name.
15. Only a kill, a crash or a failing disk stops a rollback halfway.

## Other rules
- A repair borrows from its lenders as earlier repairs left them. If a lender has dust there that
  isn't repaired yet, that dust is borrowed.
- With both lenders A and B, each channel of frame F is (a×(B−F) + b×(F−A)) / (B−A), with halves
  rounded up.
- A spot's refusal names the first frame of its span that's missing, or else the first with no lender.
- A motion has no plus signs. One that doesn't fit in 64 bits is malformed.
- A cut counts as if it had always been marked. One that would leave any frame of a repair with no
  lender is refused until that repair is withdrawn. Marking a cut twice changes nothing.
- A repair keeps its number when it's redone, and no number is used twice.
- Redoing goes frame by frame. A frame of a repair is redone if the lenders that it uses change or
  are adopted, or if its spot or a rectangle that it reads overlaps something earlier that's
  withdrawn or redone. It's reported even if its pixels come out the same.
- A matched repair also reads the border pixels that count, in its own frame and in its lenders. So
  it's redone if something earlier that covers one of them is withdrawn or redone, and its correction
  is then measured again. A later repair on its border never changes it.
- A span keeps its lenders when `adopt` drops some of its frames, so it never borrows from those.
- `init` fixes the set of frames. To add or rename some, withdraw everything, remove .retouch, and
  start again. Hidden files and those that don't end in .raw are ignored.
- If the history is missing but saved pixels are left, every command is refused, `init` too.
- Once an older history has been accepted, the later repairs' numbers are used again. If their pixels
  can't be freed, `recover --force` exits with 1.
- A gap in the frame numbers acts as a cut.
- A frame that's a symbolic link is refused. One with a second hard link can lend pixels, but isn't
  patched, since its other name would change too. Nor is it rolled back, until that link is gone.
- If another program has changed the pixels in a frame's spots, nothing is written to that frame,
  except by recovery (rule 7) and `withdraw --force`. That only overwrites the spots that it withdraws
  or redoes, and is needed again for as long as any other spot isn't what its repair would give.
  It has to work those spots out, so it fails if what they borrow is lost, unless they're withdrawn too.
  Changes outside the spots are kept, and a repair that's redone borrows them, or is matched to them.
- `adopt` looks at every frame that it names before it suspects a typing mistake, and one refusal
  stops them all. It only reads and syncs them, so they may be read-only or have another hard link.
- `adopt` needs the saved pixels of the repairs that it redoes or borrows from, and of those on a
  border that it reads. So if one file of them is lost, the frames whose repairs depend on each other
  have to be adopted together.
- A change that a build without `recover --force` left torn is rolled back whatever the frames hold,
  since its journal doesn't say what it was writing.
- An earlier build calls a history damaged once this one has saved it.
- Once a command has begun to write, SIGINT, SIGTERM and SIGHUP wait until it has finished. If one
  comes during the rollback that a command begins with, it ends after that, without its own work.
- If a command says that its change may be torn, `recover` leaves all of it or none, and `list` shows
  which. It can't for an `adopt` that drops no repair, so run that again.
- The pixels that one `repair` command saved are freed when the last of its repairs is withdrawn or
  dropped. If they were never made, the command frees them as it gives up, or else `recover` does.
- Every change, even a withdrawal, needs free room for the history and twice the pixels that it
  overwrites. Without that it fails, and changes nothing.
- The lock is on the reel's folder, so on a network disk it may only hold on one machine.
