# Notes

## Rules that must always hold
1. Withdrawing every repair restores each frame byte for byte, to what was last adopted if it was.
2. Withdrawing one repair gives the same frames as if it had never been made, with spans, motion
   and matching too.
3. Pixels outside the marked spots never change. Only the covered pixels are saved, and none is
   overwritten until it has been. A frame is patched in place, never copied.
4. A repair never borrows across a scene cut, however far away its lender is, from a frame of its
   own span, or from outside the picture. All that a matched one takes from its own frame is the
   correction, which it measures on the border.
5. A matched fill never wraps around: too bright stays white, and too dark stays black. Where the
   border already agrees with the lenders, it's the same as a plain one.
6. A torn repair is rolled back whole, on all the frames of its span. Only a kill, a crash or a
   failing disk stops a rollback halfway.
7. Without `--force`, recovery never overwrites a byte that the torn change can't have left there,
   and a frame that still holds its repairs never loses its saved pixels, within the limits that
   README.md gives.
8. A refusal over changed or still-repaired frames names every frame for which force is needed.
9. `adopt` changes nothing until every frame that it names is on the disk, under its name. It never
   writes to those frames, and leaves the others as if each had always been the scan and had never
   been repaired.

## Other rules

**Frames**
- `init` fixes the set of frames. To add or rename some, withdraw everything, remove .retouch, and
  start again. Hidden files and those that don't end in .raw are ignored.
- A gap in the frame numbers acts as a cut.
- A frame that's a symbolic link is refused. One with a second hard link can lend pixels, but isn't
  patched or rolled back until that link is gone, since its other name would change too.

**Repairs and cuts**
- A repair borrows from its lenders as earlier repairs left them. If a lender has dust there that
  isn't repaired yet, that dust is borrowed.
- A spot's refusal names the first frame of its span that's missing, or else the first with no lender.
- A motion has no plus signs. One that doesn't fit in 64 bits is malformed.
- A cut that would leave any frame of a repair with no lender is refused until that repair is
  withdrawn. Marking a cut twice changes nothing.
- A repair keeps its number when it's redone. No number is used twice, except that the later
  repairs' numbers are used again once an older history has been accepted.
- A frame of a repair is redone if the lenders that it uses change or are adopted, or if its spot or
  anything that it reads overlaps something earlier that's withdrawn or redone. It's reported even if
  its pixels come out the same. A matched repair also reads the border pixels that count, in its own
  frame and in its lenders, and measures its correction again when it's redone. A later repair on its
  border never changes it.

**Other programs' changes**
- `withdraw --force` only overwrites the spots that it withdraws or redoes, and is needed again for as
  long as any other spot of that frame isn't what its repair would give. It has to work those spots
  out, so it fails if what they borrow is lost, unless they're withdrawn too.
- Changes outside the spots are kept, and a repair that's redone borrows them, or is matched to them.
- `adopt` looks at every frame that it names before it suspects a typing mistake, and one refusal
  stops them all. It only reads and syncs them, so they may be read-only or have another hard link.

**Saved pixels and the history**
- The pixels that one `repair` command saved are freed when the last of its repairs is withdrawn or
  dropped. If they were never made, the command frees them as it gives up, or else `recover` does.
- `adopt` needs the saved pixels of the repairs that it redoes or borrows from, and of those on a
  border that it reads. So if one file of them is lost, the frames whose repairs depend on each other
  have to be adopted together.
- If the history is missing but saved pixels are left, every command is refused, `init` too.
- If an earlier build's saved pixels have a number past the history's next one, the history is older,
  and needs `recover --force`. That's so even if that last repair was killed.
- If `recover --force` can't free the later repairs' pixels, it hasn't accepted the older history, and
  exits with 1.

**Interruptions**
- If a signal comes during the rollback that a command begins with, the command ends after that
  rollback, without its own work.
- If a command says that its change may be torn, `recover` leaves all of it or none, and `list` shows
  which. It can't for an `adopt` that drops no repair, so run that again.
