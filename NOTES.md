# Notes

## Open questions
- **Who finds the scene cuts?** The spec doesn't say. The restorer marks them, as with the dust. A
  cut that nobody has marked is borrowed across, until it's marked.
- **What shape is a spot?** The spec doesn't say. It's a rectangle, and each one is its own repair.
- **What if both neighbors are across a cut?** The repair is refused, since nothing can fill it.

## Rules that must always hold
1. Withdrawing every repair restores each frame byte for byte.
2. Pixels outside the marked spots never change.
3. No repair borrows across a scene cut.
4. Withdrawing one repair gives the same frames as if it had never been made.
5. No pixel is overwritten until it has been saved, and a torn repair is rolled back whole.
6. Only the covered pixels are saved, and a frame is patched in place, never copied.
