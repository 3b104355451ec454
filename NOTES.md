# Notes

## Open questions about the spec
- It doesn't say how the moment is given. Here a haircut takes 60 seconds, and the power fails after a whole number of them.
- A chalkboard's dust is a nuisance in a game. So the sheet is a chalkboard by default, and `--bare` leaves out all but the sprites, which stay where they were.

## Rules that must always hold
1. A later power cut only ever removes more hair, and from the same customer.
2. Hair is heavy: he leans toward what's left of it, and stands straight when it's all gone.
3. The shaved patch stays on the same side of his head whichever way he faces, and a left walk is never a flipped right walk.
4. Frames line up evenly: they're all one size, on one ground line, and none is cut off or spills into another.
5. Walks and runs loop cleanly.
6. The same seed and moment always give the same sheet.
