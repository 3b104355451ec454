# Notes

## Rules that must always hold
1. A later power cut only ever removes more hair, and from the same customer.
2. Hair is heavy: he leans toward what's left of it, and stands straight when it's all gone.
3. He stoops forward to run, bald or not, and his lean is added to that. The stoop gives way gradually to a backward lean, so more of that lean never puts his head further forward. From 10 degrees backward, whatever his lean is sideways, the stoop is gone. His head is then behind his hips in every frame of a run, and on average at least three quarters as far as in his walk.
4. The shaved patch stays on the same side of his head whichever way he faces, and a left walk or stand is never a flipped right one.
5. Frames line up evenly: they're all one size, on one ground line, and none is cut off or spills into another.
6. Walks, runs, stands and the barber's row loop cleanly.
7. The same command always gives the same sheet or atlas.
8. Each row shows what README.md lists for it, in the customer's own colours, even if he's uncut or bald.
9. The mirror cracks and he weeps just when some hair has been cut.
10. Standing, his feet stay planted, no frame is the same as the one before, and he never sways past upright.
11. The background is slate, unless `--background` gives a bare sheet or an atlas another colour. Whichever it is, no sprite uses that colour, he looks the same, and each frame is in the same place.
12. Each frame, cut from the atlas and put where the JSON says in an empty cell, is that cell of the bare sheet on the same background, pixel for pixel.
13. No two boxes in the atlas touch, even at a corner, and none touches the picture's edge.
14. However an `--atlas` run ends, it leaves no JSON that a game can load beside a picture that it doesn't describe. That holds when runs overlap too, so long as they take turns. A run that may write in the folder but not read it is allowed, and takes no turns with a run that can read it. README.md has the limits.

## Other rules that a user would notice

### The haircut
- The clippers take two of his 120 locks each second, whole and from the root, and leave stubble.
- They go from ear to ear, from brow to nape or from nape to brow, always a little askew, and reach the style's showiest part last.
- Uncut hair is the same on both sides, so he doesn't lean sideways at 0 seconds. A style that sticks out in front or behind still tips him.
- A moustache is never shaved, and weighs nothing.

### The animations
- The side views are turned 30 degrees toward the viewer, so that a sideways lean shows in them.
- A towel hangs over his left shoulder, so his two side views differ even when he's uncut or bald.
- An uncut man admires his reflection through all 12 frames at the mirror, with no alarm, and no frame is the same as the one before.
- He stands straight for the three frames in which a comb-over holds. It may show more stubble than he began with.
- The hat starts on top of the hair and drops off the bare side. It never slides uphill, so it goes level across a dip.
- The barber is always the same man, and the heap at his feet is the hair that he has cut.
- Standing, he's nearest to upright in frame 0, is dragged over until frame 8, and hauls himself back in the other four steps. The sway is in proportion to his lean. He breathes, blinks and fidgets whether or not he leans, and keeps his smile or frown all through the loop.

### The files
- The sheet is always a PPM, whatever the file is called, and it replaces any file of that name.
- The sheet isn't printed to a terminal. With neither `-o` nor `--atlas` there, the command is refused.
- A pixel of his that has exactly the background's colour gets one level more of blue if its blue is even, and one less if it's odd.
- `--atlas` adds `.ppm` and `.json` to the whole NAME, even one that has an extension. Neither it nor `-o` makes a folder.
- JSON can't hold bytes that aren't UTF-8, so `image` has U+FFFD for any in NAME. The files keep the exact name.
- If neither of the atlas's files can be saved, or there's no room for both, the message names the picture.
- If the picture is written but can't be put in place, the old JSON is put back, as a new file with the same bytes and mode. One that can't be read is left empty.
