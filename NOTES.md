# Notes

## Open questions about the spec
- Should `--atlas` be refused in a folder that the user may write but not read? Such a folder can't be locked, so for now those runs lock `/`. They take turns with each other, but not with a user who can read the folder, so rule 13 could break if two such users saved one NAME at once.

## Rules that must always hold
1. A later power cut only ever removes more hair, and from the same customer.
2. Hair is heavy: he leans toward what's left of it, and stands straight when it's all gone.
3. The shaved patch stays on the same side of his head whichever way he faces, and a left walk or stand is never a flipped right one.
4. Frames line up evenly: they're all one size, on one ground line, and none is cut off or spills into another.
5. Walks, runs, stands and the barber's row loop cleanly.
6. The same seed and moment always give the same sheet, and the same command the same atlas.
7. Each row shows what README.md lists for it, in the customer's own colours, and no sprite uses the colour of a bare sheet's or an atlas's background, whichever colour that is.
8. A man whose hair has him back on his heels is tipped backward at a run as well as at a walk.
9. The mirror cracks and he weeps just when some hair has been cut.
10. Standing, his feet stay planted, no frame is the same as the one before, and he never sways past upright.
11. Each frame, cut from the atlas and put where the JSON says in an empty cell, is that cell of the bare sheet on the same background, pixel for pixel.
12. No two boxes in the atlas touch, even at a corner, and none touches the picture's edge.
13. However an `--atlas` run ends, and whichever others overlap it, it leaves no JSON that a game can load beside a picture that it doesn't describe.
14. He looks the same on every background, and each frame is in the same place.
15. The chalkboard is always slate. So is a bare sheet or an atlas without `--background`, and giving `252d33` changes no byte.

## Other rules that a user would notice
- The clippers take two of his 120 locks each second, whole and from the root, and leave stubble.
- They go from ear to ear, from brow to nape or from nape to brow, always a little askew, and reach the style's showiest part last.
- Uncut hair is the same on both sides, so he doesn't lean sideways at 0 seconds. A style that sticks out in front or behind still tips him.
- He stoops forward to run, bald or not, and the lean is added to that. The stoop gives way gradually to a backward lean, and more of that lean never puts his head further forward.
- From 10 degrees backward, whatever his lean is sideways, the stoop is gone. His head is then behind his hips in every frame of a run, and on average at least three quarters as far as in his walk.
- Standing, he's nearest to upright in frame 0, is dragged over until frame 8, and hauls himself back in the other four steps. The sway is in proportion to his lean.
- He breathes, blinks and fidgets as he stands, whether or not he leans. He smiles or frowns all through the loop.
- He stands straight for the three frames in which a comb-over holds.
- A towel hangs over his left shoulder, so his two side views differ even when he's uncut or bald.
- The side views are turned 30 degrees toward the viewer, so that a sideways lean shows in them.
- The hat starts on top of the hair and drops off the bare side. It never slides uphill, so it goes level across a dip.
- A moustache is never shaved, and weighs nothing.
- At 0 seconds he admires himself through all 12 frames at the mirror, with no alarm, and no frame is the same as the one before. It still reflects him, and his hair still tips him.
- An uncut man and a bald one both go through the comb-over and the hat.
- A comb-over may show more stubble than he began with.
- The barber is always the same man, and the heap at his feet is the hair that he has cut.
- The sheet is always a PPM, whatever the file is called, and it replaces any file of that name.
- The sheet isn't printed to a terminal. With neither `-o` nor `--atlas` there, the command is refused.
- `--atlas` adds `.ppm` and `.json` to the whole NAME, even one that has an extension. It makes no folder.
- An atlas may be a little under four fifths full.
- If neither of the atlas's files can be saved, or there's no room for both, the message names the picture.
- If the picture is written but can't be put in place, the old JSON is put back, as a new file with the same bytes and mode. One that can't be read is left empty.
- JSON can't hold bytes that aren't UTF-8, so `image` has U+FFFD for any in NAME. The files keep the exact name.
- A background in a colour that he's drawn in is accepted, since a game has one key colour for all its customers. A pixel of his that has exactly the background's colour gets one level more of blue if its blue is even, and one less if it's odd.
