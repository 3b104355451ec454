# Reviews

## 2027-01-07, at 4fe12b4

No bug was found.

### For the owner to decide
1. **Should an atlas's two files be replaced together?** As it is, a new picture can end up beside the JSON of another run, and a game would then cut out the wrong boxes or make the wrong colour transparent.
   - After `9 --atlas a`, I killed `11 --atlas a` as soon as it had replaced the picture. In 19 of 20 tries, a.ppm was seed 11's, 688 high, and a.json was still seed 9's, saying 681. NOTES.md allows the same when the JSON can't be saved. There the exit code is 1 and the message names the JSON, but doesn't say that the picture has been replaced.
   - I ran `9 --atlas a` and `9 --atlas a --background ff00ff` at the same time, 100 times. In 43, `meta.background` wasn't the picture's background, and neither run printed a warning. Running either again, alone, mends it.
2. **Should a bad COLOUR be refused when a good one follows it?** `9 --bare --background bad --background ff00ff -o a.ppm` exits with 0, since only the last is read. The ticket calls a COLOUR in any other form a bad command line, but doesn't mention giving two.

### What was tried
- 13,464 bare sheets: every cut of seeds 0 to 23, and 12,000 random seeds and cuts. None panicked, and no sprite came within 5 pixels of its cell's sides or 7 of its top. No frame repeated the one before it or went below the ground, and only the runs left it. No hair came loose in a walk, run or stand, nor the hat as it slid.
- The hat's path at every cut of 300 seeds, which never went uphill. On 200 more sheets, standing feet stayed put, and no left row was a flipped right one.
- By eye: two whole sheets, the mirror, comb-over and hat for all eight styles, and the footer with the longest seeds.
- 71 pairs of a customer and a background, as a sheet and as an atlas, checked pixel by pixel against the slate ones. They included black, white, one level off the slate, and colours that he's drawn in. For those last, just the matching pixels moved by one level of blue, as NOTES.md's open question says, and he had no holes. Only `meta.background` changed in the JSON.
- About 70 odd command lines: colours with spaces, signs, two `#`s or bytes that aren't UTF-8, missing values, seeds and cuts out of range, and very long names. No refusal wrote anything.
- Saving through links, to a pipe, to a full device and past a limit on file size, and printing to a terminal or a closed output. A save that was cut short left the old file whole.
