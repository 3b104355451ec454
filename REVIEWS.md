# Reviews

## 2027-01-07, at 4fe12b4

No bug was found.

### For the owner to decide
1. **Should an atlas's two files be replaced together?** As it is, a new picture can end up beside the JSON of another run, and a game would then cut out the wrong boxes or make the wrong colour transparent.
   - After `9 --atlas a`, I killed `11 --atlas a` as soon as it had replaced the picture. In 19 of 20 tries, a.ppm was seed 11's, 688 high, and a.json was still seed 9's, saying 681. NOTES.md allows the same when the JSON can't be saved. There the exit code is 1 and the message names the JSON, but doesn't say that the picture has been replaced.
   - I ran `9 --atlas a` and `9 --atlas a --background ff00ff` at the same time, 100 times. In 43, `meta.background` wasn't the picture's background, and neither run printed a warning. Running either again, alone, mends it.
2. **Should a bad COLOUR be refused when a good one follows it?** `9 --bare --background bad --background ff00ff -o a.ppm` exits with 0, since only the last is read. The ticket calls a COLOUR in any other form a bad command line, but doesn't mention giving two.

### What was tried
- 13,464 bare sheets: every cut of seeds 0 to 23, and 12,000 random seeds and cuts. None panicked, and no sprite came within 5 pixels of its cell's sides or 7 of its top. No frame repeated the one before it or went below the ground, and only the runs left it. No hair came loose in a walk, run or stand, nor the hat as it slid.
- The hat's path at every cut of 300 seeds, which never went uphill. On 200 more sheets, standing feet stayed put, and no left row was a flipped right one.
- By eye: two whole sheets, the mirror, comb-over and hat for all eight styles, and the footer with the longest seeds.
- 71 pairs of a customer and a background, as a sheet and as an atlas, checked pixel by pixel against the slate ones. They included black, white, one level off the slate, and colours that he's drawn in. For those last, just the matching pixels moved by one level of blue, as NOTES.md's open question says, and he had no holes. Only `meta.background` changed in the JSON.
- About 70 odd command lines: colours with spaces, signs, two `#`s or bytes that aren't UTF-8, missing values, seeds and cuts out of range, and very long names. No refusal wrote anything.
- Saving through links, to a pipe, to a full device and past a limit on file size, and printing to a terminal or a closed output. A save that was cut short left the old file whole.

## 2027-01-07, second review, at b7142d8

No bug was found, and there's no new question. The two above are still open. This review looked where the first didn't.

### What was tried
- The mirror, comb-over, hat and standing-down rows at every cut of seeds 0 to 799, which is 48,800 haircuts, measured before they're coloured. No hair came loose, and an uncut man had no stubble. The crack and the tears were never hidden, and the mirror always showed his face. He never leaned toward the side where the clippers started, and a cockerel's tail had him on his heels until its last lock went.
- 500 sheets from the program that `stet release` makes, each bare and on the chalkboard, and each the same as `stet build`'s. They also match builds from before each of the last three tickets, byte for byte, wherever that ticket says "as before".
- The atlases of those 500. Each rebuilt its bare sheet, and where the verdict named a direction, he leaned that way. The tallest was 846 high. In every loop, the step from the last frame to the first changed his shape at most 1.2 times as much as the largest other step.
- On 600 more sheets, a planted sole kept its grip when he was moved at the speeds in README.md, and the barber was the same man. For three customers, his heap never shrank from one second to the next.
- By eye: the shortest and the fattest men at their greatest leans, smiles and frowns under a moustache with each nose, and the odd cases that the measurements picked out.
- About 35 names for an atlas, such as `-`, `.`, `art/.`, and ones with a newline, a backslash, control characters or private-use characters. The JSON was valid, and `image` read back as the picture's name wherever that was UTF-8. About 30 more command lines had negative seeds in odd places, joined values, or one dash for two.
- Printing to a socket, to a non-blocking pipe that wasn't read for 35 seconds, and onto the end of a file. Replacing a file kept its mode. Another locale, an empty environment and a single core changed no byte.

### Noticed, and not counted as bugs
- When he's shaved from brow to nape, a comb-over that holds often shows more stubble than he began with, since it flattens the hair that hid some. With `145`, it shows 39 more pixels. It still reads as a comb-over, and the spec only has him attempt one.
- With `505 --cut 60`, boxes fill 79.5% of the atlas, the least of the 500. README.md gives four fifths only for the three customers in its tests.
