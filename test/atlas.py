#!/usr/bin/env python3
# Reads the built program's atlases as a game would, and checks them against its bare sheets. An
# argument sets how many seeds to try.
import json
import os
import subprocess
import sys
from pathlib import Path


def run(*arguments, folder="."):
    command = [os.path.abspath(os.environ["PROGRAM"]), *map(str, arguments)]
    done = subprocess.run(command, cwd=folder, check=True, capture_output=True)
    assert done.stderr == b""
    return done.stdout


def lines_of(ppm):
    magic, size, depth, pixels = ppm.split(b"\n", 3)
    width, height = map(int, size.split())
    assert (magic, depth, len(pixels)) == (b"P6", b"255", width * height * 3)
    return [pixels[y * width * 3:(y + 1) * width * 3] for y in range(height)]


def cut_out(lines, x, y, w, h):
    return [line[x * 3:(x + w) * 3] for line in lines[y:y + h]]


def is_blank(lines, background):
    return all(line == background * (len(line) // 3) for line in lines)


def saved(name):
    return Path(f"{name}.ppm").read_bytes(), Path(f"{name}.json").read_bytes()


def check_atlas(seed, cut, colour=None):
    arguments = [seed, "--cut", cut] + (["--background", colour] if colour else [])
    assert run(*arguments, "--atlas", "atlas") == b""
    ppm, text = saved("atlas")
    picture, description = lines_of(ppm), json.loads(text)
    frames, meta = description["frames"], description["meta"]
    assert meta["size"] == {"w": 1024, "h": len(picture)} and len(picture[0]) == 1024 * 3
    assert (meta["customer"]["seed"], meta["customer"]["cut"]) == (str(seed), cut)
    assert len(picture) == max(each["frame"]["y"] + each["frame"]["h"] for each in frames) + 1
    assert meta["background"] == f"#{colour or '252d33'}"
    background = bytes.fromhex(meta["background"][1:])

    sheet = [bytearray(background * 1536) for _ in range(1664)]
    taken = set()
    for index, frame in enumerate(frames):
        x, y, w, h = (frame["frame"][key] for key in "xywh")
        box = frame["spriteSourceSize"]
        assert (box["w"], box["h"]) == (w, h) and x >= 1 and y >= 1 and x + w <= 1023

        # With a pixel added on the right and below, boxes overlap just if they touched.
        covered = {(x + i, y + j) for i in range(w + 1) for j in range(h + 1)}
        assert taken.isdisjoint(covered)
        taken |= covered

        sprite = cut_out(picture, x, y, w, h)
        for edge in [(0, 0, w, 1), (0, h - 1, w, 1), (0, 0, 1, h), (w - 1, 0, 1, h)]:
            assert not is_blank(cut_out(sprite, *edge), background)
        left, top = index % 12 * 128 + box["x"], index // 12 * 104 + box["y"]
        for down, line in enumerate(sprite):
            sheet[top + down][left * 3:(left + w) * 3] = line

    assert sheet == lines_of(run(*arguments, "--bare"))

    # Where a game would see through him, and where it would put each frame.
    is_clear = [line[x:x + 3] == background for line in picture for x in range(0, 1024 * 3, 3)]
    return is_clear, frames


def check_name(name):
    """Saves from another folder, by a relative path and by an absolute one."""
    run(11, "--cut", 0, "--bare", "--atlas", f"../{name}", folder="elsewhere")
    first = saved(name)
    assert json.loads(first[1].decode())["meta"]["image"] == (
        os.fsencode(f"{name}.ppm").decode(errors="replace")
    )
    run(11, "--cut", 0, "--atlas", f"{os.getcwd()}/{name}", folder="elsewhere")
    assert saved(name) == first and os.listdir("elsewhere") == []


seeds = int(sys.argv[1]) if len(sys.argv) > 1 else 8
for seed, cut in [(9, 40), (11, 0), (85, 60), (2**63 - 1, 0), (-2**63, 59)]:
    check_atlas(seed, cut)
for seed in range(seeds):
    check_atlas(seed, seed * 17 % 61)

# He's drawn in the last two colours: his eyes in one, and white chalk in the other.
colours = [(11, 0, "000000"), (9, 40, "0080ff"), (9, 40, "1a1e26"), (9, 40, "f4f1e6")]
for seed, cut, colour in colours:
    assert check_atlas(seed, cut, colour) == check_atlas(seed, cut)

os.mkdir("elsewhere")
for name in ['mr "big".v2', "a\\b\n\t\x01{c}", "é😀\U0010feff", os.fsdecode(b"bad\xff"), "."]:
    check_name(name)
