#!/usr/bin/env python3
# Draws many sheets with the built program, and checks that every frame keeps clear of its cell's
# edges and of the ground below it. An argument sets how many seeds to try.
import os
import subprocess
import sys
from concurrent.futures import ProcessPoolExecutor

WIDTH, HEIGHT, GROUND, CELLS, ROWS = 128, 104, 98, 12, 16
SLATE = bytes.fromhex("252d33")
ROW_BYTES = CELLS * WIDTH * 3


def blank_lines(is_blank, order):
    return next(count for count, line in enumerate(order) if not is_blank(line))


def margins(job):
    """The narrowest margin of any frame, at the sides, at the top and under the ground."""
    seed, cut = job
    command = [os.environ["PROGRAM"], str(seed), "--cut", str(cut), "--bare"]
    pixels = subprocess.run(command, check=True, stdout=subprocess.PIPE).stdout.split(b"\n", 3)[3]

    def is_blank_row(y):
        starts = ((cell * HEIGHT + y) * ROW_BYTES for cell in range(ROWS))
        return all(pixels[at:at + ROW_BYTES] == SLATE * (CELLS * WIDTH) for at in starts)

    def is_blank_column(x):
        return all(set(pixels[x * 3 + i::WIDTH * 3]) == {SLATE[i]} for i in range(3))

    left = blank_lines(is_blank_column, range(WIDTH))
    right = blank_lines(is_blank_column, reversed(range(WIDTH)))
    top = blank_lines(is_blank_row, range(HEIGHT))
    bottom = blank_lines(is_blank_row, reversed(range(HEIGHT)))
    return min(left, right), top, bottom


if __name__ == "__main__":
    seeds = int(sys.argv[1]) if len(sys.argv) > 1 else 60
    jobs = [(seed, (seed + step * 15) % 61) for seed in range(seeds) for step in range(4)]
    with ProcessPoolExecutor(4) as pool:
        found = list(zip(pool.map(margins, jobs, chunksize=8), jobs))
    for index, (edge, least) in enumerate([("side", 2), ("top", 2), ("bottom", HEIGHT - GROUND)]):
        margin, (seed, cut) = min((each[index], job) for each, job in found)
        print(f"narrowest {edge} margin: {margin}, with seed {seed} and cut {cut}")
        assert margin >= least
