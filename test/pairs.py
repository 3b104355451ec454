#!/usr/bin/env python3
# Stops the built program as it saves an atlas, and runs several at once, to check that a game never
# finds JSON beside another run's picture. An argument sets how many times to try each.
import os
import signal
import subprocess
import sys
from pathlib import Path

CUSTOMERS = ["9", "11", "9 --background ff00ff"]


def start(customer, name):
    return subprocess.Popen([os.environ["PROGRAM"], *customer.split(), "--atlas", name])


def saved(name):
    return Path(f"{name}.ppm").read_bytes(), Path(f"{name}.json").read_bytes()


def pair_of(customer, name):
    assert start(customer, name).wait() == 0
    return saved(name)


def stop_when_replaced(file, how):
    old = pair_of("9", "a")
    inode = os.stat(file).st_ino
    run = start("11", "a")
    while run.poll() is None and os.stat(file).st_ino == inode:
        pass
    run.send_signal(how)
    run.wait()

    left = saved("a")
    new = pair_of("11", "a")
    assert left in (old, new) or left[1] == b"", "a stopped run left a mixed pair"
    assert sorted(os.listdir()) == ["a.json", "a.ppm"]


def overlap(pairs):
    runs = [start(customer, name) for name in pairs for customer in CUSTOMERS]
    assert [run.wait() for run in runs] == [0] * len(runs)
    for name in pairs:
        assert saved(name) in pairs[name], "overlapping runs left a mixed pair"
    assert sorted(os.listdir()) == ["a.json", "a.ppm", "b.json", "b.ppm"]


tries = int(sys.argv[1]) if len(sys.argv) > 1 else 5
for _ in range(tries):
    for file in ["a.ppm", "a.json"]:
        for how in [signal.SIGINT, signal.SIGKILL]:
            stop_when_replaced(file, how)

pairs = {name: [pair_of(customer, name) for customer in CUSTOMERS] for name in ["a", "b"]}
for _ in range(tries * 4):
    overlap(pairs)
