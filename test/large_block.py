#!/usr/bin/env python3
"""Plans 100 ha on a 1 m grid with the built program, and checks what it prints from scratch."""
import csv
import json
import math
import os
import re
import subprocess

SIZE = 1000
EAST, NORTH = 1_650_000, 5_420_000
BUFFER = 5
MAX_OFFSET, MAX_BREAK, TREE_HEIGHT = 7, 30, 16
RIG = dict(tower_height=22, cable=600, rigging=60, sag_percent=6,
           clearance=2, stream_clearance=25, lateral_reach=20)


def stream_y(x):
    return 500 + 50 * math.sin(x / 110)


def height(x, y):
    away = abs(y - stream_y(x))
    return 100 + x / 20 + 130 * math.sin(away / 170) + away / 16 * math.sin(x / 45)


def place(name, x, y, **more):
    return dict(name=name, x=EAST + x, y=NORTH + y, **more)


ground = [[round(height(x, y), 2) for x in range(SIZE)] for y in range(SIZE)]
timber = [[(x // 90 + y // 70) % 8 / 100 for x in range(SIZE)] for y in range(SIZE)]
towers = {f"T{i}": (25 + i // 2 * 50, 260 + i % 2 * 480) for i in range(40)}
anchors = {f"A{i}": (10.5 + i // 10 * 20, 50.5 + i % 10 * 100) for i in range(500)}
trees = {f"K{i}": (i * 617 % 997 + 0.25, i * i * 31 % 991 + 0.75) for i in range(700)}
approved = {name for i, name in enumerate([*anchors, *trees]) if i % 7}


def write_inputs():
    for name, rows in ("ground.asc", ground), ("timber.asc", timber):
        with open(name, "w") as file:
            file.write(f"ncols {SIZE}\nnrows {SIZE}\ncellsize 1\n")
            file.write(f"xllcorner {EAST}\nyllcorner {NORTH}\n")
            file.writelines(" ".join(map(str, row)) + "\n" for row in reversed(rows))
    path = [[EAST + x, NORTH + stream_y(x)] for x in range(-20, SIZE + 20, 5)]
    with open("job.json", "w") as file:
        json.dump(dict(
            block="Large", rig=RIG,
            towers=[place(name, *at) for name, at in towers.items()],
            anchors=[place(name, *at, height=8, approved=name in approved)
                     for name, at in anchors.items()],
            streams=[dict(name="River", buffer=BUFFER, path=path)]), file)


def add_supports():
    with open("job.json") as file:
        job = json.load(file)
    job["supports"] = dict(
        max_offset=MAX_OFFSET, max_break_percent=MAX_BREAK,
        trees=[place(name, *at, height=TREE_HEIGHT, approved=name in approved)
               for name, at in trees.items()])
    with open("job.json", "w") as file:
        json.dump(job, file)


def add_seep():
    """Lists a laxer stream first, whose strip covers all of the river's."""
    with open("job.json") as file:
        job = json.load(file)
    [river] = job["streams"]
    job["streams"] = [dict(river, name="Seep", buffer=2 * BUFFER, clearance=4), river]
    with open("job.json", "w") as file:
        json.dump(job, file)


def run(*options):
    inputs = ["job.json", "--elevation", "ground.asc", "--timber", "timber.asc"]
    return subprocess.check_output([os.environ["PROGRAM"], *inputs, *options], encoding="utf-8")


def jack_at(tower, anchor, tree):
    """Returns how far along the line a tree's jack is, as a fraction of it, and its height."""
    (x0, y0), (x1, y1), (x, y) = towers[tower], anchors[anchor], trees[tree]
    part = ((x - x0) * (x1 - x0) + (y - y0) * (y1 - y0)) / ((x1 - x0) ** 2 + (y1 - y0) ** 2)
    offset = math.dist((x, y), (x0 + (x1 - x0) * part, y0 + (y1 - y0) * part))
    assert tree in approved and 0 < part < 1 and offset <= MAX_OFFSET + 1e-9, (tower, anchor, tree)
    return part, ground[int(y)][int(x)] + TREE_HEIGHT


def check_line(tower, anchor, jacks=()):
    assert anchor in approved, anchor
    (x0, y0), (x1, y1) = towers[tower], anchors[anchor]
    length = math.hypot(x1 - x0, y1 - y0)
    holds = [(0, ground[y0][x0] + RIG["tower_height"]),
             *(jack_at(tower, anchor, tree) for tree in jacks),
             (1, ground[int(y1)][int(x1)] + 8)]
    cable, slopes = [], []
    for (near, start), (far, end) in zip(holds, holds[1:]):
        assert near < far, (tower, anchor)
        sag = length * (far - near) * RIG["sag_percent"] / 100
        slopes.append(100 * (end - start) / (length * (far - near)))
        for t in (step / 4000 for step in range(4001)):
            part = near + (far - near) * t
            cable.append((x0 + (x1 - x0) * part, y0 + (y1 - y0) * part,
                          start + (end - start) * t - 4 * sag * t * (1 - t)))
    for before, after in zip(slopes, slopes[1:]):
        assert -1e-9 <= before - after <= MAX_BREAK + 1e-9, (tower, anchor)
    assert sum(map(math.dist, cable, cable[1:])) + RIG["rigging"] <= RIG["cable"], (tower, anchor)
    for x, y, z in cable:
        needed = RIG["stream_clearance" if abs(y - stream_y(x)) < BUFFER else "clearance"]
        assert z - ground[int(y)][int(x)] >= needed, (tower, anchor, x, y)


def check_cells(report, lines):
    seen, volumes = set(), dict.fromkeys(lines, 0)
    for easting, northing, volume, line, patch in csv.reader(run("--cells").splitlines()[1:]):
        x, y = int(float(easting)) - EAST, int(float(northing)) - NORTH
        assert (x, y) not in seen and float(volume) == timber[y][x] > 0, (x, y)
        assert bool(line) != bool(patch), (x, y)
        seen.add((x, y))
        if line:
            volumes[line] += float(volume)
    assert len(seen) == sum(volume > 0 for row in timber for volume in row)
    printed = dict(re.findall(r"^ +(\d+) +A\d+ .* ([\d,.]+)$", report, re.M))
    for line, volume in volumes.items():
        assert volume > 0 and abs(float(printed[line].replace(",", "")) - volume) < 0.051, line


def ordered_lines(report):
    """Returns each line's number, tower and anchor, as the crew reads them in the work order."""
    setups = re.findall(r"^Setup \d+: (T\d+),.*\n.*\n((?:.+\n)+)", report, re.M)
    return [(row.split()[0], tower, row.split()[1])
            for tower, rows in setups for row in rows.splitlines() if " jack: " not in row]


write_inputs()
report = run()
lines = ordered_lines(report)
assert lines == re.findall(r"^Line (\d+): (T\d+) .* to (A\d+) ", report, re.M)
assert len(lines) > 50
for _, tower, anchor in lines:
    check_line(tower, anchor)
check_cells(report, [number for number, _, _ in lines])

add_supports()
add_seep()
report = run()
jack_counts = set()
for number, tower, anchor in ordered_lines(report):
    jacks = re.findall(rf"^  Line {number} jack: (K\d+) ", report, re.M)
    check_line(tower, anchor, jacks)
    jack_counts.add(len(jacks))
assert jack_counts == {0, 1, 2}
assert set(re.findall(r"(\S+)  (Seep|River)$", report, re.M)) == {("4", "Seep"), ("25", "River")}
