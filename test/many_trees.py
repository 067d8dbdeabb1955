#!/usr/bin/env python3
"""On a face with 10,000 trees, lines that no jacks can save mustn't hold up the plan."""
import json
import os
import subprocess

SIZE = 500
HEADER = f"ncols {SIZE}\nnrows {SIZE}\nxllcorner 0\nyllcorner 0\ncellsize 1\n"
RIG = dict(tower_height=22, cable=700, rigging=60, sag_percent=4,
           clearance=2, stream_clearance=20, lateral_reach=20)
CREEK = dict(name="Creek", buffer=5, path=[[0, 230], [SIZE, 230]])

# The whole job may take this many times as long as one with just the anchors above the obstacle.
MAX_RATIO = 2.5


def face(y):
    return 300 - y / 5 - y * y / 2500


def holder(name, x, y, height):
    return dict(name=name, x=x, y=y, height=height, approved=True)


def timed(job):
    """Returns the work order and the profiles, and the processor time that they took."""
    with open("job.json", "w") as file:
        json.dump(job, file)
    before = os.times().children_user
    report = subprocess.check_output(
        [os.environ["PROGRAM"], "job.json", "--elevation", "ground.asc", "--timber", "timber.asc"],
        encoding="utf-8")
    return report.split("UNREACHABLE PATCHES")[0], os.times().children_user - before


def is_quick(name, streams=(), ground=face, tree_height=16, max_break=30):
    """Plans a rounded face of 25 ha, where an obstacle at y = 230 stops four lines in five."""
    with open("ground.asc", "w") as file:
        file.write(HEADER)
        file.writelines(f"{ground(y):.2f} " * SIZE + "\n" for y in reversed(range(SIZE)))
    with open("timber.asc", "w") as file:
        file.write(HEADER + ("0.06 " * SIZE + "\n") * SIZE)
    anchors = [holder(f"A{i}", 2 + i % 100 * 5, 495 - i // 100 * 70, 10) for i in range(500)]
    trees = [holder(f"K{i}", 2.5 + i % 100 * 5, 2.5 + i // 100 * 5, tree_height)
             for i in range(10_000)]
    job = dict(block="Face", rig=RIG, anchors=anchors, streams=streams,
               towers=[dict(name=f"T{i}", x=10 + 12 * i, y=5) for i in range(0, 40, 8)],
               supports=dict(max_offset=7, max_break_percent=max_break, trees=trees))
    plan, whole = timed(job)
    near_plan, near = timed(dict(job, anchors=anchors[400:]))
    assert plan == near_plan and " jack: " in plan, name
    print(f"{name}: {whole:.1f} s, against {near:.1f} s")
    return whole <= MAX_RATIO * near


assert all([
    is_quick("a creek", [CREEK]),
    is_quick("a creek that's only just too high", [dict(CREEK, clearance=15)], tree_height=12),
    is_quick("a hole", ground=lambda y: -9999 if y == 230 else face(y)),
    is_quick("a bluff", ground=lambda y: face(y) + (20 if y == 230 else 0)),
    is_quick("a creek that needs too large a break", [CREEK], tree_height=21, max_break=7),
])
