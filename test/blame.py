#!/usr/bin/env python3
"""Has the built server judge the most crossings, and the most images, that a construction can have.

The frame is set by long fractions, so that every reading becomes one. Each joining line is read from
its other end, and every last step is misplaced, so that each excuse has to be tried.
"""
import time

from served import MAX_STEPS, TEACHER, Server

SIDE = "1000000000000000003/9999999999999999967"
CANVAS = {"width_mm": 1000, "height_mm": 1000}


def offset(source, direction, mm):
    return {"kind": "offset", "from": source, "direction": direction, "distance": {"mm": mm}}


def ends(x, y, x2, y2):
    return {"x": x, "y": y, "x2": x2, "y2": y2}


# Each step's rule and reading. The top is 10 mm low, and the others follow it faithfully.
SOURCES = {
    "top": ({"kind": "edge", "side": "top"}, {"y": 10}),
    "left": ({"kind": "edge", "side": "left"}, {"x": 0}),
    "axis": (offset("left", "right", 500), {"x": 500}),
    "a": ({"kind": "crossing", "of": "top", "over": "left"}, {"x": 0, "y": 10}),
    "b": (offset("a", "right", 10), {"x": 10, "y": 10}),
    "foot": (offset("a", "down", 900), {"x": 0, "y": 910}),
    "short": ({"kind": "join", "from": "a", "to": "b"}, ends(10, 10, 0, 10)),
    "long": ({"kind": "join", "from": "b", "to": "foot"}, ends(0, 910, 10, 10)),
}


def judge(guru, rule, readings):
    """Fills the construction with steps of this rule, which take turns at the readings."""
    steps = dict(SOURCES)
    verdicts = {"top": "fresh", **dict.fromkeys(["a", "b", "foot", "short", "long"], "inherited")}
    for n in range(len(steps), MAX_STEPS):
        reading, verdicts[f"step {n}"] = readings[n % len(readings)]
        steps[f"step {n}"] = (rule, reading)
    draft = {
        "title": "The most", "units": {"mm": SIDE}, "width": {"mm": 1000}, "height": {"mm": 1000},
        "tolerance_mm": 1, "steps": [{"name": name, "rule": rule} for name, (rule, _) in steps.items()],
    }
    grid = guru.begin_grid(guru.enter(draft), CANVAS)
    for step in steps:
        guru.call("POST", f"{grid}/drawn", {"step": step})
    for step, (_, position) in reversed(steps.items()):  # So they're judged only once.
        began = time.monotonic()
        task = guru.call("POST", f"{grid}/measurements", {"step": step, "position": position})["task"]
    print(f"Judging each {rule['kind']}: {(time.monotonic() - began) * 1000:.0f} ms")
    assert {line["step"]: line["verdict"] for line in task["erase"]} == verdicts
    assert guru.call("GET", grid)["task"] == task
    guru.call("POST", f"{grid}/redraws", {"step": "top"})
    assert guru.call("GET", grid)["last_redraw"]["erased"] == task["erase"]


def main():
    with Server() as server:
        guru = server.log_in(TEACHER)

        # Only the short line's rounding puts this point on it, and nothing puts it on the long one.
        judge(guru, {"kind": "crossing", "of": "short", "over": "long"}, [({"x": 900, "y": 15}, "fresh")])

        # The image is led to (1000, 910), on the right edge.
        judge(guru, {"kind": "mirror", "of": "long", "across": "axis"}, [
            (ends(999.5, 865, 990, 10), "inherited"),
            (ends(998.9, 811, 990, 10), "fresh"),
        ])


if __name__ == "__main__":
    main()
