#!/usr/bin/env python3
"""Has the built server judge the most crossings, and the most images, that a construction can have.

The frame is set by long fractions, so that every reading becomes one. Each joining line is read from
its other end, and every last step is misplaced, so that each excuse has to be tried.
"""
import http.client
import json
import os
import subprocess
import time

MAX_STEPS = 500
SIDE = "1000000000000000003/9999999999999999967"
CANVAS = {"width_mm": 1000, "height_mm": 1000}


def call(token, method, path, body=None):
    headers = {"Content-Type": "application/json", **({"Authorization": f"Bearer {token}"} if token else {})}
    connection = http.client.HTTPConnection("127.0.0.1", int(os.environ["PORT"]), timeout=60)
    connection.request(method, path, None if body is None else json.dumps(body), headers)
    response = connection.getresponse()
    text = response.read()
    connection.close()
    assert response.status in (200, 201), (method, path, response.status, text[:500])
    return json.loads(text)


def offset(source, direction, mm):
    return {"kind": "offset", "from": source, "direction": direction, "distance": {"mm": mm}}


def ends(x, y, x2, y2):
    return {"x": x, "y": y, "x2": x2, "y2": y2}


# Each step's rule and reading. The top is 10 mm low, and the others follow it faithfully.
SOURCES = {
    "top": ({"kind": "edge", "side": "top"}, {"y": 10}),
    "left": ({"kind": "edge", "side": "left"}, {"x": 0}),
    "axis": (offset("left", "right", 500), {"x": 500}),
    "a": ({"kind": "crossing", "of": "top", "over": "left"}, {"x": 0, "y": 10}),
    "b": (offset("a", "right", 10), {"x": 10, "y": 10}),
    "foot": (offset("a", "down", 900), {"x": 0, "y": 910}),
    "short": ({"kind": "join", "from": "a", "to": "b"}, ends(10, 10, 0, 10)),
    "long": ({"kind": "join", "from": "b", "to": "foot"}, ends(0, 910, 10, 10)),
}


def judge(guru, rule, readings):
    """Fills the construction with steps of this rule, which take turns at the readings."""
    steps = dict(SOURCES)
    verdicts = {"top": "fresh", **dict.fromkeys(["a", "b", "foot", "short", "long"], "inherited")}
    for n in range(len(steps), MAX_STEPS):
        reading, verdicts[f"step {n}"] = readings[n % len(readings)]
        steps[f"step {n}"] = (rule, reading)
    draft = {
        "title": "The most", "units": {"mm": SIDE}, "width": {"mm": 1000}, "height": {"mm": 1000},
        "tolerance_mm": 1, "steps": [{"name": name, "rule": rule} for name, (rule, _) in steps.items()],
    }
    new = {"construction": call(guru, "POST", "/constructions", draft)["id"], "canvas": CANVAS}
    grid = "/grids/" + call(guru, "POST", "/grids", new)["id"]
    for step in steps:
        call(guru, "POST", f"{grid}/drawn", {"step": step})
    for step, (_, position) in reversed(steps.items()):  # So they're judged only once.
        began = time.monotonic()
        task = call(guru, "POST", f"{grid}/measurements", {"step": step, "position": position})["task"]
    print(f"Judging each {rule['kind']}: {(time.monotonic() - began) * 1000:.0f} ms")
    assert {line["step"]: line["verdict"] for line in task["erase"]} == verdicts
    assert call(guru, "GET", grid)["task"] == task
    call(guru, "POST", f"{grid}/redraws", {"step": "top"})
    assert call(guru, "GET", grid)["last_redraw"]["erased"] == task["erase"]


teacher = {"TEACHER_NAME": "guru", "TEACHER_PASSWORD": "a long password"}
server = subprocess.Popen(
    [os.environ["PROGRAM"]], env={**os.environ, **teacher}, stdout=subprocess.PIPE, stderr=open("log", "a")
)
try:
    assert server.stdout.readline(), "the server didn't start"
    guru = call(None, "POST", "/login", {"name": "guru", "password": "a long password"})["token"]

    # Only the short line's rounding puts this point on it, and nothing puts it on the long one.
    judge(guru, {"kind": "crossing", "of": "short", "over": "long"}, [({"x": 900, "y": 15}, "fresh")])

    # The image is led to (1000, 910), on the right edge.
    judge(guru, {"kind": "mirror", "of": "long", "across": "axis"}, [
        (ends(999.5, 865, 990, 10), "inherited"),
        (ends(998.9, 811, 990, 10), "fresh"),
    ])

    server.terminate()
    assert server.wait(30) == 0
finally:
    server.kill()
