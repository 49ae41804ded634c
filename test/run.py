#!/usr/bin/env python3
"""Takes the built server through the largest construction, against a model in Python's fractions.

The construction has the most steps, the longest notes and nearly the longest fractions. Its first
line is misplaced, and nothing is checked until the end, so that nearly all of it is redrawn.
A second construction is as long, and nearly every step of it drifts.
"""
import http.client
import json
import math
import os
import random
import subprocess
import time
from fractions import Fraction

PORT = int(os.environ["PORT"])
MAX_STEPS = 500
SIZE = 120  # the frame's width and height, in angula
CANVAS = {"width_mm": 99_999.7, "height_mm": 70_001.3, "margin_mm": 1000.1}
SCALE = (Fraction("70001.3") - 2 * Fraction("1000.1")) / SIZE
ORIGIN = {"x": (Fraction("99999.7") - SIZE * SCALE) / 2, "y": Fraction("1000.1")}
slowest = {}


def start():
    teacher = {"TEACHER_NAME": "guru", "TEACHER_PASSWORD": "a long password"}
    server = subprocess.Popen(
        [os.environ["PROGRAM"]], env={**os.environ, **teacher}, stdout=subprocess.PIPE, stderr=open("log", "a")
    )
    assert server.stdout.readline(), "the server didn't start"
    return server


def call(token, method, path, body=None, status=200):
    headers = {"Content-Type": "application/json"}
    if token:
        headers["Authorization"] = f"Bearer {token}"
    began = time.monotonic()
    connection = http.client.HTTPConnection("127.0.0.1", PORT, timeout=60)
    connection.request(method, path, None if body is None else json.dumps(body), headers)
    response = connection.getresponse()
    text = response.read()
    connection.close()
    route = method + " " + "/".join(path.split("?")[0].split("/")[1::2])
    slowest[route] = max(slowest.get(route, 0), time.monotonic() - began)
    assert response.status == status, (method, path, response.status, text[:500])
    return json.loads(text)


def sources(rule):
    return [rule[key] for key in ("from", "to", "of", "over", "across") if key in rule]


def build(rule, places):
    """Where a rule leads from `places`, as a dictionary of coordinates in angula."""
    given = [places[name] for name in sources(rule)]
    if rule["kind"] == "edge":
        return {"y": Fraction(0)} if rule["side"] == "top" else {"x": Fraction(0)}
    if rule["kind"] == "offset":
        axis = "y" if rule["direction"] == "down" else "x"
        return {**given[0], axis: given[0][axis] + Fraction(rule["distance"]["angula"])}
    a, b = given
    if rule["kind"] == "between":
        return {axis: a[axis] + (b[axis] - a[axis]) * Fraction(rule["part"]) for axis in a}
    if rule["kind"] == "join":
        return {**a, "x2": b["x"], "y2": b["y"]}
    if "x2" not in a:
        return {**a, **b}
    slope_a, slope_b = ((line["y2"] - line["y"]) / (line["x2"] - line["x"]) for line in given)
    x = (b["y"] - a["y"] + slope_a * a["x"] - slope_b * b["x"]) / (slope_a - slope_b)
    return {"x": x, "y": a["y"] + slope_a * (x - a["x"])}


def largest_rules():
    """A square, and many lines across it that are set by long fractions and cross its diagonal."""
    rng = random.Random(1)
    rules = {
        "top": {"kind": "edge", "side": "top"},
        "left": {"kind": "edge", "side": "left"},
        "a": {"kind": "crossing", "of": "top", "over": "left"},
        "b": {"kind": "offset", "from": "a", "direction": "right", "distance": {"angula": 100}},
        "c": {"kind": "offset", "from": "b", "direction": "down", "distance": {"angula": 100}},
        "d": {"kind": "offset", "from": "a", "direction": "down", "distance": {"angula": 100}},
        "rising": {"kind": "join", "from": "d", "to": "b"},
        "near c": {"kind": "between", "from": "c", "to": "b", "part": "1/9"},
    }
    while len(rules) < MAX_STEPS:
        n = len(rules)
        part, other = (f"{rng.randrange(10**15, 10**16)}/{rng.randrange(5 * 10**16, 10**17)}" for _ in range(2))
        rules[f"point {n}"] = {"kind": "between", "from": "a", "to": "d", "part": part}
        rules[f"end {n}"] = {"kind": "between", "from": "near c", "to": "b", "part": other}
        rules[f"line {n}"] = {"kind": "join", "from": f"point {n}", "to": f"end {n}"}
        rules[f"crossing {n}"] = {"kind": "crossing", "of": f"line {n}", "over": "rising"}
    return rules


def ruler(place):
    """Reads a place to the nearest tenth of a millimeter."""
    return {
        axis: math.floor((ORIGIN[axis[0]] + value * SCALE) * 10 + Fraction(1, 2)) / 10
        for axis, value in place.items()
    }


def work(token, grid, drawn, slips):
    """Builds each step from what's really on the canvas, until there's some other task."""
    task = call(token, "GET", grid)["task"]
    while task["action"] in ("draw", "measure"):
        step = task["step"]
        if task["action"] == "draw":
            drawn[step] = {axis: value + slips.get(step, 0) for axis, value in build(RULES[step], drawn).items()}
            task = call(token, "POST", f"{grid}/drawn", {"step": step})["task"]
        else:
            task = call(token, "POST", f"{grid}/measurements", {"step": step, "position": ruler(drawn[step])})["task"]
    return task


def measure_all(token, grid, drawn):
    for step, place in drawn.items():
        task = call(token, "POST", f"{grid}/measurements", {"step": step, "position": ruler(place)})["task"]
    return task


def correct_every_line(guru, pema, construction):
    """Every line is misread and then corrected, and the teacher sees each first reading."""
    grid = "/grids/" + call(pema, "POST", "/grids", {"construction": construction, "canvas": CANVAS}, 201)["id"]
    misread = {}
    work(pema, grid, misread, dict.fromkeys(RULES, Fraction(1, 10)))
    measure_all(pema, grid, misread)
    assert measure_all(pema, grid, truth)["action"] == "wait_for_teacher"
    assert [line["replaced"] for line in call(guru, "GET", grid)["lines"]] == [ruler(misread[step]) for step in RULES]
    [waiting] = call(guru, "GET", "/reviews")["items"]
    assert (waiting["redraws"], waiting["corrected"]) == (0, MAX_STEPS)
    call(guru, "POST", f"{grid}/send-back", {"step": "top"})
    assert call(pema, "GET", "/grids")["items"][0]["corrected"] == 1  # Only "left" isn't rubbed out.


def drift_every_mirror(guru, pema, draft):
    """The axis is 0.2 mm out, which is within tolerance, and every mirror image doubles that."""
    rules = {
        "left": {"kind": "edge", "side": "left"},
        "axis": {"kind": "offset", "from": "left", "direction": "right", "distance": {"angula": 30}},
    }
    mirrors = [f"mirror {n}" for n in range(len(rules), MAX_STEPS)]
    rules.update(dict.fromkeys(mirrors, {"kind": "mirror", "of": "left", "across": "axis"}))
    steps = [{"name": name, "rule": rule} for name, rule in rules.items()]
    construction = call(guru, "POST", "/constructions", {**draft, "steps": steps}, 201)["id"]
    new = {"construction": construction, "canvas": {"width_mm": 120, "height_mm": 120}}
    grid = "/grids/" + call(pema, "POST", "/grids", new, 201)["id"]
    leads_to = {
        "Rule a vertical line 0.0 mm from the left of the canvas.": 0,
        "Rule a vertical line 30 angula (30.0 mm) right of 'left'.": 30.2,
        "Rule a vertical line that mirrors 'left' across 'axis'.": 60.4,
        "Rule a vertical line 60.0 mm from the left of the canvas.": 60,
    }

    drawn, task = {}, call(pema, "GET", grid)["task"]
    while task["action"] != "wait_for_teacher":
        step = task["step"]
        if task["action"] == "draw":
            drawn[step] = {"x": leads_to[task["instruction"]]}
            task = call(pema, "POST", f"{grid}/drawn", {"step": step})["task"]
        elif task["action"] == "measure":
            task = call(pema, "POST", f"{grid}/measurements", {"step": step, "position": drawn[step]})["task"]
        else:
            assert [(line["step"], line["verdict"]) for line in task["erase"]] == [(mirrors.pop(0), "drifted")]
            task = call(pema, "POST", f"{grid}/redraws", {"step": step})["task"]
    assert not mirrors


RULES = largest_rules()
truth = {}
for name, rule in RULES.items():
    truth[name] = build(rule, truth)
bits = max(value.numerator.bit_length() for place in truth.values() for value in place.values())
assert len(RULES) == MAX_STEPS and 110 < bits <= 128, bits

server = start()
try:
    guru = call(None, "POST", "/login", {"name": "guru", "password": "a long password"})["token"]
    call(guru, "POST", "/apprentices", {"name": "pema", "password": "another password"}, 201)
    pema = call(None, "POST", "/login", {"name": "pema", "password": "another password"})["token"]
    draft = {
        "title": "The largest",
        "units": {"tala": 12, "angula": 1},
        "width": {"tala": 10},
        "height": {"tala": 10},
        "tolerance_mm": 0.2,
        "steps": [{"name": name, "rule": rule, "note": "\U0001f58c" * 500} for name, rule in RULES.items()],
    }
    one_more = {"name": "one more", "rule": RULES["top"]}
    call(guru, "POST", "/constructions", {**draft, "steps": draft["steps"] + [one_more]}, 400)
    construction = call(guru, "POST", "/constructions", draft, 201)["id"]
    assert len(call(guru, "GET", f"/constructions/{construction}")["steps"]) == MAX_STEPS
    grid = "/grids/" + call(pema, "POST", "/grids", {"construction": construction, "canvas": CANVAS}, 201)["id"]

    # Every step but "left" is built from "top". All are measured, so each has to be judged.
    drawn = {}
    work(pema, grid, drawn, {"top": Fraction(1, 10)})
    task = measure_all(pema, grid, drawn)
    assert task["action"] == "redraw" and task["step"] == "top", task["action"]
    expected = [
        {"step": step, "verdict": "fresh" if step == "top" else "inherited",
         "measured": ruler(drawn[step]), "should_be": ruler(truth[step])}
        for step in RULES if step != "left"
    ]
    assert task["erase"] == expected
    call(pema, "POST", f"{grid}/redraws", {"step": "top"})

    server.kill()
    server.wait()
    server = start()
    assert call(pema, "GET", f"{grid}/redraws")["items"][0]["erased"] == expected
    assert work(pema, grid, drawn, {})["action"] == "wait_for_teacher"
    lines = call(guru, "GET", grid)["lines"]
    assert [line["should_be"] for line in lines] == [ruler(place) for place in truth.values()]
    assert call(guru, "GET", "/reviews")["items"][0]["apprentice"] == "pema"
    assert call(guru, "POST", f"{grid}/approve")["task"]["action"] == "begin_figure"

    # Two more grids, with a slip at every step, make the longest list of practice.
    for _ in range(2):
        grid = "/grids/" + call(pema, "POST", "/grids", {"construction": construction, "canvas": CANVAS}, 201)["id"]
        work(pema, grid, drawn, dict.fromkeys(RULES, Fraction(1, 10)))
        assert {line["verdict"] for line in measure_all(pema, grid, drawn)["erase"]} == {"fresh"}
        call(pema, "POST", f"{grid}/redraws", {"step": "top"})
    weak, cursor = [], ""
    while cursor is not None:
        page = call(pema, "GET", f"/practice?limit=200&from={cursor}")
        weak += [drill["step"] for drill in page["items"]]
        cursor = page["next"]
    assert weak == [step for step in RULES if step != "left"]

    correct_every_line(guru, pema, construction)
    drift_every_mirror(guru, pema, draft)

    server.terminate()
    assert server.wait(30) == 0
    for route, seconds in slowest.items():
        print(f"{route}: at most {seconds * 1000:.0f} ms")
finally:
    server.kill()
