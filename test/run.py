#!/usr/bin/env python3
"""Takes the built server through the largest construction, against a model in Python's fractions.

The construction has the most steps, the longest notes and nearly the longest fractions. Its first
line is misplaced, and nothing is checked until the end, so that nearly all of it is redrawn.
A second construction is as long, and nearly every step of it drifts. A third asks for both ends,
and nearly all of it is built from two tilted lines.
"""
import http.client
import json
import math
import os
import random
import subprocess
import time
from fractions import Fraction

PORT = int(os.environ["PORT"])
MAX_STEPS = 500
SIZE = 120  # the frame's width and height, in angula
CANVAS = {"width_mm": 99_999.7, "height_mm": 70_001.3, "margin_mm": 1000.1}
SCALE = (Fraction("70001.3") - 2 * Fraction("1000.1")) / SIZE
ORIGIN = {"x": (Fraction("99999.7") - SIZE * SCALE) / 2, "y": Fraction("1000.1")}
slowest = {}


def start():
    teacher = {"TEACHER_NAME": "guru", "TEACHER_PASSWORD": "a long password"}
    server = subprocess.Popen(
        [os.environ["PROGRAM"]], env={**os.environ, **teacher}, stdout=subprocess.PIPE, stderr=open("log", "a")
    )
    assert server.stdout.readline(), "the server didn't start"
    return server


def call(token, method, path, body=None, status=200):
    headers = {"Content-Type": "application/json"}
    if token:
        headers["Authorization"] = f"Bearer {token}"
    began = time.monotonic()
    connection = http.client.HTTPConnection("127.0.0.1", PORT, timeout=60)
    connection.request(method, path, None if body is None else json.dumps(body), headers)
    response = connection.getresponse()
    text = response.read()
    connection.close()
    route = method + " " + "/".join(path.split("?")[0].split("/")[1::2])
    slowest[route] = max(slowest.get(route, 0), time.monotonic() - began)
    assert response.status == status, (method, path, response.status, text[:500])
    return json.loads(text)


def sources(rule):
    return [rule[key] for key in ("from", "to", "of", "over", "across", "through") if key in rule]


def build(rule, places):
    """Where a rule leads from `places`, as a dictionary of coordinates in angula."""
    given = [places[name] for name in sources(rule)]
    if rule["kind"] == "edge":
        return {"y": Fraction(0)} if rule["side"] == "top" else {"x": Fraction(0)}
    if rule["kind"] == "offset":
        axis = "y" if rule["direction"] == "down" else "x"
        return {**given[0], axis: given[0][axis] + Fraction(rule["distance"]["angula"])}
    a, b = given
    if rule["kind"] == "between":
        return {axis: a[axis] + (b[axis] - a[axis]) * Fraction(rule["part"]) for axis in a}
    if rule["kind"] == "join":
        return {**a, "x2": b["x"], "y2": b["y"]}
    if "x2" not in a:
        return {**a, **b}
    slope_a, slope_b = ((line["y2"] - line["y"]) / (line["x2"] - line["x"]) for line in given)
    x = (b["y"] - a["y"] + slope_a * a["x"] - slope_b * b["x"]) / (slope_a - slope_b)
    return {"x": x, "y": a["y"] + slope_a * (x - a["x"])}


def largest_rules():
    """A square, and many lines across it that are set by long fractions and cross its diagonal."""
    rng = random.Random(1)
    rules = {
        "top": {"kind": "edge", "side": "top"},
        "left": {"kind": "edge", "side": "left"},
        "a": {"kind": "crossing", "of": "top", "over": "left"},
        "b": {"kind": "offset", "from": "a", "direction": "right", "distance": {"angula": 100}},
        "c": {"kind": "offset", "from": "b", "direction": "down", "distance": {"angula": 100}},
        "d": {"kind": "offset", "from": "a", "direction": "down", "distance": {"angula": 100}},
        "rising": {"kind": "join", "from": "d", "to": "b"},
        "near c": {"kind": "between", "from": "c", "to": "b", "part": "1/9"},
    }
    while len(rules) < MAX_STEPS:
        n = len(rules)
        part, other = (f"{rng.randrange(10**15, 10**16)}/{rng.randrange(5 * 10**16, 10**17)}" for _ in range(2))
        rules[f"point {n}"] = {"kind": "between", "from": "a", "to": "d", "part": part}
        rules[f"end {n}"] = {"kind": "between", "from": "near c", "to": "b", "part": other}
        rules[f"line {n}"] = {"kind": "join", "from": f"point {n}", "to": f"end {n}"}
        rules[f"crossing {n}"] = {"kind": "crossing", "of": f"line {n}", "over": "rising"}
    return rules


def ruler(place):
    """Reads a place to the nearest tenth of a millimeter."""
    return {
        axis: math.floor((ORIGIN[axis[0]] + value * SCALE) * 10 + Fraction(1, 2)) / 10
        for axis, value in place.items()
    }


def work(token, grid, drawn, slips, draw=lambda step, drawn: build(RULES[step], drawn)):
    """Builds each step from what's really on the canvas, until there's some other task."""
    task = call(token, "GET", grid)["task"]
    while task["action"] in ("draw", "measure"):
        step = task["step"]
        if task["action"] == "draw":
            drawn[step] = {axis: value + slips.get(step, 0) for axis, value in draw(step, drawn).items()}
            task = call(token, "POST", f"{grid}/drawn", {"step": step})["task"]
        else:
            task = call(token, "POST", f"{grid}/measurements", {"step": step, "position": ruler(drawn[step])})["task"]
    return task


def measure_all(token, grid, drawn):
    for step, place in drawn.items():
        task = call(token, "POST", f"{grid}/measurements", {"step": step, "position": ruler(place)})["task"]
    return task


def correct_every_line(guru, pema, construction):
    """Every line is misread and then corrected, and the teacher sees each first reading."""
    grid = "/grids/" + call(pema, "POST", "/grids", {"construction": construction, "canvas": CANVAS}, 201)["id"]
    misread = {}
    work(pema, grid, misread, dict.fromkeys(RULES, Fraction(1, 10)))
    measure_all(pema, grid, misread)
    assert measure_all(pema, grid, truth)["action"] == "wait_for_teacher"
    assert [line["replaced"] for line in call(guru, "GET", grid)["lines"]] == [ruler(misread[step]) for step in RULES]
    [waiting] = call(guru, "GET", "/reviews")["items"]
    assert (waiting["redraws"], waiting["corrected"]) == (0, MAX_STEPS)
    call(guru, "POST", f"{grid}/send-back", {"step": "top"})
    assert call(pema, "GET", "/grids")["items"][0]["corrected"] == 1  # Only "left" isn't rubbed out.


def drift_every_mirror(guru, pema, draft):
    """The axis is 0.2 mm out, which is within tolerance, and every mirror image doubles that."""
    rules = {
        "left": {"kind": "edge", "side": "left"},
        "axis": {"kind": "offset", "from": "left", "direction": "right", "distance": {"angula": 30}},
    }
    mirrors = [f"mirror {n}" for n in range(len(rules), MAX_STEPS)]
    rules.update(dict.fromkeys(mirrors, {"kind": "mirror", "of": "left", "across": "axis"}))
    steps = [{"name": name, "rule": rule} for name, rule in rules.items()]
    construction = call(guru, "POST", "/constructions", {**draft, "steps": steps}, 201)["id"]
    new = {"construction": construction, "canvas": {"width_mm": 120, "height_mm": 120}}
    grid = "/grids/" + call(pema, "POST", "/grids", new, 201)["id"]
    leads_to = {
        "Rule a vertical line 0.0 mm from the left of the canvas.": 0,
        "Rule a vertical line 30 angula (30.0 mm) right of 'left'.": 30.2,
        "Rule a vertical line that mirrors 'left' across 'axis'.": 60.4,
        "Rule a vertical line 60.0 mm from the left of the canvas.": 60,
    }

    drawn, task = {}, call(pema, "GET", grid)["task"]
    while task["action"] != "wait_for_teacher":
        step = task["step"]
        if task["action"] == "draw":
            drawn[step] = {"x": leads_to[task["instruction"]]}
            task = call(pema, "POST", f"{grid}/drawn", {"step": step})["task"]
        elif task["action"] == "measure":
            task = call(pema, "POST", f"{grid}/measurements", {"step": step, "position": drawn[step]})["task"]
        else:
            assert [(line["step"], line["verdict"]) for line in task["erase"]] == [(mirrors.pop(0), "drifted")]
            task = call(pema, "POST", f"{grid}/redraws", {"step": step})["task"]
    assert not mirrors


def tilted_rules():
    """Lines that are set by long fractions, and their crossings and images in the two axes."""
    rng = random.Random(2)
    rules = {
        "top": {"kind": "edge", "side": "top"},
        "left": {"kind": "edge", "side": "left"},
        "bottom": {"kind": "offset", "from": "top", "direction": "down", "distance": {"angula": 100}},
        "right": {"kind": "offset", "from": "left", "direction": "right", "distance": {"angula": 100}},
        "middle": {"kind": "between", "from": "top", "to": "bottom", "part": "1/2"},
        "axis": {"kind": "between", "from": "left", "to": "right", "part": "1/2"},
        "a": {"kind": "crossing", "of": "top", "over": "left"},
    }
    while len(rules) < MAX_STEPS:
        n = len(rules)
        part, other = (f"{rng.randrange(10**15, 10**16)}/{rng.randrange(5 * 10**16, 10**17)}" for _ in range(2))
        rules[f"level {n}"] = {"kind": "between", "from": "top", "to": "bottom", "part": part}
        rules[f"upright {n}"] = {"kind": "between", "from": "left", "to": "right", "part": other}
        rules[f"lower {n}"] = {"kind": "mirror", "of": f"level {n}", "across": "middle"}
        rules[f"point {n}"] = {"kind": "crossing", "of": f"upright {n}", "over": f"lower {n}"}
        rules[f"line {n}"] = {"kind": "join", "from": "a", "to": f"point {n}"}
        rules[f"image {n}"] = {"kind": "mirror", "of": f"line {n}", "across": "axis"}
        rules[f"turned {n}"] = {"kind": "mirror", "of": f"image {n}", "across": "middle"}
        rules[f"crossing {n}"] = {"kind": "crossing", "of": f"turned {n}", "over": "middle"}
        rules[f"through {n}"] = {"kind": "vertical", "through": f"crossing {n}"}
    return dict(list(rules.items())[:MAX_STEPS])


def with_ends(line):
    """Fills in the canvas's edges, at which a horizontal or vertical line is read."""
    edges = {"x": 0, "y": 0, "x2": Fraction(str(CANVAS["width_mm"])), "y2": Fraction(str(CANVAS["height_mm"]))}
    return {**{axis: (mm - ORIGIN[axis[0]]) / SCALE for axis, mm in edges.items()}, **line}


def build_tilted(rule, places):
    """As `build`, where a horizontal line has y and y2, and a vertical one has x and x2."""
    kind, given = rule["kind"], [places[name] for name in sources(rule)]
    if kind == "edge":
        return dict.fromkeys(("y", "y2") if rule["side"] == "top" else ("x", "x2"), Fraction(0))
    if kind == "vertical":
        return dict.fromkeys(("x", "x2"), given[0]["x"])
    if kind == "offset":
        return {end: value + rule["distance"]["angula"] for end, value in given[0].items()}
    if kind in ("between", "join"):
        return build(rule, places)
    a, b = given
    if kind == "crossing":
        a, b = with_ends(a), with_ends(b)
        side, side2 = ((b["x2"] - b["x"]) * (a["y" + n] - b["y"]) - (b["y2"] - b["y"]) * (a["x" + n] - b["x"]) for n in ("", "2"))
        return {axis: a[axis] + (a[axis + "2"] - a[axis]) * side / (side - side2) for axis in "xy"}
    if a.keys() == b.keys():
        return {end: 2 * b[end] - a[end] for end in a}
    (moved, kept), b = "xy" if "x" in b else "yx", with_ends(b)
    slope = (b[moved + "2"] - b[moved]) / (b[kept + "2"] - b[kept])
    return {**a, **{moved + n: 2 * (b[moved] + slope * (a[kept + n] - b[kept])) - a[moved + n] for n in ("", "2")}}


def tilt_every_line(guru, pema, draft):
    """The two edges are each 6 cm out at one end, and all the rest is built faithfully."""
    rules, belongs = tilted_rules(), {}
    for step, rule in rules.items():
        belongs[step] = build_tilted(rule, belongs)
    steps = [{"name": name, "rule": rule} for name, rule in rules.items()]
    construction = call(guru, "POST", "/constructions", {**draft, "both_ends": True, "steps": steps}, 201)["id"]
    grid = "/grids/" + call(pema, "POST", "/grids", {"construction": construction, "canvas": CANVAS}, 201)["id"]
    tilted = {"top": {"y": 0, "y2": Fraction(1, 10)}, "left": {"x": Fraction(-1, 10), "x2": 0}}

    def draw(step, drawn):
        return tilted.pop(step, None) or build_tilted(rules[step], drawn)

    drawn = {}
    work(pema, grid, drawn, {}, draw)
    task = measure_all(pema, grid, dict(reversed(drawn.items())))  # So they're judged only once.
    erased = ["top"]
    for step, rule in rules.items():
        if any(source in erased for source in sources(rule)):
            erased.append(step)
    assert task["erase"] == [
        {"step": step, "verdict": "fresh" if step == "top" else "inherited",
         "measured": ruler(drawn[step]), "should_be": ruler(belongs[step])}
        for step in erased
    ]
    call(pema, "POST", f"{grid}/redraws", {"step": "top"})
    assert [line["step"] for line in call(pema, "GET", grid)["lines"]] == [step for step in rules if step not in erased]
    call(pema, "POST", f"{grid}/redraws", {"step": "left"})
    assert work(pema, grid, drawn, {}, draw)["action"] == "wait_for_teacher"
    assert [line["measured"] for line in call(guru, "GET", grid)["lines"]] == [ruler(place) for place in belongs.values()]


RULES = largest_rules()
truth = {}
for name, rule in RULES.items():
    truth[name] = build(rule, truth)
bits = max(value.numerator.bit_length() for place in truth.values() for value in place.values())
assert len(RULES) == MAX_STEPS and 110 < bits <= 128, bits

server = start()
try:
    guru = call(None, "POST", "/login", {"name": "guru", "password": "a long password"})["token"]
    call(guru, "POST", "/apprentices", {"name": "pema", "password": "another password"}, 201)
    pema = call(None, "POST", "/login", {"name": "pema", "password": "another password"})["token"]
    draft = {
        "title": "The largest",
        "units": {"tala": 12, "angula": 1},
        "width": {"tala": 10},
        "height": {"tala": 10},
        "tolerance_mm": 0.2,
        "steps": [{"name": name, "rule": rule, "note": "\U0001f58c" * 500} for name, rule in RULES.items()],
    }
    one_more = {"name": "one more", "rule": RULES["top"]}
    call(guru, "POST", "/constructions", {**draft, "steps": draft["steps"] + [one_more]}, 400)
    construction = call(guru, "POST", "/constructions", draft, 201)["id"]
    assert len(call(guru, "GET", f"/constructions/{construction}")["steps"]) == MAX_STEPS
    grid = "/grids/" + call(pema, "POST", "/grids", {"construction": construction, "canvas": CANVAS}, 201)["id"]

    # Every step but "left" is built from "top". All are measured, so each has to be judged.
    drawn = {}
    work(pema, grid, drawn, {"top": Fraction(1, 10)})
    task = measure_all(pema, grid, drawn)
    assert task["action"] == "redraw" and task["step"] == "top", task["action"]
    expected = [
        {"step": step, "verdict": "fresh" if step == "top" else "inherited",
         "measured": ruler(drawn[step]), "should_be": ruler(truth[step])}
        for step in RULES if step != "left"
    ]
    assert task["erase"] == expected
    call(pema, "POST", f"{grid}/redraws", {"step": "top"})

    server.kill()
    server.wait()
    server = start()
    assert call(pema, "GET", f"{grid}/redraws")["items"][0]["erased"] == expected
    assert work(pema, grid, drawn, {})["action"] == "wait_for_teacher"
    lines = call(guru, "GET", grid)["lines"]
    assert [line["should_be"] for line in lines] == [ruler(place) for place in truth.values()]
    assert call(guru, "GET", "/reviews")["items"][0]["apprentice"] == "pema"
    assert call(guru, "POST", f"{grid}/approve")["task"]["action"] == "begin_figure"

    # Two more grids, with a slip at every step, make the longest list of practice.
    for _ in range(2):
        grid = "/grids/" + call(pema, "POST", "/grids", {"construction": construction, "canvas": CANVAS}, 201)["id"]
        work(pema, grid, drawn, dict.fromkeys(RULES, Fraction(1, 10)))
        assert {line["verdict"] for line in measure_all(pema, grid, drawn)["erase"]} == {"fresh"}
        call(pema, "POST", f"{grid}/redraws", {"step": "top"})
    weak, cursor = [], ""
    while cursor is not None:
        page = call(pema, "GET", f"/practice?limit=200&from={cursor}")
        weak += [drill["step"] for drill in page["items"]]
        cursor = page["next"]
    assert weak == [step for step in RULES if step != "left"]

    correct_every_line(guru, pema, construction)
    drift_every_mirror(guru, pema, draft)
    tilt_every_line(guru, pema, draft)

    server.terminate()
    assert server.wait(30) == 0
    for route, seconds in slowest.items():
        print(f"{route}: at most {seconds * 1000:.0f} ms")
finally:
    server.kill()
