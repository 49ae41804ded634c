#!/usr/bin/env python3
"""Takes the built server through the largest construction, against a model in Python's fractions.

The construction has the most steps, the longest notes and nearly the longest fractions. Its first
line is misplaced, and nothing is checked until the end, so that nearly all of it is redrawn.
A second construction is as long, and nearly every step of it drifts. A third asks for both ends,
and nearly all of it is built from two tilted lines.
"""
import math
import random
from fractions import Fraction

from served import MAX_STEPS, TEACHER, Server

SIZE = 120  # the frame's width and height, in angula
CANVAS = {"width_mm": 99_999.7, "height_mm": 70_001.3, "margin_mm": 1000.1}
SCALE = (Fraction("70001.3") - 2 * Fraction("1000.1")) / SIZE
ORIGIN = {"x": (Fraction("99999.7") - SIZE * SCALE) / 2, "y": Fraction("1000.1")}
FRAME = {
    "title": "The largest",
    "units": {"tala": 12, "angula": 1},
    "width": {"tala": 10},
    "height": {"tala": 10},
    "tolerance_mm": 0.2,
}
SLIP = Fraction(1, 10)  # in angula, which is some 6 cm


def sources(rule):
    return [rule[key] for key in ("from", "to", "of", "over", "across", "through") if key in rule]


def build(rule, places):
    """Where a rule leads from `places`, as a dictionary of coordinates in angula."""
    given = [places[name] for name in sources(rule)]
    if rule["kind"] == "edge":
        return {"y": Fraction(0)} if rule["side"] == "top" else {"x": Fraction(0)}
    if rule["kind"] == "offset":
        axis = "y" if rule["direction"] == "down" else "x"
        return {**given[0], axis: given[0][axis] + Fraction(rule["distance"]["angula"])}
    a, b = given
    if rule["kind"] == "between":
        return {axis: a[axis] + (b[axis] - a[axis]) * Fraction(rule["part"]) for axis in a}
    if rule["kind"] == "join":
        return {**a, "x2": b["x"], "y2": b["y"]}
    if "x2" not in a:
        return {**a, **b}
    slope_a, slope_b = ((line["y2"] - line["y"]) / (line["x2"] - line["x"]) for line in given)
    x = (b["y"] - a["y"] + slope_a * a["x"] - slope_b * b["x"]) / (slope_a - slope_b)
    return {"x": x, "y": a["y"] + slope_a * (x - a["x"])}


def true_places(rules, build_step=build):
    """Where each step belongs."""
    truth = {}
    for step, rule in rules.items():
        truth[step] = build_step(rule, truth)
    return truth


def draft_of(rules, **step_fields):
    return {**FRAME, "steps": [{"name": name, "rule": rule, **step_fields} for name, rule in rules.items()]}


def largest_rules():
    """A square, and many lines across it that are set by long fractions and cross its diagonal."""
    rng = random.Random(1)
    rules = {
        "top": {"kind": "edge", "side": "top"},
        "left": {"kind": "edge", "side": "left"},
        "a": {"kind": "crossing", "of": "top", "over": "left"},
        "b": {"kind": "offset", "from": "a", "direction": "right", "distance": {"angula": 100}},
        "c": {"kind": "offset", "from": "b", "direction": "down", "distance": {"angula": 100}},
        "d": {"kind": "offset", "from": "a", "direction": "down", "distance": {"angula": 100}},
        "rising": {"kind": "join", "from": "d", "to": "b"},
        "near c": {"kind": "between", "from": "c", "to": "b", "part": "1/9"},
    }
    while len(rules) < MAX_STEPS:
        n = len(rules)
        part, other = (f"{rng.randrange(10**15, 10**16)}/{rng.randrange(5 * 10**16, 10**17)}" for _ in range(2))
        rules[f"point {n}"] = {"kind": "between", "from": "a", "to": "d", "part": part}
        rules[f"end {n}"] = {"kind": "between", "from": "near c", "to": "b", "part": other}
        rules[f"line {n}"] = {"kind": "join", "from": f"point {n}", "to": f"end {n}"}
        rules[f"crossing {n}"] = {"kind": "crossing", "of": f"line {n}", "over": "rising"}
    return rules


def ruler(place):
    """Reads a place to the nearest tenth of a millimeter."""
    return {
        axis: math.floor((ORIGIN[axis[0]] + value * SCALE) * 10 + Fraction(1, 2)) / 10
        for axis, value in place.items()
    }


def work(pema, grid, rules, drawn, slips, draw=build):
    """Builds each step from what's really on the canvas, until there's some other task."""
    task = pema.call("GET", grid)["task"]
    while task["action"] in ("draw", "measure"):
        step = task["step"]
        if task["action"] == "draw":
            drawn[step] = {axis: value + slips.get(step, 0) for axis, value in draw(rules[step], drawn).items()}
            task = pema.call("POST", f"{grid}/drawn", {"step": step})["task"]
        else:
            task = pema.call("POST", f"{grid}/measurements", {"step": step, "position": ruler(drawn[step])})["task"]
    return task


def measure_all(pema, grid, drawn):
    for step, place in drawn.items():
        task = pema.call("POST", f"{grid}/measurements", {"step": step, "position": ruler(place)})["task"]
    return task


def enter_largest(guru, rules):
    """Its fractions are nearly the longest, and one more step is refused. Returns its id."""
    bits = max(value.numerator.bit_length() for place in true_places(rules).values() for value in place.values())
    assert len(rules) == MAX_STEPS and 110 < bits <= 128, bits
    draft = draft_of(rules, note="\U0001f58c" * 500)
    one_more = {"name": "one more", "rule": rules["top"]}
    guru.call("POST", "/constructions", {**draft, "steps": draft["steps"] + [one_more]}, 400)
    construction = guru.enter(draft)
    assert len(guru.call("GET", f"/constructions/{construction}")["steps"]) == MAX_STEPS
    return construction


def misplace_the_first_line(server, guru, pema, construction, rules):
    """Every step but "left" is built from "top", and is redrawn. The grid then goes on to approval."""
    grid, truth, drawn = pema.begin_grid(construction, CANVAS), true_places(rules), {}
    work(pema, grid, rules, drawn, {"top": SLIP})
    task = measure_all(pema, grid, drawn)  # So each has to be judged.
    assert task["action"] == "redraw" and task["step"] == "top", task["action"]
    expected = [
        {"step": step, "verdict": "fresh" if step == "top" else "inherited",
         "measured": ruler(drawn[step]), "should_be": ruler(truth[step])}
        for step in rules if step != "left"
    ]
    assert task["erase"] == expected
    pema.call("POST", f"{grid}/redraws", {"step": "top"})

    server.crash_and_restart()
    assert pema.call("GET", f"{grid}/redraws")["items"][0]["erased"] == expected
    assert work(pema, grid, rules, drawn, {})["action"] == "wait_for_teacher"
    lines = guru.call("GET", grid)["lines"]
    assert [line["should_be"] for line in lines] == [ruler(place) for place in truth.values()]
    assert guru.call("GET", "/reviews")["items"][0]["apprentice"] == "pema"
    assert guru.call("POST", f"{grid}/approve")["task"]["action"] == "begin_figure"


def slip_at_every_step(pema, construction, rules):
    """Doing that on two grids makes the longest list of practice."""
    for _ in range(2):
        grid, drawn = pema.begin_grid(construction, CANVAS), {}
        work(pema, grid, rules, drawn, dict.fromkeys(rules, SLIP))
        assert {line["verdict"] for line in measure_all(pema, grid, drawn)["erase"]} == {"fresh"}
        pema.call("POST", f"{grid}/redraws", {"step": "top"})
    weak, cursor = [], ""
    while cursor is not None:
        page = pema.call("GET", f"/practice?limit=200&from={cursor}")
        weak += [drill["step"] for drill in page["items"]]
        cursor = page["next"]
    assert weak == [step for step in rules if step != "left"]


def correct_every_line(guru, pema, construction, rules):
    """Every line is misread and then corrected, and the teacher sees each first reading."""
    grid = pema.begin_grid(construction, CANVAS)
    misread = {}
    work(pema, grid, rules, misread, dict.fromkeys(rules, SLIP))
    measure_all(pema, grid, misread)
    assert measure_all(pema, grid, true_places(rules))["action"] == "wait_for_teacher"
    assert [line["replaced"] for line in guru.call("GET", grid)["lines"]] == [ruler(misread[step]) for step in rules]
    [waiting] = guru.call("GET", "/reviews")["items"]
    assert (waiting["redraws"], waiting["corrected"]) == (0, MAX_STEPS)
    guru.call("POST", f"{grid}/send-back", {"step": "top"})
    assert pema.call("GET", "/grids")["items"][0]["corrected"] == 1  # Only "left" isn't rubbed out.


def drift_every_mirror(guru, pema):
    """The axis is 0.2 mm out, which is within tolerance, and every mirror image doubles that."""
    rules = {
        "left": {"kind": "edge", "side": "left"},
        "axis": {"kind": "offset", "from": "left", "direction": "right", "distance": {"angula": 30}},
    }
    mirrors = [f"mirror {n}" for n in range(len(rules), MAX_STEPS)]
    rules.update(dict.fromkeys(mirrors, {"kind": "mirror", "of": "left", "across": "axis"}))
    grid = pema.begin_grid(guru.enter(draft_of(rules)), {"width_mm": 120, "height_mm": 120})
    leads_to = {
        "Rule a vertical line 0.0 mm from the left of the canvas.": 0,
        "Rule a vertical line 30 angula (30.0 mm) right of 'left'.": 30.2,
        "Rule a vertical line that mirrors 'left' across 'axis'.": 60.4,
        "Rule a vertical line 60.0 mm from the left of the canvas.": 60,
    }

    drawn, task = {}, pema.call("GET", grid)["task"]
    while task["action"] != "wait_for_teacher":
        step = task["step"]
        if task["action"] == "draw":
            drawn[step] = {"x": leads_to[task["instruction"]]}
            task = pema.call("POST", f"{grid}/drawn", {"step": step})["task"]
        elif task["action"] == "measure":
            task = pema.call("POST", f"{grid}/measurements", {"step": step, "position": drawn[step]})["task"]
        else:
            assert [(line["step"], line["verdict"]) for line in task["erase"]] == [(mirrors.pop(0), "drifted")]
            task = pema.call("POST", f"{grid}/redraws", {"step": step})["task"]
    assert not mirrors


def tilted_rules():
    """Lines that are set by long fractions, and their crossings and images in the two axes."""
    rng = random.Random(2)
    rules = {
        "top": {"kind": "edge", "side": "top"},
        "left": {"kind": "edge", "side": "left"},
        "bottom": {"kind": "offset", "from": "top", "direction": "down", "distance": {"angula": 100}},
        "right": {"kind": "offset", "from": "left", "direction": "right", "distance": {"angula": 100}},
        "middle": {"kind": "between", "from": "top", "to": "bottom", "part": "1/2"},
        "axis": {"kind": "between", "from": "left", "to": "right", "part": "1/2"},
        "a": {"kind": "crossing", "of": "top", "over": "left"},
    }
    while len(rules) < MAX_STEPS:
        n = len(rules)
        part, other = (f"{rng.randrange(10**15, 10**16)}/{rng.randrange(5 * 10**16, 10**17)}" for _ in range(2))
        rules[f"level {n}"] = {"kind": "between", "from": "top", "to": "bottom", "part": part}
        rules[f"upright {n}"] = {"kind": "between", "from": "left", "to": "right", "part": other}
        rules[f"lower {n}"] = {"kind": "mirror", "of": f"level {n}", "across": "middle"}
        rules[f"point {n}"] = {"kind": "crossing", "of": f"upright {n}", "over": f"lower {n}"}
        rules[f"line {n}"] = {"kind": "join", "from": "a", "to": f"point {n}"}
        rules[f"image {n}"] = {"kind": "mirror", "of": f"line {n}", "across": "axis"}
        rules[f"turned {n}"] = {"kind": "mirror", "of": f"image {n}", "across": "middle"}
        rules[f"crossing {n}"] = {"kind": "crossing", "of": f"turned {n}", "over": "middle"}
        rules[f"through {n}"] = {"kind": "vertical", "through": f"crossing {n}"}
    return dict(list(rules.items())[:MAX_STEPS])


def with_ends(line):
    """Fills in the canvas's edges, at which a horizontal or vertical line is read."""
    edges = {"x": 0, "y": 0, "x2": Fraction(str(CANVAS["width_mm"])), "y2": Fraction(str(CANVAS["height_mm"]))}
    return {**{axis: (mm - ORIGIN[axis[0]]) / SCALE for axis, mm in edges.items()}, **line}


def build_tilted(rule, places):
    """As `build`, where a horizontal line has y and y2, and a vertical one has x and x2."""
    kind, given = rule["kind"], [places[name] for name in sources(rule)]
    if kind == "edge":
        return dict.fromkeys(("y", "y2") if rule["side"] == "top" else ("x", "x2"), Fraction(0))
    if kind == "vertical":
        return dict.fromkeys(("x", "x2"), given[0]["x"])
    if kind == "offset":
        return {end: value + rule["distance"]["angula"] for end, value in given[0].items()}
    if kind in ("between", "join"):
        return build(rule, places)
    a, b = given
    if kind == "crossing":
        a, b = with_ends(a), with_ends(b)
        side, side2 = ((b["x2"] - b["x"]) * (a["y" + n] - b["y"]) - (b["y2"] - b["y"]) * (a["x" + n] - b["x"]) for n in ("", "2"))
        return {axis: a[axis] + (a[axis + "2"] - a[axis]) * side / (side - side2) for axis in "xy"}
    if a.keys() == b.keys():
        return {end: 2 * b[end] - a[end] for end in a}
    (moved, kept), b = "xy" if "x" in b else "yx", with_ends(b)
    slope = (b[moved + "2"] - b[moved]) / (b[kept + "2"] - b[kept])
    return {**a, **{moved + n: 2 * (b[moved] + slope * (a[kept + n] - b[kept])) - a[moved + n] for n in ("", "2")}}


def tilt_every_line(guru, pema):
    """The two edges are each 6 cm out at one end, and all the rest is built faithfully."""
    rules = tilted_rules()
    belongs = true_places(rules, build_tilted)
    grid = pema.begin_grid(guru.enter({**draft_of(rules), "both_ends": True}), CANVAS)
    tilted = {"top": {"y": 0, "y2": SLIP}, "left": {"x": -SLIP, "x2": 0}}

    def draw(rule, drawn):
        """Each edge is tilted the first time that it's drawn."""
        return tilted.pop(rule.get("side"), None) or build_tilted(rule, drawn)

    drawn = {}
    work(pema, grid, rules, drawn, {}, draw)
    task = measure_all(pema, grid, dict(reversed(drawn.items())))  # So they're judged only once.
    erased = ["top"]
    for step, rule in rules.items():
        if any(source in erased for source in sources(rule)):
            erased.append(step)
    assert task["erase"] == [
        {"step": step, "verdict": "fresh" if step == "top" else "inherited",
         "measured": ruler(drawn[step]), "should_be": ruler(belongs[step])}
        for step in erased
    ]
    pema.call("POST", f"{grid}/redraws", {"step": "top"})
    assert [line["step"] for line in pema.call("GET", grid)["lines"]] == [step for step in rules if step not in erased]
    pema.call("POST", f"{grid}/redraws", {"step": "left"})
    assert work(pema, grid, rules, drawn, {}, draw)["action"] == "wait_for_teacher"
    assert [line["measured"] for line in guru.call("GET", grid)["lines"]] == [ruler(place) for place in belongs.values()]


def main():
    with Server() as server:
        guru = server.log_in(TEACHER)
        apprentice = {"name": "pema", "password": "another password"}
        guru.call("POST", "/apprentices", apprentice, 201)
        pema = server.log_in(apprentice)

        rules = largest_rules()
        construction = enter_largest(guru, rules)
        misplace_the_first_line(server, guru, pema, construction, rules)
        slip_at_every_step(pema, construction, rules)
        correct_every_line(guru, pema, construction, rules)
        drift_every_mirror(guru, pema)
        tilt_every_line(guru, pema)
    for route, seconds in server.slowest.items():
        print(f"{route}: at most {seconds * 1000:.0f} ms")


if __name__ == "__main__":
    main()
