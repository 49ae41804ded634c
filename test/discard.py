#!/usr/bin/env python3
"""Has the built server discard a grid of the most steps, which has had the most redraws."""
from served import MAX_STEPS, TEACHER, Server

MAX_REDRAWS = 1000
WHOLE_REDRAWS = 5  # how many of them erase every line, which takes 500 requests each


def redraw_to_the_limit(guru):
    """Returns a grid that has had the most redraws, and has been refused one more."""
    below = {"kind": "offset", "from": "0", "direction": "down", "distance": {"tala": 1}}
    steps = [{"name": str(n), "rule": below if n else {"kind": "edge", "side": "top"}} for n in range(MAX_STEPS)]
    draft = {"title": "Lines", "units": {"tala": 1}, "width": {"tala": 2}, "height": {"tala": 2}, "tolerance_mm": 1}
    grid = guru.begin_grid(guru.enter({**draft, "steps": steps}), {"width_mm": 200, "height_mm": 200})
    for done in range(MAX_REDRAWS + 1):
        for step in steps if done < WHOLE_REDRAWS else steps[:1]:
            guru.call("POST", f"{grid}/drawn", {"step": step["name"]})
        guru.call("POST", f"{grid}/measurements", {"step": "0", "position": {"y": 5}})
        guru.call("POST", f"{grid}/redraws", {"step": "0"}, 200 if done < MAX_REDRAWS else 409)
    return grid


def main():
    with Server() as server:
        guru = server.log_in(TEACHER)
        grid = redraw_to_the_limit(guru)
        drills = guru.call("GET", "/practice")
        assert drills["items"][0]["mistakes"] == MAX_REDRAWS

        guru.call("DELETE", grid, status=204)
        print(f"DELETE grids: {server.slowest['DELETE grids'] * 1000:.0f} ms")

        server.crash_and_restart()
        guru.call("GET", f"{grid}/redraws", status=404)
        assert guru.call("GET", "/grids")["items"] == [] and guru.call("GET", "/practice") == drills


if __name__ == "__main__":
    main()
