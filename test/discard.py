#!/usr/bin/env python3
"""Has the built server discard a grid of the most steps, which has had the most redraws."""
import http.client
import json
import os
import subprocess
import time

MAX_STEPS = 500
MAX_REDRAWS = 1000
WHOLE_REDRAWS = 5  # how many of them erase every line, which takes 500 requests each


def start():
    teacher = {"TEACHER_NAME": "guru", "TEACHER_PASSWORD": "a long password"}
    server = subprocess.Popen(
        [os.environ["PROGRAM"]], env={**os.environ, **teacher}, stdout=subprocess.PIPE, stderr=open("log", "a")
    )
    assert server.stdout.readline(), "the server didn't start"
    return server, http.client.HTTPConnection("127.0.0.1", int(os.environ["PORT"]), timeout=60)


def call(method, path, body=None, status=200):
    connection.request(method, path, None if body is None else json.dumps(body), headers)
    response = connection.getresponse()
    text = response.read()
    assert response.status == status, (method, path, response.status, text[:500])
    return None if status == 204 else json.loads(text)


below = {"kind": "offset", "from": "0", "direction": "down", "distance": {"tala": 1}}
steps = [{"name": str(n), "rule": below if n else {"kind": "edge", "side": "top"}} for n in range(MAX_STEPS)]
draft = {"title": "Lines", "units": {"tala": 1}, "width": {"tala": 2}, "height": {"tala": 2}, "tolerance_mm": 1}
headers = {"Content-Type": "application/json"}

server, connection = start()
try:
    headers["Authorization"] = "Bearer " + call("POST", "/login", {"name": "guru", "password": "a long password"})["token"]
    construction = call("POST", "/constructions", {**draft, "steps": steps}, 201)["id"]
    new = {"construction": construction, "canvas": {"width_mm": 200, "height_mm": 200}}
    grid = "/grids/" + call("POST", "/grids", new, 201)["id"]
    for done in range(MAX_REDRAWS + 1):
        for step in steps if done < WHOLE_REDRAWS else steps[:1]:
            call("POST", f"{grid}/drawn", {"step": step["name"]})
        call("POST", f"{grid}/measurements", {"step": "0", "position": {"y": 5}})
        call("POST", f"{grid}/redraws", {"step": "0"}, 200 if done < MAX_REDRAWS else 409)
    drills = call("GET", "/practice")
    assert drills["items"][0]["mistakes"] == MAX_REDRAWS

    began = time.monotonic()
    call("DELETE", grid, status=204)
    print(f"DELETE grids: {(time.monotonic() - began) * 1000:.0f} ms")

    server.kill()
    server.wait()
    server, connection = start()
    call("GET", f"{grid}/redraws", status=404)
    assert call("GET", "/grids")["items"] == [] and call("GET", "/practice") == drills

    server.terminate()
    assert server.wait(30) == 0
finally:
    server.kill()
