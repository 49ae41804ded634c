"""How the scripts beside this file start the built server, and call it. This isn't a test."""
import http.client
import json
import os
import subprocess
import time

MAX_STEPS = 500
TEACHER = {"name": "guru", "password": "a long password"}


class Server:
    """Runs the server for a `with` block, and expects it to stop cleanly if the block succeeds."""

    def __init__(self):
        self.slowest = {}  # the longest that each route has taken, in seconds

    def __enter__(self):
        self.start()
        return self

    def __exit__(self, failure, *_):
        try:
            self.connection.close()
            if failure is None:
                self.process.terminate()
                assert self.process.wait(30) == 0
        finally:
            self.process.kill()

    def start(self):
        settings = {**os.environ, "TEACHER_NAME": TEACHER["name"], "TEACHER_PASSWORD": TEACHER["password"]}
        with open("log", "a") as log:
            self.process = subprocess.Popen([os.environ["PROGRAM"]], env=settings, stdout=subprocess.PIPE, stderr=log)
        self.connection = http.client.HTTPConnection("127.0.0.1", int(os.environ["PORT"]), timeout=60)
        assert self.process.stdout.readline(), "the server didn't start"

    def crash_and_restart(self):
        self.process.kill()
        self.process.wait()
        self.connection.close()
        self.start()

    def log_in(self, credentials):
        return Client(self, Client(self).call("POST", "/login", credentials)["token"])


class Client:
    """Someone who calls the server, with their token if they have one."""

    def __init__(self, server, token=None):
        self.server = server
        self.headers = {"Content-Type": "application/json"}
        if token:
            self.headers["Authorization"] = f"Bearer {token}"

    def call(self, method, path, body=None, status=200):
        """Expects that status, and returns the reply's JSON."""
        connection, slowest = self.server.connection, self.server.slowest
        began = time.monotonic()
        connection.request(method, path, None if body is None else json.dumps(body), self.headers)
        response = connection.getresponse()
        text = response.read()
        route = method + " " + "/".join(path.split("?")[0].split("/")[1::2])
        slowest[route] = max(slowest.get(route, 0), time.monotonic() - began)
        assert response.status == status, (method, path, response.status, text[:500])
        return None if status == 204 else json.loads(text)

    def enter(self, draft):
        """Enters a construction, and returns its id."""
        return self.call("POST", "/constructions", draft, 201)["id"]

    def begin_grid(self, construction, canvas):
        """Begins a grid, and returns its path."""
        return "/grids/" + self.call("POST", "/grids", {"construction": construction, "canvas": canvas}, 201)["id"]
