#!/usr/bin/env python3
"""Strikes out a ball that returns 10,000 of the longest lines, in three matches in turn, while sixteen
clients write. That's enough for one to land while the store is rewriting its log, which leaves the
next write to copy it. No request may fail. This takes about a minute.

Usage: slow/heaviest.py PROGRAM [PORT]
"""
import http.client
import json
import os
import subprocess
import sys
import tempfile
import time
from concurrent.futures import ThreadPoolExecutor

LINES = 10_000  # Half are on the first ball, and half are milestones that rest on it.
program, port = os.path.abspath(sys.argv[1]), int(sys.argv[2]) if len(sys.argv) > 2 else 8392
headers = {"content-type": "application/json"}


def call(method, path, body):
    connection = http.client.HTTPConnection("127.0.0.1", port)
    connection.request(method, path, json.dumps(body), {**headers, "connection": "close"})
    response = connection.getresponse()
    reply = response.read()
    assert response.status < 300, (method, path, response.status, reply[:200])
    return json.loads(reply)


def wording(n, ending):
    """The shortest references leave the most words, which are saved twice."""
    milestone = {"kind": "team_runs", "runs": 2} if n % 2 else None
    return {"text": ("{ball}" * 19 + ending).ljust(4000, "."), "milestone": milestone}


def strike_out(clients):
    teams = [{"name": ids[0], "players": [{"id": id, "name": id} for id in ids]} for ids in [["kohli", "gill"], ["starc"]]]
    game = "/matches/" + call("POST", "/matches", {"title": "t", "teams": teams, "delay_seconds": {"en": 1}})["id"]
    ball = {"innings": 1, "batter": "kohli", "bowler": "starc"}
    for _ in range(2):
        call("POST", f"{game}/deliveries", {**ball, "runs": 1})
    lines = list(clients.map(
        lambda n: call("POST", f"{game}/lines", {"language": "en", "delivery": 1 + n % 2, **wording(n, "{ball}")}),
        range(LINES)))
    time.sleep(1)

    # A newcomer's name holds the rewrite, so each line keeps both wordings.
    rewrites = clients.map(lambda n: call("PUT", f"{game}/lines/{lines[n]['id']}", wording(n, "{player:gill}")), range(LINES))
    assert all(line["status"] == "held" for line in rewrites)
    began = time.monotonic()
    assert len(call("PUT", f"{game}/deliveries/1", {**ball, "kind": "dead"})["returned_lines"]) == LINES
    print(f"{(time.monotonic() - began) * 1000:7.1f} ms  strike it out", flush=True)


with tempfile.TemporaryDirectory() as data, ThreadPoolExecutor(16) as pool:
    server = subprocess.Popen(
        [program], cwd=data, env={**os.environ, "PORT": str(port)}, stdout=subprocess.PIPE, stderr=subprocess.DEVNULL)
    try:
        assert server.stdout.readline(), "the server didn't start"
        headers["authorization"] = "Bearer " + call("POST", "/join", {"name": "sam", "password": "a long password"})["token"]
        for _ in range(3):
            strike_out(pool)
    finally:
        server.kill()
        server.wait()
