#!/usr/bin/env python3
"""Fills one match to every quota, and times each route on it. It does that once with every
ball recorded in its turn, and once with nearly all of them missed. This takes a few minutes.

Usage: slow/largest.py PROGRAM [PORT]
"""
import http.client
import json
import os
import subprocess
import sys
import tempfile
import time

ENTRIES, LINES, MILESTONES, ON_DELIVERY, LANGUAGES, SQUAD = 10_000, 100_000, 5_000, 5_000, 32, 30
HOLD_SECONDS = 90  # Long enough to rewrite every line that a correction returns.
program, port = os.path.abspath(sys.argv[1]), int(sys.argv[2]) if len(sys.argv) > 2 else 8391


class Server:
    def __init__(self, folder):
        self.process = subprocess.Popen(
            [program], cwd=folder, env={**os.environ, "PORT": str(port)},
            stdout=subprocess.PIPE, stderr=subprocess.DEVNULL)
        assert self.process.stdout.readline(), "the server didn't start"
        self.connection = http.client.HTTPConnection("127.0.0.1", port)
        self.headers = {"content-type": "application/json"}

    def call(self, method, path, body=None, status=200):
        self.connection.request(method, path, body and json.dumps(body), self.headers)
        response = self.connection.getresponse()
        reply = response.read()
        assert response.status == status, (method, path, response.status, reply[:200])
        return json.loads(reply) if reply else None

    def timed(self, name, *request, **expected):
        began = time.monotonic()
        reply = self.call(*request, **expected)
        print(f"{(time.monotonic() - began) * 1000:7.1f} ms  {name}", flush=True)
        return reply


def player(team, number):
    return f"{team}-{number}".rjust(32, "x")


def longest_text(batter, delivery):
    """It has all the bytes and references that a line may, and some escaped braces."""
    references = f"{{runs:{batter}@{delivery}}}." * 20
    return (references + "{{" * 100).ljust(4000, ".")


def fill(server, has_missed_balls):
    token = server.call("POST", "/join", {"name": "sam", "password": "a long password"})["token"]
    server.headers["authorization"] = f"Bearer {token}"
    languages = [f"l{n}" for n in range(LANGUAGES)]
    names = {language: "n" * 200 for language in languages}
    teams = [
        {"name": team, "players": [{"id": player(team, n), "name": "n" * 200, "names": names} for n in range(SQUAD)]}
        for team in "ab"]
    fixture = {"title": "t" * 200, "teams": teams, "delay_seconds": dict.fromkeys(languages, 0)}
    game = "/matches/" + server.timed("set up", "POST", "/matches", fixture, status=201)["id"]

    batter, last = player("a", SQUAD - 1), ENTRIES - 2
    ball = {"innings": 1, "batter": batter, "bowler": player("b", SQUAD - 1), "runs": 1}
    opening = LINES // ON_DELIVERY  # These deliveries hold the short lines, from the second on.
    for _ in range(opening):
        server.call("POST", f"{game}/deliveries", ball, 201)
    for n in range(LINES - MILESTONES - ON_DELIVERY - 100):
        line = {"language": languages[n % LANGUAGES], "delivery": 2 + n // ON_DELIVERY, "text": "{batter} takes a single"}
        server.call("POST", f"{game}/lines", line, 201)
    for _ in range(last - opening - 2):
        server.call("POST", f"{game}/deliveries" + ("/1/before" if has_missed_balls else ""), ball, 201)
    server.call("POST", f"{game}/deliveries", ball, 201)

    # Each milestone line, and each on the first delivery, is rewritten while the last ball is held.
    # So it has two wordings to check and to save.
    milestone = {"kind": "batter_runs", "player": batter, "runs": last - 1}
    line = {"language": "l1", "delivery": last - 1, "text": longest_text(batter, last - 1), "milestone": milestone}
    celebrations = [server.call("POST", f"{game}/lines", line, 201)["id"] for _ in range(MILESTONES)]
    first_run = {**milestone, "runs": last - opening - 1 if has_missed_balls else 1}
    assert server.call("POST", f"{game}/lines", {**line, "delivery": 1, "milestone": first_run}, 409)["error"] == "quota"
    line = {"language": "l1", "delivery": 1, "text": longest_text(batter, 1)}
    reports = [server.call("POST", f"{game}/lines", line, 201)["id"] for _ in range(ON_DELIVERY)]
    server.call("POST", f"{game}/lines", line, 409)
    time.sleep(HOLD_SECONDS)
    server.call("PUT", f"{game}/feeds/l1", {"delay_seconds": HOLD_SECONDS})
    server.timed("record", "POST", f"{game}/deliveries", ball, status=201)
    rewrite = {"text": longest_text(batter, last), "milestone": milestone}
    for line_id in celebrations:
        assert server.call("PUT", f"{game}/lines/{line_id}", rewrite)["status"] == "held"
    for line_id in reports:
        assert server.call("PUT", f"{game}/lines/{line_id}", {"text": rewrite["text"]})["status"] == "held"
    server.call("PUT", f"{game}/feeds/l1", {"delay_seconds": 0})

    line = {"language": "l0", "delivery": last, "text": longest_text(batter, last)}
    for _ in range(99):
        server.call("POST", f"{game}/lines", line, 201)
    line_id = server.timed("write a line", "POST", f"{game}/lines", line, status=201)["id"]
    server.call("POST", f"{game}/lines", line, 409)
    server.timed("rewrite it", "PUT", f"{game}/lines/{line_id}", {"text": line["text"]})

    if has_missed_balls:
        first = f"{game}/deliveries/{opening + 1}/before"
        corrected = server.timed("put a ball in first, and return no line", "POST", first, {**ball, "runs": 0}, status=201)
        assert not corrected["returned_lines"]
        corrected = server.timed("put in another, and return every milestone", "POST", first, ball, status=201)
        assert (len(corrected["renumbered"]), len(corrected["returned_lines"])) == (last, MILESTONES)
    else:
        corrected = server.timed("correct the first ball, and return no line", "PUT", f"{game}/deliveries/1", {**ball, "bowler": player("b", 0)})
        assert not corrected["returned_lines"]
        corrected = server.timed("strike it out, and return its lines and every milestone", "PUT", f"{game}/deliveries/1", {**ball, "kind": "dead", "runs": 0})
        assert (len(corrected["renumbered"]), len(corrected["returned_lines"])) == (last - 1, MILESTONES + ON_DELIVERY)
    for path in ["/deliveries", "/deliveries/1/before"]:
        assert server.call("POST", game + path, ball, 409)["error"] == "quota"
    for path in ["", "/score", "/deliveries", "/lines?limit=100", "/returned-lines?limit=100",
                 "/feeds/l0/score", "/feeds/l0/lines?limit=100", "/feeds/l1/lines?limit=100",
                 "/feeds/l2/lines?limit=100", "/feeds/l1/lines?from=junk"]:
        server.timed(f"GET {path or 'the match'}", "GET", game + path)
    total, overs = (last + 1, "1666.4") if has_missed_balls else (last - 1, "1666.1")
    assert server.call("GET", game)["headline"] == f"a {total}/0 ({overs})"

    # That audience goes back to before the corrections, so the returned lines are on air again.
    server.call("PUT", f"{game}/feeds/l1", {"delay_seconds": HOLD_SECONDS})
    returned = f"{game}/lines/{celebrations[0]}"
    server.timed("refuse to remove a returned line", "DELETE", returned, status=409)
    server.timed("remove it at once", "DELETE", f"{returned}?at_once=true", status=204)
    server.timed("remove another line", "DELETE", f"{game}/lines/{line_id}", status=204)
    return game, total


for has_missed_balls in [False, True]:
    print("With missed balls" if has_missed_balls else "Recorded in turn")
    with tempfile.TemporaryDirectory() as data:
        server = Server(data)
        try:
            game, total = fill(server, has_missed_balls)
            print(next(row for row in open(f"/proc/{server.process.pid}/status") if "VmHWM" in row), end="")
            server.process.kill()
            server.process.wait()
            server = Server(data)
            assert server.call("GET", f"{game}/feeds/l0/score")["innings"][0]["total"] == total
        finally:
            server.process.kill()
            server.process.wait()
