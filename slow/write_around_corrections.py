#!/usr/bin/env python3
"""Strikes out a ball that returns 10,000 of the longest lines, in three matches in turn, while sixteen
clients write. That's enough for one to land while the store is rewriting its log, which leaves the
next write to copy it. No request may fail. This takes up to a minute.

Usage: slow/write_around_corrections.py PROGRAM [PORT]
"""
import time
from concurrent.futures import ThreadPoolExecutor

from server import running

LINES = 10_000  # Half are on the first ball, and half are milestones that rest on it.


def wording(n, ending):
    """The shortest references leave the most words, which are saved twice."""
    milestone = {"kind": "team_runs", "runs": 2} if n % 2 else None
    return {"text": ("{ball}" * 19 + ending).ljust(4000, "."), "milestone": milestone}


def strike_out(server, clients):
    teams = [{"name": ids[0], "players": [{"id": id, "name": id} for id in ids]} for ids in [["kohli", "gill"], ["starc"]]]
    game = "/matches/" + server.call("POST", "/matches", {"title": "t", "teams": teams, "delay_seconds": {"en": 1}}, 201)["id"]
    ball = {"innings": 1, "batter": "kohli", "bowler": "starc"}
    for _ in range(2):
        server.call("POST", f"{game}/deliveries", {**ball, "runs": 1}, 201)
    lines = list(clients.map(
        lambda n: server.call("POST", f"{game}/lines", {"language": "en", "delivery": 1 + n % 2, **wording(n, "{ball}")}, 201),
        range(LINES)))
    time.sleep(1)

    # A newcomer's name holds the rewrite, so each line keeps both wordings.
    rewrites = clients.map(lambda n: server.call("PUT", f"{game}/lines/{lines[n]['id']}", wording(n, "{player:gill}")), range(LINES))
    assert all(line["status"] == "held" for line in rewrites), "a rewrite wasn't held"
    corrected = server.timed("strike it out", "PUT", f"{game}/deliveries/1", {**ball, "kind": "dead"})
    assert len(corrected["returned_lines"]) == LINES, "a line wasn't returned"


with running(default_port=8392) as server, ThreadPoolExecutor(16) as clients:
    for _ in range(3):
        strike_out(server, clients)
