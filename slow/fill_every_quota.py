#!/usr/bin/env python3
"""Fills one match to every quota, and times each route on it. It does that once with every ball
recorded in its turn, and once with nearly all of them missed. It takes five to ten minutes, and
longer on a slow machine.

Usage: slow/fill_every_quota.py PROGRAM [PORT]
"""
import time

from server import running

ENTRIES, LINES, MILESTONES, ON_DELIVERY, LANGUAGES, SQUAD = 10_000, 100_000, 5_000, 5_000, 32, 30


def player(team, number):
    return f"{team}-{number}".rjust(32, "x")


def longest_text(batter, delivery, newcomer=None):
    """It has all the bytes and references that a line may, and some escaped braces."""
    references = "".join(f"{{runs:{name}@{delivery}}}." for name in [batter] * 19 + [newcomer or batter])
    return (references + "{{" * 100).ljust(4000, ".")


def fill(server, has_missed_balls):
    languages = [f"l{n}" for n in range(LANGUAGES)]
    names = {language: "n" * 200 for language in languages}
    teams = [
        {"name": team, "players": [{"id": player(team, n), "name": "n" * 200, "names": names} for n in range(SQUAD)]}
        for team in "ab"]
    fixture = {"title": "t" * 200, "teams": teams, "delay_seconds": dict.fromkeys(languages, 0)}
    game = "/matches/" + server.timed("set up", "POST", "/matches", fixture, status=201)["id"]

    batter, last = player("a", SQUAD - 1), ENTRIES - 2
    ball = {"innings": 1, "batter": batter, "bowler": player("b", SQUAD - 1), "runs": 1}
    opening = LINES // ON_DELIVERY  # These deliveries hold the short lines, from the second on.
    for _ in range(opening):
        server.call("POST", f"{game}/deliveries", ball, 201)
    for n in range(LINES - MILESTONES - ON_DELIVERY - 100):
        line = {"language": languages[n % LANGUAGES], "delivery": 2 + n // ON_DELIVERY, "text": "{batter} takes a single"}
        server.call("POST", f"{game}/lines", line, 201)
    for _ in range(last - opening - 2):
        server.call("POST", f"{game}/deliveries" + ("/1/before" if has_missed_balls else ""), ball, 201)
    server.call("POST", f"{game}/deliveries", ball, 201)

    milestone = {"kind": "batter_runs", "player": batter, "runs": last - 1}
    line = {"language": "l1", "delivery": last - 1, "text": longest_text(batter, last - 1), "milestone": milestone}
    celebrations = [server.call("POST", f"{game}/lines", line, 201)["id"] for _ in range(MILESTONES)]
    first_run = {**milestone, "runs": last - opening - 1 if has_missed_balls else 1}
    assert server.call("POST", f"{game}/lines", {**line, "delivery": 1, "milestone": first_run}, 409)["error"] == "quota"
    line = {"language": "l1", "delivery": 1, "text": longest_text(batter, 1)}
    reports = [server.call("POST", f"{game}/lines", line, 201)["id"] for _ in range(ON_DELIVERY)]
    server.call("POST", f"{game}/lines", line, 409)
    server.timed("record", "POST", f"{game}/deliveries", ball, status=201)

    # Each of those lines gets a rewrite that's held, so that it has two wordings to check and to
    # save. A newcomer's name holds a rewrite from when it's written, however long they all take.
    server.call("PUT", f"{game}/feeds/l1", {"delay_seconds": 1})
    time.sleep(1.1)
    assert server.call("GET", f"{game}/lines/{celebrations[0]}")["status"] == "on_air", "the lines haven't aired"
    rewrites_began = time.monotonic()
    text = longest_text(batter, last, newcomer=player("a", SQUAD - 2))
    rewrites = [(line_id, {"text": text, "milestone": milestone}) for line_id in celebrations]
    for line_id, rewrite in rewrites + [(line_id, {"text": text}) for line_id in reports]:
        assert server.call("PUT", f"{game}/lines/{line_id}", rewrite)["status"] == "held", "a rewrite wasn't held"
    server.call("PUT", f"{game}/feeds/l1", {"delay_seconds": 0})

    line = {"language": "l0", "delivery": last, "text": longest_text(batter, last)}
    for _ in range(99):
        server.call("POST", f"{game}/lines", line, 201)
    line_id = server.timed("write a line", "POST", f"{game}/lines", line, status=201)["id"]
    server.call("POST", f"{game}/lines", line, 409)
    server.timed("rewrite it", "PUT", f"{game}/lines/{line_id}", {"text": line["text"]})

    if has_missed_balls:
        first = f"{game}/deliveries/{opening + 1}/before"
        corrected = server.timed("put a ball in first, and return no line", "POST", first, {**ball, "runs": 0}, status=201)
        assert not corrected["returned_lines"]
        corrected = server.timed("put in another, and return every milestone", "POST", first, ball, status=201)
        assert (len(corrected["renumbered"]), len(corrected["returned_lines"])) == (last, MILESTONES)
    else:
        corrected = server.timed("correct the first ball, and return no line", "PUT", f"{game}/deliveries/1", {**ball, "bowler": player("b", 0)})
        assert not corrected["returned_lines"]
        corrected = server.timed("strike it out, and return its lines and every milestone", "PUT", f"{game}/deliveries/1", {**ball, "kind": "dead", "runs": 0})
        assert (len(corrected["renumbered"]), len(corrected["returned_lines"])) == (last - 1, MILESTONES + ON_DELIVERY)
    for path in ["/deliveries", "/deliveries/1/before"]:
        assert server.call("POST", game + path, ball, 409)["error"] == "quota"
    for path in ["", "/score", "/deliveries", "/lines?limit=100", "/returned-lines?limit=100",
                 "/feeds/l0/score", "/feeds/l0/lines?limit=100", "/feeds/l1/lines?limit=100",
                 "/feeds/l2/lines?limit=100", "/feeds/l1/lines?from=junk"]:
        server.timed(f"GET {path or 'the match'}", "GET", game + path)
    total, overs = (last + 1, "1666.4") if has_missed_balls else (last - 1, "1666.1")
    assert server.call("GET", game)["headline"] == f"a {total}/0 ({overs})"

    # That audience goes back to when the rewrites began, so the returned lines are on air again.
    server.call("PUT", f"{game}/feeds/l1", {"delay_seconds": int(time.monotonic() - rewrites_began)})
    returned = f"{game}/lines/{celebrations[0]}"
    server.timed("refuse to remove a returned line", "DELETE", returned, status=409)
    server.timed("remove it at once", "DELETE", f"{returned}?at_once=true", status=204)
    server.timed("remove another line", "DELETE", f"{game}/lines/{line_id}", status=204)
    return game, total


for has_missed_balls in [False, True]:
    print("With missed balls" if has_missed_balls else "Recorded in turn")
    with running(default_port=8391) as server:
        game, total = fill(server, has_missed_balls)
        print(f"{server.peak_memory()} of memory at its peak", flush=True)
        server.kill()
        server.start()
        assert server.call("GET", f"{game}/feeds/l0/score")["innings"][0]["total"] == total
