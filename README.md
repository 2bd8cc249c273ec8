# Commentary That Waits for Play

This is an HTTP service for live cricket commentary that doesn't spoil the match. Each language's
broadcast is some way behind the ground, and its viewers get the score and the commentary only once
that broadcast has shown the play.

A scorer records each delivery, and commentators write *lines* of commentary that refer to players,
totals and balls. When the scorer corrects a delivery, the service renumbers the balls and repairs
the lines. A line that's no longer true, such as one about a fifty that wasn't reached, goes back to
its writer. Viewers see a correction only when their broadcast reaches it.

## Try it

Build the server and start it. It listens on port 8080, and keeps its data in the folder `data`.

    stet build
    tmp/main

Then run the commands below in another terminal. They need `curl` 7.82 or later and `python3`, and
a server that Sam has yet to join. The comments show what's printed, with `…` in place of each id.

Sam joins, and sets up a match. English is three seconds behind the ground, and Hindi is five.

```sh
url=http://127.0.0.1:8080
field() { python3 -c "import json, sys; print(json.load(sys.stdin)['$1'])"; }
token=$(curl -s $url/join --json '{"name": "sam", "password": "a long password"}' | field token)
sam() { curl -s -H "Authorization: Bearer $token" "$@"; }
viewer() { curl -s "$@"; echo; }

match=$url/matches/$(sam $url/matches --json '{
  "title": "The final",
  "delay_seconds": {"en": 3, "hi": 5},
  "teams": [
    {"name": "India", "players": [{"id": "kohli", "name": "Kohli", "names": {"hi": "कोहली"}}]},
    {"name": "Australia", "players": [{"id": "starc", "name": "Starc"}]}]}' | field id)
```

He records a four and a six, and writes two lines about the six. A viewer needs no account. At first
they get nothing, and then they get the lines, the score and a headline.

```sh
ball='"innings": 1, "batter": "kohli", "bowler": "starc"'
sam $match/deliveries --json "{$ball, \"runs\": 4}" | field label
# 0.1
sam $match/deliveries --json "{$ball, \"runs\": 6}" | field label
# 0.2
sam $match/lines --json '{"language": "en", "delivery": 2,
  "text": "Six for {batter}! {total}/{wickets}"}' | field status
# held
sam $match/lines --json '{"language": "en", "delivery": 2, "text": "Double figures for him",
  "milestone": {"kind": "batter_runs", "player": "kohli", "runs": 10}}' | field status
# held
viewer $match/feeds/en/lines
# {"lines":[]}

sleep 5
viewer $match/feeds/en/lines
# {"lines":[{"id":"…","delivery":2,"innings":1,"label":"0.2","text":"Double figures for him"},
#   {"id":"…","delivery":2,"innings":1,"label":"0.2","text":"Six for Kohli! 10/0"}]}
viewer $match/feeds/en/score
# {"innings":[{"innings":1,"total":10,"wickets":0,"overs":"0.2",
#   "batters":{"kohli":{"runs":10,"balls":2}},
#   "extras":{"wides":0,"no_balls":0,"byes":0,"leg_byes":0,"penalty":0}}]}
viewer $match | field headline
# India 10/0 (0.2)
```

The first ball turns out to have been a wide, so Kohli has only six. Sam corrects it, and the line
about double figures comes back to him. Once the correction has aired, the six is ball 0.1.

```sh
sam -X PUT $match/deliveries/1 --json "{$ball, \"runs\": 4, \"kind\": \"wide\"}" | field returned_lines
# ['…']

sleep 5
viewer $match/feeds/en/lines
# {"lines":[{"id":"…","delivery":2,"innings":1,"label":"0.1","text":"Six for Kohli! 11/0"}]}
viewer $match | field headline
# India 11/0 (0.1)
```

## Routes

The *crew* of a match is its scorer, who set it up, and the commentators that they've added.
[NOTES.md](NOTES.md) has the quotas and the finer rules.

| Route | Who | What |
|-|-|-|
| `POST /join` | anyone with the join code, if there is one | Takes `name` and `password`, and returns a bearer `token` |
| `POST /login` | anyone | The same, for a member |
| `POST /logout` | member | Ends that token |
| `POST /matches` | member | Sets up a match, as above |
| `GET /matches` | member | The matches that they work on |
| `GET /matches/:id` | anyone | Its teams, languages, delays and `headline` |
| `GET /matches/:id/feeds/:language/score` | anyone | The scorecards, as that broadcast has them |
| `GET /matches/:id/feeds/:language/lines` | anyone | The lines on air, latest delivery first |
| `PUT /matches/:id/feeds/:language` | scorer | Adds a language or changes its `delay_seconds` |
| `POST /matches/:id/commentators` | scorer | Adds the member with that `name` |
| `DELETE /matches/:id/commentators/:member` | scorer | Removes one, by their id |
| `POST /matches/:id/deliveries` | scorer | Records the next delivery, and returns its `id` and `label` |
| `PUT /matches/:id/deliveries/:delivery` | scorer | Replaces one, and lists what's `renumbered` and the `returned_lines` |
| `POST /matches/:id/deliveries/:delivery/before` | scorer | Puts a missed ball just before that one. It's 201, with what a correction gives |
| `GET /matches/:id/score`, `/deliveries`, `/commentators` | crew | These, as they stand now |
| `POST /matches/:id/lines` | crew | Writes a line: `language`, `delivery`, `text` and perhaps a `milestone` |
| `GET /matches/:id/lines`, `/lines/:line_id` | crew | Lines, each `held`, `on_air` or `returned`, with a live `preview` |
| `GET /matches/:id/returned-lines` | crew | Their own lines that have come back |
| `PUT /matches/:id/lines/:line_id` | its writer | Replaces its `text` and `milestone` |
| `DELETE /matches/:id/lines/:line_id` | its writer, or the scorer | Removes it, unless that would give a correction away |

Lists of matches and lines take `?limit=` (up to 100), and `?from=` with the last page's `next`. Send
an `Idempotency-Key` header with a write, and a retry won't score the same ball twice. A refusal has
an `error` code and a `message`.

### Deliveries

A delivery has an `innings` (1 to 4), a `batter` and a `bowler`. The rest is optional:

- `kind`: `fair` (the default), `bye`, `leg_bye`, `wide`, `no_ball`, `no_ball_bye`,
  `no_ball_leg_bye` or `dead`.
- `runs`, not counting the one for a wide or a no-ball, and `penalty` runs to the batting side.
- `wicket`: a `player` and `how`, which is `bowled`, `caught`, `lbw`, `stumped`, `hit_wicket`,
  `run_out`, `obstructing`, `hit_twice`, `timed_out` or `retired_out`.

Its `id` counts the match's deliveries from 1 as they're entered, and never changes. Its `label`,
such as 12.3, can change.

A delivery can't be removed or moved. To *strike out* one that was recorded by mistake, correct it
to `dead`. Every delivery *counts* but a dead ball with no penalty and no wicket.

A *missed ball* is one that the scorer puts in later, before another, and it's treated as a
correction. It takes the next id too, so ids don't give the order of play. The crew's list of
deliveries has that order, and words such as "earlier" and "latest" always go by it.

### Lines

A line is `held` until its audience has seen all that it refers to, and then it's `on_air`. Its
writer may rewrite it, and each version of its text is a *wording*.

**References** in a line are filled in as of its own delivery. Add `@` and a delivery's id to use
another, as in `{ball@12}` or `{runs:kohli@12}`. Write `{{` and `}}` for braces.

| Reference | Gives |
|-|-|
| `{ball}` | The label |
| `{batter}`, `{bowler}` | Their name, in the line's language |
| `{player:kohli}` | That player's name. It takes no `@` |
| `{total}`, `{wickets}` | The innings' runs and wickets |
| `{runs:kohli}`, `{wickets:starc}` | A batter's runs or a bowler's wickets in the innings |

**A newcomer** is a player who has yet to take part in that innings, so naming one can give a wicket
away. A line or rewrite that does, as `{player:gill}` and `{runs:gill}` may, waits for all the play
that was recorded when it was written, and until its language's delay has passed since then. If the
scorer is slow, viewers can still read "In comes Gill" before the wicket is in their score.

**A milestone** has to be reached on the line's own delivery. It's one of these:

    {"kind": "batter_runs", "player": "kohli", "runs": 50}
    {"kind": "team_runs", "runs": 100}
    {"kind": "bowler_wickets", "player": "starc", "wickets": 5}
    {"kind": "wicket", "player": "kohli"}

**A line is `returned`** to its writer if a correction takes its milestone away, or moves that to
another delivery. So is every line on a ball that's struck out or given to the other team. Viewers
who are reading the line keep it until that correction reaches them.

**Removing a line** is immediate, except while its audience is still shown a wording that a correction
on its way to them will take down. That's 409 `still_on_air`, even if the line has been rewritten
since. To pull a leak, add `?at_once=true`, which removes any line at once. `at_once` has to be
exactly `true` or `false`, and sent only once. Someone who may not remove the line gets their 401,
403 or 404 whatever it is.

### Headlines

A headline is ready to print, as in `India 250 all out (48.3), Australia 14/1 (1.1)`. It has a
part for each scorecard, beside the team of the batter on that innings' first delivery that counts.
Viewers of every language read it, so it gives the score as the broadcast with the longest delay has
it, even to the crew. It's left out if that broadcast has no scorecard, or the match has no languages.

## Running it for real

The server listens on `HOST` and `PORT` (127.0.0.1 and 8080), and keeps its data in the folder
`DATA` (data).

**Set `JOIN_CODE` before the server is public,** or anyone may join. Make it 16 to 200 ASCII letters,
digits or hyphens, and hard to guess, as from `openssl rand -hex 16`. With any other value, even an
empty one, the server doesn't start. Joining then takes a `Join-Code` header with that value, and is
403 `not_invited` without it. Viewers need no account, and changing the code doesn't affect those who
have one. Give it only to people you trust: an invited member can still fill the server, and matches
can't be deleted.

**Keep the machine's clock right.** A clock that jumps forward airs play early, and one that jumps
back takes play off the air again. Whatever is entered while it's fast is stamped in the future, so
once it's set right, that match is frozen for viewers. The scorer's next delivery, missed ball or
correction that changes something frees it, and the play and lines that were stuck air along with
that.

**Run one server on a data folder, and leave its files alone.** A second server won't start there,
and nor will one whose journal has been cut short. If the folder is replaced while it's in use,
writes get 503. A newer build may upgrade the data, and older builds then refuse it.

**Allow for large matches and crowds.** In a match with every quota full, the server took about
670 MB of memory, and the slowest read 0.1 to 0.2 s. The slowest write struck out a ball and returned
10,000 lines. It took 1 to 3 s, and play may air that late. Most of that match's lines were short.
With all 100,000 at 4,000 bytes, it took 1.2 GB of memory and 1.8 GB of disk. A busy server turns
reads away with 503. With 400 viewers polling a full Test match without a pause, it did that to between
a third and two thirds of them, though no write failed.

## What's proved, and what's only tested

`stet prove` checks the proofs, which cover every input. `stet test --scripts` runs the tests, which
try only some. The sections below have the numbers of the rules in [NOTES.md](NOTES.md). An *entry*
is a delivery, a correction or a missed ball, as the scorer entered it.

Three limits apply to all of the proofs:

- Most are about the code behind the routes. It's only tested that a route gives that code the right
  match, language, delivery, time and play, that it saves and prints the answer correctly, and that
  nothing else in a reply gives the play away.
- Reading and saving a line is only tested. That includes finding its references, keeping the
  milestone that was sent with it, and accepting it if it's valid.
- They take the server library's word for storage and sign-in, trust the machine's clock, and say
  nothing of a request that panics.

### 1. The score waits for the broadcast

It's proved that viewers get the play up to the last entry that's as old as their delay, and no
more. So an entry airs early only if a later one has an earlier time, and it never holds up one
that's due. No route can read the stored play except as the crew or as viewers.

It's also proved that each entry is stamped with the clock's time, to the millisecond. The store keeps
a time of its own for each write, and that's used instead if the clock is ahead of it, or more than
a minute behind it.

### 2. A line waits for the broadcast

It's proved that a line waits for its own delivery, each one that it cites, and each named player's
first in the innings, along with the play and corrections that led up to those. It waits for no
other play, and only for what was recorded when it was written. While a rewrite is held, viewers
keep the old wording, unless a correction takes it down.

It's also proved that viewers can't read a newcomer's name until their delay has passed since it was
written, or since an entry that followed it. No other line waits for the clock.

It's only tested that a line does go on air once its wait is over, and that a feed lists every line
that's on air.

### 3. The score adds up

It's proved that the batters' runs and the extras add up to the total on every scorecard. The total,
the wickets and each batter's runs are what that innings' deliveries scored. Which kind of extra
gets each run is only tested, and so are a card's overs, balls faced, ways out and order of batters.

### 4. A line stays on its delivery

It's proved that no route changes a line's delivery, language or writer, edits or removes an entry,
or changes a match's teams. A correction or a missed ball leaves every other delivery with its id,
its details and its order, and every line with its references. No id is used twice.

It's only tested that a viewer who's part way through a feed can carry on after a missed ball.

### 5. Labels and scores follow the order of play

It's proved that a missed ball goes just before the delivery named, and that a label counts the
legal balls before it in its innings, in sixes. A reference to a label or a count is filled in with
the right one. A line's total, wickets and batter's runs match the scorecard as of that ball, or are
0 if there's no card yet.

Players' names and the `renumbered` list are only tested. So is the order of a feed, and of the
crew's list of deliveries.

### 6. A line that no longer stands comes back

It's proved that viewers never get a line whose milestone isn't reached on that delivery in the play
that they've seen, whatever the routes have done and whatever the delay. Once they've seen a ball
struck out or given to the other team, they can read none of the lines that were on it.

When a line is checked after a correction that hasn't done either to its ball, it's proved to be
returned just when its latest wording has lost its milestone. Whatever a line is returned for,
viewers keep what they're reading until that correction airs, and then lose the line until it's
rewritten.

It's only tested that a correction returns those lines to their writers and no others, and lists
each once. So is finding which team a player is in, that a line that was still held never airs, and
that a later rewrite doesn't bring an old wording back.

### 7. Nothing is taken down early

It's proved that a line is `still_on_air` just when viewers are reading a wording that a correction
on its way will take down. Any other line that they're reading would have stayed up through all the
play that's on its way, with its milestone still true. It's only tested that the route refuses to
remove such a line, and obeys `at_once`.

It's also proved that rewriting or returning a line leaves viewers with the wording that they have
at that moment, until the new wording, or a correction that ends theirs, reaches them.

Saving takes time, though, and a wording could air meanwhile and then vanish. So while a correction,
a missed ball, a rewrite or a removal is being saved, its match is *paused*: time stands still for
its viewers, and play may air that much later. It's proved that no route changes or removes a line
without marking its match as paused. That the pause holds viewers still is only tested. It ends with
its request, so if that times out or the disk fails, and the write was saved anyway, a line can
still flicker.

### 8. There are no empty scorecards

It's proved that there's one card for each innings with a delivery that counts, and no others. An
innings with no card has no runs or wickets.

### 9. A headline is the slowest broadcast's

It's proved that the slowest broadcast's play is all that every language has shown, and no more.
That play has a headline just when a delivery in it counts. Each card is paired, in order, with the
team of the batter on that innings' first delivery that counts.

The printed text is only tested, "all out" included. So is that the innings' other batters are of
that team, and that everyone gets the same headline.

### 10. Each person has their own job

It's proved that only the scorer changes a match or its score, and that only the crew sees live play
or changes lines. Only its writer rewords a line, and only they or the scorer can remove it. It's
only tested that the crew is just the scorer and their current commentators, and that refusals have
the right status codes.

### 11. Joining takes the code

It's proved that no route signs anyone up unless the join code has let that request in, and that a
code lets in exactly its own value. Reading `JOIN_CODE` and the header is only tested. So is that a
refusal stores nothing, and that the code stays out of replies, the log and the data.

### Other checks

Scores are proved against [src/laws.stet](src/laws.stet), which shares no arithmetic with the code.

The rules about stored data, in 1, 4, 7 and 10, are also checked on every write, though an entry's
time only to within a minute. What 6 and 7 say of milestones and struck-out balls isn't. That's
proved of a new server and of each change, so it doesn't cover lines that were saved by a build from
before that proof.

The check on an entry is proved to pass nothing but a dead ball if, earlier in its innings, its
batter was out or ten wickets had fallen. Which other deliveries are refused, and that the rest are
accepted, is only tested. So are the quotas, and that the largest correction fits the server's
limits.

The tests also do these:

- Play generated matches against a plain model, with every kind of ball and milestone, several
  innings, corrections, missed balls, rewrites, removals, changes of delay, a fast clock and
  restarts.
- Check that no route lets a viewer tell that a wicket, a correction, a missed ball, a line, a
  rewrite, a newcomer's name or a returned milestone is on its way, even if its writer tries to
  remove it. They don't compare how long a reply takes.
- Poll a feed while overlapping corrections and rewrites are saved to a slow disk, just as lines
  air.
- Try every route as another match's crew, and race writes through crashes and disk faults.
- Return 5,000 lines, each with two wordings of the longest kind, by a correction and by a missed
  ball, and 10,000 by striking a ball out.

Two scripts are too slow for `stet test`, so run them by hand after `stet build`:

- `slow/fill_every_quota.py tmp/main` fills a match to its quotas on entries, lines and milestones,
  and times each route. It's the only test of the first two quotas, and takes five to ten minutes.
- `slow/write_around_corrections.py tmp/main` checks that no other write fails around the largest
  correction. It takes up to a minute.
