# Commentary That Waits for Play

An HTTP service that releases cricket commentary in step with each language's delayed broadcast.

A scorer records deliveries, and commentators write lines that refer to players, totals and balls.
Each audience gets the score, and each line, only once its own broadcast has shown the play. When
the scorer corrects a delivery or puts in one that they missed, the balls are renumbered, the lines
are repaired, and any milestone that no longer stands goes back to its writer. So does every line on
a ball that's struck out or given to the other team. [NOTES.md](NOTES.md) has the finer rules.

## Running it

    stet build
    tmp/main

It listens on `HOST` and `PORT` (127.0.0.1 and 8080), and keeps its data in the folder `DATA` (data).

**Set `JOIN_CODE` before the server is public,** or anyone may join. Make it 16 to 200 ASCII letters,
digits or hyphens, and hard to guess, as from `openssl rand -hex 16`. With any other value, even an
empty one, the server doesn't start. Joining then takes a `Join-Code` header with that value, and is
403 `not_invited` without it. Viewers need no account, and changing the code doesn't affect those who
have one. Give it only to people you trust: an invited member can still fill the server, and matches
can't be deleted.

**Keep the machine's clock right.** A clock that jumps forward airs play early. Whatever is entered
while it's fast is stamped in the future, so once it's set right, that match is frozen for viewers.
The next entry frees it: a delivery, a missed ball, or a correction that changes something. The play
and the lines that were stuck then air along with that entry.

In this example Sam both scores and commentates, and English is two seconds behind the ground.

```sh
url=http://127.0.0.1:8080
field() { python3 -c "import json, sys; print(json.load(sys.stdin)['$1'])"; }
token=$(curl -s $url/join --json '{"name": "sam", "password": "a long password"}' | field token)
sam() { curl -s -H "Authorization: Bearer $token" "$@"; echo; }

match=$url/matches/$(sam $url/matches --json '{
  "title": "The final",
  "delay_seconds": {"en": 2, "hi": 120},
  "teams": [
    {"name": "India", "players": [{"id": "kohli", "name": "Kohli", "names": {"hi": "कोहली"}}]},
    {"name": "Australia", "players": [{"id": "starc", "name": "Starc"}]}]}' | field id)

ball='"innings": 1, "batter": "kohli", "bowler": "starc"'
sam $match/deliveries --json "{$ball, \"runs\": 4}"
sam $match/deliveries --json "{$ball, \"runs\": 6}"
sam $match/lines --json '{"language": "en", "delivery": 2, "text": "Six for {batter}! {total}/{wickets}"}'
sam $match/lines --json '{"language": "en", "delivery": 2, "text": "Double figures for him",
  "milestone": {"kind": "batter_runs", "player": "kohli", "runs": 10}}'

curl -s $match/feeds/en/lines            # nothing yet
sleep 2; curl -s $match/feeds/en/lines   # both lines, at 0.2

sam -X PUT $match/deliveries/1 --json "{$ball, \"runs\": 4, \"kind\": \"wide\"}"
sam $match/returned-lines                # "Double figures for him"
sleep 2; curl -s $match/feeds/en/lines   # "Six for Kohli! 11/0", now at 0.1
```

## Routes

The *crew* of a match is its scorer, who set it up, and the commentators that they've added.

| Route | Who | What |
|-|-|-|
| `POST /join` | anyone with the join code, if there is one | Takes `name` and `password`, and returns a bearer `token` |
| `POST /login` | anyone | The same, for a member |
| `POST /logout` | member | Ends that token |
| `POST /matches` | member | Sets up a match, as above |
| `GET /matches` | member | The matches that they work on |
| `GET /matches/:id` | anyone | Its teams, languages, delays and `headline` |
| `GET /matches/:id/feeds/:language/score` | anyone | The scorecards, as that broadcast has them |
| `GET /matches/:id/feeds/:language/lines` | anyone | The lines on air, latest delivery first |
| `PUT /matches/:id/feeds/:language` | scorer | Adds a language or changes its `delay_seconds` |
| `POST /matches/:id/commentators` | scorer | Adds the member with that `name` |
| `DELETE /matches/:id/commentators/:member` | scorer | Removes one, by their id |
| `POST /matches/:id/deliveries` | scorer | Records the next delivery, and returns its `id` and `label` |
| `PUT /matches/:id/deliveries/:delivery` | scorer | Replaces one, and lists what's `renumbered` and the `returned_lines` |
| `POST /matches/:id/deliveries/:delivery/before` | scorer | Puts a missed ball just before that one. It's 201, with what a correction gives |
| `GET /matches/:id/score`, `/deliveries`, `/commentators` | crew | These, as they stand now |
| `POST /matches/:id/lines` | crew | Writes a line: `language`, `delivery`, `text` and perhaps a `milestone` |
| `GET /matches/:id/lines`, `/lines/:line_id` | crew | Lines, each `held`, `on_air` or `returned`, with a live `preview` |
| `GET /matches/:id/returned-lines` | crew | Their own lines that have come back |
| `PUT /matches/:id/lines/:line_id` | its writer | Replaces its `text` and `milestone` |
| `DELETE /matches/:id/lines/:line_id` | its writer, or the scorer | Removes it, unless that would give a correction away |

Lists of matches and lines take `?limit=` (up to 100), and `?from=` with the last page's `next`. Send
an `Idempotency-Key` header with a write, and a retry won't score the same ball twice. A refusal has
an `error` code and a `message`.

**A headline** is ready to print, as in `India 250 all out (48.3), Australia 14/1 (1.1)`. It has a
part for each scorecard, beside the team of the batter on that innings' first delivery that counts.
Viewers of every language read it, so it gives the score as the broadcast with the longest delay has
it, even to the crew. It's left out if that broadcast has no scorecard, or the match has no languages.

**Removing a line** is immediate, except while its audience is still shown a wording that a correction
on its way to them will take down. That's 409 `still_on_air`, even if the line has been rewritten
since. To pull a leak, add `?at_once=true`, which removes any line at once.

**A delivery** has an `innings` (1 to 4), a `batter` and a `bowler`. The rest is optional:

- `kind`: `fair` (the default), `bye`, `leg_bye`, `wide`, `no_ball`, `no_ball_bye`,
  `no_ball_leg_bye` or `dead`.
- `runs`, not counting the one for a wide or a no-ball, and `penalty` runs to the batting side.
- `wicket`: a `player` and `how`, which is `bowled`, `caught`, `lbw`, `stumped`, `hit_wicket`,
  `run_out`, `obstructing`, `hit_twice`, `timed_out` or `retired_out`.

Its `id` counts the match's deliveries from 1 as they're entered, and never changes. Its `label`,
such as 12.3, can. A missed ball takes the next id too, so ids don't give the order of play, which
is that of `GET /matches/:id/deliveries`. On air, putting a ball in is a correction.
Every delivery *counts* but a dead ball with no penalty and no wicket, and an innings has a scorecard
only while it has a delivery that counts.

**References** in a line are filled in as of its own delivery. Add `@` and a delivery's id to use
another, as in `{ball@12}` or `{runs:kohli@12}`. Write `{{` and `}}` for braces.

| Reference | Gives |
|-|-|
| `{ball}` | The label |
| `{batter}`, `{bowler}` | Their name, in the line's language |
| `{player:kohli}` | That player's name. It takes no `@` |
| `{total}`, `{wickets}` | The innings' runs and wickets |
| `{runs:kohli}`, `{wickets:starc}` | A batter's runs or a bowler's wickets in the innings |

**A newcomer** is a player who has yet to take part in that innings. A line or rewrite that names
one, as `{player:gill}` and `{runs:gill}` do, is `held` until its language's delay has passed since
it was written. A slow scorer's score may still trail it: viewers can read "In comes Gill" before
the wicket is in their score, though not before their broadcast has shown the moment when that was
written.

**A milestone** has to be reached on the line's own delivery. It's one of these:

    {"kind": "batter_runs", "player": "kohli", "runs": 50}
    {"kind": "team_runs", "runs": 100}
    {"kind": "bowler_wickets", "player": "starc", "wickets": 5}
    {"kind": "wicket", "player": "kohli"}

## What's proved, and what's only tested

The numbers are those of the rules in [NOTES.md](NOTES.md). An *entry* is a delivery, a correction or
a missed ball, as the scorer entered it.

These limits apply throughout:

- **Most of the proofs are about the code behind the routes.** It's only tested that a route gives
  that code the right match, language, delivery, time and play, that it saves and prints the answer
  correctly, and that nothing else in a reply gives the play away.
- **Reading and saving a line is only tested.** That includes finding its references, keeping the
  milestone that was sent with it, and accepting it if it's valid. Its prose is never checked.
- The proofs take the server library's word for storage and sign-in, trust the machine's clock, and
  say nothing of a request that panics. An entry or a newcomer's name counts as made no later than
  any entry that follows it.

| Rule | Proved | Also only tested |
|-|-|-|
| 1. The score waits for the broadcast | Each entry is stamped with a write's time, which is the store's or up to a minute before it. Viewers get the play up to the last entry that's as old as their delay, and no more. So an entry airs early only if a later one has an earlier time, and never holds up one that's due. No route can read the stored play except as the crew or as viewers | That the stamp follows the machine's clock when it's set back |
| 2. So does a line | It waits for its own delivery, each that it cites, and each named player's first in the innings, with the play and corrections that led up to those. It waits for no other play, and **only for what was recorded when it was written**. So naming a newcomer holds it for the play so far and as in 16, and not until they take part. While a rewrite is held, viewers keep the old wording, unless a correction takes it down | That a line does go on air once its wait is over, and that a feed lists every line that's on air |
| 3. The score adds up | On every card, the batters' runs and the extras add up to the total. The total, the wickets and each batter's runs are what the innings' deliveries scored | Which kind of extra gets each run, and a card's overs, balls faced, ways out and order of batters |
| 4. A line stays on its delivery | No route changes a line's delivery, language or writer, edits or removes an entry, or changes a match's teams. A correction moves no other delivery | |
| 5. Labels and scores in lines are right | A label counts the legal balls before it in its innings, in sixes. A reference to a label or a count is filled in with the right one. A line's total, wickets and batter's runs match the card as of that ball, or are 0 if there's no card yet | Names, and the `renumbered` list |
| 6. A false milestone comes back | Whatever the routes have done, and whatever the delay, viewers never get a line whose saved milestone isn't reached on that delivery in the play that they've seen. When a line's milestones are checked after a correction, it's returned just when its latest wording has lost its own. Viewers keep what they're reading until that correction airs, and then lose the line until it's rewritten | That a correction returns those lines and the ones in 17 to their writers, and no others, and that one that was still held never airs |
| 7. Each has their own job | Only the scorer changes a match or its score. Only the crew sees live play or changes lines. Only its writer rewords a line, and only they or the scorer can remove it | That the crew is just the scorer and their current commentators, and the status codes |
| 8. Joining takes the code | No route signs anyone up unless the join code has let that request in. A code lets in exactly its own value | Reading `JOIN_CODE` and the header, that a refusal stores nothing, and that the code stays out of replies, the log and the data |
| 9. A removal gives no correction away | A line is `still_on_air` just when viewers are reading a wording that a correction on its way will take down. Any other line that they're reading would have stayed up through all the play that's on its way, with its milestone still true | That the route refuses to remove such a line, and obeys `at_once` |
| 10. No empty cards | There's one card for each innings with a delivery that counts, and no others. An innings with no card has no runs or wickets | |
| 11. A missed ball counts in its turn | It goes just before the delivery named. Labels, counts and cards follow that order of play, as in 3 and 5, and never the ids | The order of the crew's list of deliveries, and of a feed |
| 12. It moves nothing else | Every other delivery keeps its id, its details and its order, and no id is used twice. Every line keeps its delivery and its references | That a viewer who's part way through a feed can carry on |
| 13. It waits for the broadcast | It's an entry, so 1, 2, 6 and 9 cover it | |
| 14. A headline is the slowest broadcast's | The slowest broadcast's play is all that every language has shown, and no more. That play has a headline just when a delivery in it counts. Each card is paired, in order, with the team of the batter on that innings' first delivery that counts | The printed text, "all out" included, and that the innings' other batters are of that team |
| 15. Everyone gets the same headline | Nothing | That the scorer, another member and someone with no account get the same one |
| 16. A newcomer's name waits | Viewers can't read a line or rewrite that names a newcomer until their delay has passed since it was written, or since an entry that followed it. No other line waits for the clock | That it does air then |
| 17. A line doesn't outlive its ball | After a correction that makes a delivery stop counting or changes its batter's team, viewers who have reached it can read none of the lines that were on that delivery, in either wording | Which team a player is in, that a later rewrite doesn't bring an old wording back, and that each line is listed once |
| 18. Nothing is taken down ahead of its reason | A rewrite or a returned line leaves viewers with the wording that they have at the time of that write, until the new wording, or a correction that ends theirs, reaches them. No route changes or removes a stored line without marking its match as paused | **That viewers are still at that time when the write is saved.** The pause that holds them there is only tested |

Scores are proved against [src/laws.stet](src/laws.stet), which shares no arithmetic with the code.
The rules about stored data, in 1, 4, 7 and 18, are also checked on every write, though an entry's
time only to within a minute. That milestones stay true, in 6 and 9, isn't. It's proved of a new
server and of each change, so it doesn't cover lines saved by a build from before that proof, and
nor does 17, which rests on it.

The check on an entry is proved to pass nothing but a dead ball if, earlier in its innings, its
batter was out or ten wickets had fallen. Which other deliveries are refused, and that the rest are
accepted, is only tested. So are the quotas, and that the largest correction fits the server's
limits.

A pause ends with its request. If that times out or the disk fails, and the write turns out to have
been saved anyway, a line can still flicker.

The tests also do these:

- Play generated matches against a plain model, with every kind of ball and milestone, several
  innings, corrections, missed balls, rewrites, removals, changes of delay, a fast clock and
  restarts.
- Check that no route lets a viewer tell that a wicket, a correction, a missed ball, a line, a
  rewrite, a newcomer's name or a returned milestone is on its way, even if its writer tries to
  remove it. They don't compare how long a reply takes.
- Poll a feed while overlapping corrections and rewrites are saved to a slow disk, just as lines
  air.
- Try every route as another match's crew, and race writes through crashes and disk faults.
- Return 5,000 lines, each with two wordings of the longest kind, by a correction and by a missed
  ball, and 10,000 by striking a ball out.

`slow/fill_every_quota.py tmp/main` fills one match to its quotas on entries, lines and milestones, and is
the only test of the first two. It does so once with every ball recorded in its turn, and once with
nearly all of them missed. There, the slowest read took about 0.2 s, and the server about 670 MB at
its peak. The slowest write struck out a ball and returned 10,000 lines, and took 2 to 3 s, so play
may air that late. Most of the match's lines are short. With all 100,000 at 4,000 bytes, one
match took 1.2 GB of memory and 1.8 GB of disk. `slow/write_around_corrections.py tmp/main` checks that no other
write fails around such a correction.
