# Reviews

## 2027-01-09, at 1b97761

**No bug found.** All of this was tried against the built server:

- 300 generated matches (125,000 steps) in real time, against a separate model, with delays of 0 to
  3 s, corrections, missed balls, rewrites, removals, headlines and a viewer paging through a feed.
- Odd JSON, text, references, ids and cursors. Each crew route as a stranger, an outsider and a
  commentator. Wrong and malformed join codes.
- Sixteen callers racing one wicket, and repeating idempotency keys. A repeat after a restart.
- A kill while busy, which lost nothing that had been acknowledged. A second server on the same data
  and a journal cut short, neither of which starts. Data from the first build (cb656dc).
- 9,991 deliveries with 100,000 lines of 4,000 bytes, 5,000 of them milestones with two wordings. The
  slowest correction took 0.85 s and a restart 3 s, with 1.2 GB of memory and 1.8 GB of disk.
- Timing a feed's score with a wicket, a dot ball or nothing on its way. The medians were within 2 µs.

A jump in the machine's clock wasn't tried.

### Gaps for the owner to decide

NOTES.md or README.md allows each of these, but each could hurt a user. The worst is first.

1. **A commentator who's quicker than the scorer can give a wicket away by naming the next batter.**
   With a 3 s delay, record a dot ball. Two seconds later, write `In comes {player:gill}` on it, and
   then record the wicket. At 3.2 s viewers read "In comes Gill" beside 0/0, and the wicket isn't due
   until 5.5 s. NOTES.md has this rule for a player who hasn't had a delivery, but it also says that
   a slow scorer never makes commentary early. Should such a line wait for the player's first ball?
2. **One slow language takes the headline from everyone.** Adding a replay with a week's delay to a
   match in progress made its `headline` disappear. This is the open question in NOTES.md.
3. **A line with no `milestone` outlives what it describes.** Write `{batter} is out!` on a wicket,
   and correct that delivery to `dead`. The line stays on air, though there's now no scorecard, and
   its writer isn't told. Should the lines on a struck-out or corrected delivery come back too?
4. **An innings can go on after it's over.** After ten wickets, a six by the first batter out is
   accepted: the headline goes to "India 6 all out (1.5)", and he has 6 runs and is still bowled.
   India can then bat in innings 2 as well. So a scorer's slip goes on air with no warning.
5. **Any member can put another in their crew, unasked.** The match shows up in the other's
   `GET /matches`, and they can't leave it. Removing them again changed their retry of a delivery, in
   a match of their own, from 201 to 409 `already_done`. The ball wasn't scored twice.
6. **Viewers can see a wicket with none of its commentary.** With a 2 s delay, record a wicket, write
   its milestone line, and correct it to a dot ball 1.5 s later. Viewers get 0/1, but the line never
   airs. A regular viewer could take that silence as a sign that the wicket will be overturned.
7. **An over that the umpire miscounted can't be recorded.** A seventh legal ball is labelled 1.1, so
   the rest of the innings' labels are one ball ahead of the broadcast's.

## 2027-01-09, at 64ca0bd

**One small bug found,** by looking where the review above didn't. These were tried against the built
server, apart from the last:

- Corrections and rewrites timed to land just as a line airs, with a viewer polling throughout.
- A Test's 2,700 balls and 27,000 lines, each with an idempotency key, and then scoring while 16 or
  400 viewers polled without a pause. No write failed or took over 0.11 s. With 400, the library
  turned 44% to 68% of the reads away with 503.
- Data, a key and a feed's cursor from two later builds (a3d74d9 and e243f40), with a rewrite and a
  correction still on their way. Those builds refuse the upgraded data.
- SIGTERM while busy, and then retries. A data folder behind a link, and one replaced while in use,
  which makes writes 503. No ball was lost or scored twice.
- A key reused for another ball or match, or after logging out. Members' names that differ by case,
  spacing or accents. The largest squads, named in Hindi. Extras and wickets on balls that aren't
  legal.
- On the simulated machine: jumps in the clock, and a correction on a full disk, then a power cut.

### Bug: a line that airs while it's being returned vanishes ahead of the correction

**Input.** English has a 1 s delay. Record Kohli bowled as delivery 1, and write "Out!" on it with
`{"kind": "wicket", "player": "kohli"}`. Have a viewer poll `GET /matches/:id/feeds/en/lines` without
a pause. About 2 ms before the wicket is due to air, correct delivery 1 to a dot ball.

**The right answer.** The viewer either never gets "Out!", or keeps it until the correction reaches
them a second later. NOTES.md allows only those two: "A returned line that was on air stays there
until the correction reaches its audience. One that was still held never airs". A line that vanishes
early tells them that the wicket will be overturned.

**What it did.** The viewer got "Out!", and within a few milliseconds an empty feed, while the match
still stood at "India 0/1 (0.1)". That happened in 6 of 30 tries, sent 0 to 5 ms ahead. The timing has
to be close, so it will be rare, though less so in a larger match. With 2,700 balls and 1,000 milestone
lines, a correction to the first ball sent 10 ms ahead did it in 3 of 3 tries. So did one sent 200 ms
ahead, with 9,900 balls and 4,990 such lines, where the line was up for as long as 44 ms.

**A rewrite does the same.** "A" is on air, and its rewrite "B {ball@2}" is held. Record delivery 3,
and 1 to 3 ms before delivery 2 airs, rewrite the line to "C {ball@3}". Until C airs, viewers should
keep whichever wording they have. In 9 of 25 tries they got A, then B, and then A again.

### More gaps for the owner to decide

8. **One ball recorded while the clock is fast freezes the match for every viewer.** Put the clock a
   day ahead for delivery 2, set it right, and record delivery 3. Ten minutes later the crew has 11/0,
   and viewers on a 30 s delay have 4/0 and no new lines. A delay of 0, correcting that ball and a
   restart don't help, and it lasts until that day comes. Smaller jumps show too: 30 s forward aired a
   wicket 1 s after it fell, and five minutes back took it off the air. README.md says only that the
   proofs trust the clock. Should the scorer have a way out?
9. **Correcting who was on strike can garble a line.** Write `{batter} goes to {runs:kohli}` on Kohli's
   six, and correct the batter to Gill. Viewers read "Gill goes to 0", and the writer isn't told. Each
   reference is right by itself, and there's none for the runs of whoever is on strike. This is close
   to gap 3.
10. **A team's milestone can pass to the other team.** Write "India reach five" with
    `{"kind": "team_runs", "runs": 5}` on Kohli's six, and correct that delivery to Head's six in
    innings 2. The line stays on air beside "Australia 6/0 (0.1)", since the milestone names no team.
