# Reviews

## 2027-01-09, at 1b97761

**No bug found.** All of this was tried against the built server:

- 300 generated matches (125,000 steps) in real time, against a separate model, with delays of 0 to
  3 s, corrections, missed balls, rewrites, removals, headlines and a viewer paging through a feed.
- Odd JSON, text, references, ids and cursors. Each crew route as a stranger, an outsider and a
  commentator. Wrong and malformed join codes.
- Sixteen callers racing one wicket, and repeating idempotency keys. A repeat after a restart.
- A kill while busy, which lost nothing that had been acknowledged. A second server on the same data
  and a journal cut short, neither of which starts. Data from the first build (cb656dc).
- 9,991 deliveries with 100,000 lines of 4,000 bytes, 5,000 of them milestones with two wordings. The
  slowest correction took 0.85 s and a restart 3 s, with 1.2 GB of memory and 1.8 GB of disk.
- Timing a feed's score with a wicket, a dot ball or nothing on its way. The medians were within 2 µs.

A jump in the machine's clock wasn't tried.

### Gaps for the owner to decide

NOTES.md or README.md allows each of these, but each could hurt a user. The worst is first.

1. **A commentator who's quicker than the scorer can give a wicket away by naming the next batter.**
   With a 3 s delay, record a dot ball. Two seconds later, write `In comes {player:gill}` on it, and
   then record the wicket. At 3.2 s viewers read "In comes Gill" beside 0/0, and the wicket isn't due
   until 5.5 s. NOTES.md has this rule for a player who hasn't had a delivery, but it also says that
   a slow scorer never makes commentary early. Should such a line wait for the player's first ball?
2. **One slow language takes the headline from everyone.** Adding a replay with a week's delay to a
   match in progress made its `headline` disappear. This is the open question in NOTES.md.
3. **A line with no `milestone` outlives what it describes.** Write `{batter} is out!` on a wicket,
   and correct that delivery to `dead`. The line stays on air, though there's now no scorecard, and
   its writer isn't told. Should the lines on a struck-out or corrected delivery come back too?
4. **An innings can go on after it's over.** After ten wickets, a six by the first batter out is
   accepted: the headline goes to "India 6 all out (1.5)", and he has 6 runs and is still bowled.
   India can then bat in innings 2 as well. So a scorer's slip goes on air with no warning.
5. **Any member can put another in their crew, unasked.** The match shows up in the other's
   `GET /matches`, and they can't leave it. Removing them again changed their retry of a delivery, in
   a match of their own, from 201 to 409 `already_done`. The ball wasn't scored twice.
6. **Viewers can see a wicket with none of its commentary.** With a 2 s delay, record a wicket, write
   its milestone line, and correct it to a dot ball 1.5 s later. Viewers get 0/1, but the line never
   airs. A regular viewer could take that silence as a sign that the wicket will be overturned.
7. **An over that the umpire miscounted can't be recorded.** A seventh legal ball is labelled 1.1, so
   the rest of the innings' labels are one ball ahead of the broadcast's.
