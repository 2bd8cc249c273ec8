# Notes

## Open questions about the spec

None.

## Rules that must always hold

[README.md](README.md) explains the terms. Here a correction includes putting a missed ball in.

1. I never see a ball, a wicket or a correction in the score before my broadcast reaches it. Until
   then, I can't tell that a missed ball has been put in.
2. I never read a line before my broadcast has shown everything that it refers to, nor a newcomer's
   name before it reaches the moment when that was written. After that the line isn't kept from me,
   except while a write is being saved.
3. The batters' runs and the extras always add up to the team's total.
4. My comment and its references stay on the deliveries that I wrote them for, whatever those balls'
   numbers become. Putting a ball in never changes the order of the others.
5. After a correction, every over still has six legal balls. The labels, the score and the counts in
   my lines are what they'd have been if each ball had been recorded rightly in its turn.
6. A milestone that the score no longer supports comes back to its writer, and doesn't stay on air.
   Once I see a ball struck out or given to the other team, I read no wording that was on it
   beforehand.
7. No correction or rewrite takes a wording from me before my broadcast reaches the reason. Nor does
   a removal take one ahead of a correction that would, unless the remover asked for that.
8. An innings in which nothing has counted has no card, and every other innings has one.
9. A headline's totals, wickets and overs are those of the scorecards on the match's slowest
   broadcast, and each stands beside the team that batted. Everyone who asks at the same moment gets
   the same one, signed in or not.
10. Only the scorer changes the score, only I reword my lines, and only the crew sees live play.
11. When I've set a join code, nobody gets an account without it.

## Other rules

### Time

- A ball happened when the scorer recorded it, so a slow scorer makes the score and its lines late.
- A delivery, a correction or a line that names a newcomer counts as made no later than any delivery
  or correction that's entered after it. Rules 1 and 2 go by those times.
- A new delay applies at once, so a longer one takes the score and the lines back with it. It brings
  an old wording back only if that was kept up for a held rewrite. The headline goes back too, or
  disappears, when the longest delay grows or a slower language is added.

### Scoring

- A correction renumbers to the end of the innings, and can move a ball into another over. An over
  that the umpire miscounted can't be recorded as it stood, so after a seventh legal ball, that
  innings' labels are one ahead of the broadcast's.
- A delivery that isn't legal has the label of the legal ball that replaces it.
- A delivery is refused (422) if its players are on the wrong sides, its wicket can't fall that way,
  it dismisses a player who's out anywhere else in its innings, or it's an eleventh wicket. An
  innings' first delivery that counts decides who bats in it. Strike, bowling changes, declarations
  and whose turn it is to bat aren't checked.
- Any delivery but a dead ball is also refused if, earlier in its innings, its batter was out or ten
  wickets had fallen. So a correction may add a wicket that later balls contradict, and those stand
  until the scorer mends them.
- A missed ball needn't be in the innings of the delivery that it goes before.
- A correction that changes nothing isn't entered, so it's 200 even for a ball that's contradicted.

### Lines

- A line has to name a recorded delivery, so there's no commentary before the first ball. One that's
  ahead of the scorer gets 409, and can be sent again.
- A line's prose isn't read. So "Out!" on the wrong delivery can air early, and a "Fifty!" with no
  `milestone` isn't returned when the score changes.
- Each reference is filled in by itself. If Kohli's six is corrected to his partner Gill's, then
  `{batter} goes to {runs:kohli}` can read "Gill goes to 0", and its writer isn't told.
- A reference with a player and an `@` waits for that player's first delivery in the innings that it
  cites. A delivery that doesn't count isn't anyone's first.
- Giving a ball to the other team returns its lines even if it doesn't count.
- A returned line stays returned until it's rewritten, even if the correction is undone, and later
  corrections don't list it again.
- A line that's returned while it's held never airs, even for the stretch in which its audience's
  score supports it. So they can see a wicket with no commentary, and guess that it'll be overturned.
- However often a held rewrite is rewritten, the audience keeps the old wording. If the rewrite is
  returned, or the old wording's own milestone is taken away, they keep it until that correction
  reaches them. An old wording's milestone never sends a line back.
- A viewer who's part way through a feed's pages when a missed ball airs gets no line twice, and
  misses none that was on air throughout. They may miss a line on the missed ball itself. If their
  last page ended on a missed ball, and a longer delay then takes that ball back, they start again
  from the top.

### People and matches

- A join without the code is refused before its name or password is looked at. So is one that sends
  `Join-Code` twice. With no code set, that header is ignored.
- Any of the crew may write in any of the match's languages.
- A commentator isn't asked before they're added, and can't leave by themselves, so any member can
  put a match in another's list. When they're removed their lines stay, and a retry of a write that
  they'd already made, in any match, gets 409 `already_done`.
- A match's title and teams can't change. Languages and accounts can't be deleted.

### Quotas

- A scorer may have 10,000 matches. A match may have 30 players a side, 32 languages, 100
  commentators, 10,000 deliveries and corrections together, and 100,000 lines, of which 5,000 may
  rest on milestones. A delivery may have 5,000 lines, in all languages together, and returned ones
  count. A line may have 4,000 bytes and 20 references. A delivery may have 20 runs and 20 in
  penalties, and a delay may be a week.
- No lines within those quotas can get a correction refused. A stored delivery that already has more
  than 5,000 keeps them, and takes no new ones. If they're too large to return at once, striking it
  out is 413 until some are removed.
- An old wording that was kept up for a held rewrite still counts toward the 5,000 milestones, even
  once the rewrite has aired. That ends when a correction takes it down, or a later rewrite
  displaces it.
