# Notes

## Open questions about the spec

None.

## Rules that must always hold

1. I never see a ball, a wicket or a correction in the score before my broadcast reaches it.
2. I never read a line before my broadcast has shown everything that it refers to, and once it has,
   the line isn't kept from me, except under 16 or while a write is being saved.
3. The batters' runs and the extras always add up to the team's total.
4. My comment stays on the delivery that I wrote it for, whatever that ball's number becomes.
5. After a correction, every over still has six legal balls, and the labels and scores in my lines
   are right.
6. A milestone that the score no longer supports comes back to its writer, and doesn't stay on air.
7. Only the scorer changes the score, only I reword my lines, and only the crew sees live play.
8. When I've set a join code, nobody gets an account without it.
9. Removing a line never takes it from viewers ahead of a correction that would, unless the remover
   asked for that.
10. An innings in which nothing has counted has no card, and every other innings has one.
11. Once a missed ball has aired, the labels, the counts in lines and the score are what they'd have
    been if I had recorded it in its turn.
12. Putting a ball in never moves a comment or a reference to another delivery, and never changes
    the order of the others.
13. Viewers can't tell that a ball has been put in until it reaches their broadcast.
14. A headline's totals, wickets and overs are those of the scorecards on the match's slowest
    broadcast, and each stands beside the team that batted.
15. Everyone who asks at the same moment gets the same headline, signed in or not.
16. A newcomer's name never reaches me before my broadcast reaches the moment when it was written.
17. Once I see a ball struck out or given to the other team, I read no wording that was on it
    beforehand.
18. No correction or rewrite takes a wording from me before my broadcast reaches the reason.

## Other rules

- A ball happened when the scorer recorded it, so a slow scorer makes the score and its lines late.
- A delivery, correction or missed ball counts as made no later than any that's entered after it. So
  does a line that waits for a newcomer's name, though writing a line frees nothing. Rules 1 and 16
  go by those times.
- A correction reaches each audience after that audience's delay, as a delivery does. Until then they
  keep the old labels, score and lines.
- An over is always six legal balls, so a correction renumbers to the end of the innings, and can
  move a ball into another over. An over that the umpire miscounted can't be recorded as it stood.
- A delivery that isn't legal has the label of the legal ball that replaces it.
- A delivery can't be removed or moved. One that was recorded by mistake is corrected to `dead`, and
  one that was missed is put in before another.
- Earlier, later, first and latest deliveries go by the order of play, and not by their ids.
- Putting a missed ball in counts as a correction wherever these notes speak of one. So a held line
  whose milestone it moves never airs. Every other line that's already written airs when it would
  have.
- A missed ball is checked against its whole innings, later balls included, and needn't be in the
  innings of the delivery that it goes before.
- A delivery is refused (422) if its players are on the wrong sides, its wicket can't fall that way,
  it dismisses a player who's already out, or it's an eleventh wicket. Strike, bowling changes and
  declarations aren't checked. An innings' first delivery that counts decides who bats in it.
- Any delivery but a dead ball is also refused if, earlier in its innings, its batter was out or ten
  wickets had fallen. A correction or a missed ball may add a wicket that later balls contradict,
  and those stand until the scorer mends them. It still can't dismiss anyone twice, or be an
  eleventh.
- A correction that changes nothing isn't entered, so it's 200 even for a ball that's contradicted.
- A line has to name a recorded delivery, so there's no commentary before the first ball. One that's
  ahead of the scorer gets 409, and can be sent again.
- A line refers to its own delivery, those that it cites, the play before them, and the players that
  it names by reference. Its prose isn't read. So "Out!" on the wrong delivery can air early, and a
  "Fifty!" with no `milestone` isn't returned when the score changes.
- A line about play that has already aired goes out at once, unless it names a newcomer.
- A line that names a player waits for that player's first delivery in its innings, or with an `@`,
  in that delivery's innings. A dead ball with no penalty or wicket doesn't count. If they haven't
  had one, they're a newcomer. It then waits for all the play that was recorded when it was written,
  and until its language's delay has passed since then. Each rewrite that names one waits afresh.
- A milestone comes back if a correction moves it to another delivery, as well as if it's gone.
- A correction that makes a delivery stop counting, or changes its batter to one of the other team,
  returns every line on it. That includes a change of team on a ball that doesn't count. A line
  that's already returned stays as it is, and isn't listed again. Corrections that were stored
  before this rule return nothing more.
- A returned line that was on air stays there until the correction reaches its audience. One that
  was still held never airs, even for the stretch in which their score supports it. It stays
  returned until it's rewritten, even if the correction is undone.
- While a rewrite is held, the audience keeps the old wording, however often it's rewritten again.
  If the rewrite is returned, or the old wording's own milestone is taken away, they keep it until
  that correction reaches them. An old wording's milestone never sends a line back.
- While a correction, a missed ball, a rewrite or a removal is being saved, its match stands still
  for viewers. So play and lines may air late, by as long as that write takes.
- A removal waits for as long as a wording that a correction has ended is shown, even if a held
  rewrite will air first. Once that rewrite has aired, the line can be removed.
- A viewer who's part way through a feed's pages when a missed ball airs gets no line twice, and
  misses none that was on air throughout. They may miss a line on the missed ball itself. If their
  last page ended on a missed ball, and a longer delay then takes that ball back, they start again
  from the top.
- `at_once` is exactly `true` or `false`, and is sent once. Someone who may not remove the line gets
  their 401, 403 or 404 whatever it is.
- A new delay applies at once, so a longer one takes the score and the lines back with it. It brings
  an old wording back only if that was kept up for a held rewrite. The headline goes back too, or
  disappears, when the longest delay grows or a slower language is added.
- A join without the code is refused before its name or password is looked at. So is one that sends
  `Join-Code` twice. With no code set, that header is ignored.
- Any of the crew may write in any of the match's languages.
- A commentator isn't asked before they're added, and can't leave by themselves. When they're
  removed their lines stay, and a retry of a write that they'd already made, in any match, gets 409
  `already_done`.
- A match's title and teams can't change. Matches, languages and accounts can't be deleted.
- A scorer may have 10,000 matches. A match may have 30 players a side, 32 languages, 100
  commentators, 10,000 deliveries and corrections together, and 100,000 lines, of which 5,000 may
  rest on milestones. A delivery may have 5,000 lines, in all languages together, and returned ones
  count. A line may have 4,000 bytes and 20 references. A delivery may have 20 runs and
  20 in penalties, and a delay may be a week.
- No lines within those quotas can get a correction refused. A stored delivery that already has more
  than 5,000 keeps them, and takes no new ones. If they're too large to return at once, striking it
  out is 413 until some are removed.
- An old wording that was kept up for a held rewrite still counts toward the 5,000 milestones, even
  once the rewrite has aired. That ends when a correction takes it down, or a later rewrite
  displaces it.
