# Notes

## Open questions about the spec

- **Is a correction itself a spoiler?** Taken as yes: a review can turn a dot ball into a wicket
  minutes later. So a correction reaches each audience after that audience's delay, as a delivery
  does, and until then they keep the old labels, score and lines.
- **Does renumbering stop at the end of the over?** Taken as no. An over is always six legal balls,
  so every later ball of the innings moves too, even into another over. Under the Laws of Cricket an
  over that the umpire miscounted stands, and that can't be recorded here.
- **When did a ball happen?** Taken as when the scorer recorded it. A slow scorer makes commentary
  late, and never early.

## Rules that must always hold

1. I never see a ball, a wicket or a correction in the score before my broadcast reaches it.
2. I never read a line before my broadcast has shown everything that it refers to, and once it has,
   the line isn't kept from me.
3. The batters' runs and the extras always add up to the team's total.
4. My comment stays on the delivery that I wrote it for, whatever that ball's number becomes.
5. After a correction, every over still has six legal balls, and the labels and scores in my lines
   are right.
6. A milestone that the score no longer supports comes back to its writer, and doesn't stay on air.
7. Only the scorer changes the score, only I reword my lines, and only the crew sees live play.
