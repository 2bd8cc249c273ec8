// How a match stands, in one line for a front page.
import ./ball { Ball, InningsNumber }
import ./fixture { Fixture, Team }
import ./laws
import ./scorebook { max_wickets }
import ./scorecard { Scorecard, scorecards }

// As in "India 250 all out (48.3), Australia 14/1 (1.1)". Returns none if there's no scorecard.
pub fn headline(fixture: Fixture, balls: [Ball]) -> Text? {
  claim (result is not none) == any ball in balls { laws.counts(ball) }

  parts = standings(fixture, balls).map(standing => standing.text())
  if parts.is_empty() { none } else { parts.join(", ") }
}

// A scorecard, with the name of the team that it belongs to.
data Standing { team: Text, card: Scorecard }

fn Standing.text(self) -> Text {
  wickets = if @card.wickets == max_wickets { " all out" } else { "/{@card.wickets}" }
  "{@team} {@card.total}{wickets} ({@card.overs})"
}

// Whether the batter on that innings' first delivery that counts is one of the team's.
spec fn opens_batting(team: Team, balls: [Ball], innings: Int) -> Bool {
  any at, ball in balls {
    ball.innings == innings
      and laws.counts(ball)
      and not laws.has_begun(balls[..at], innings)
      and any player in team.players { player.id == ball.batter }
  }
}

fn standings(fixture: Fixture, balls: [Ball]) -> List<Standing> {
  claim result.size == scorecards(balls).size
  claim every at, card in scorecards(balls) { identical(result[at].card, card) }
  claim every standing in result {
    any team in fixture.teams {
      team.name == standing.team and opens_batting(team, balls, standing.card.innings)
    }
  }

  scorecards(balls)
    .map(card => Standing { team: batting_team(fixture, balls, card.innings).name, card })
}

// A ball that doesn't count may have a batter from either side.
fn batting_team(fixture: Fixture, balls: [Ball], innings: InningsNumber) -> read Team {
  first = balls.first_where(ball => ball.innings == innings and ball.counts())
    else panic("an innings with a card has a delivery that counts")

  team = fixture.team_of(first.batter) else panic("a batter is checked before they're saved")
  fixture.teams[team]
}
