// The score of an innings, rebuilt from its deliveries.
import json { Json }
import ./ball { Ball, Dismissal, InningsNumber }
import ./fixture { PlayerId }
import ./laws
import ./overs

pub data Extras {
  wides: Int = 0,
  no_balls: Int = 0,
  byes: Int = 0,
  leg_byes: Int = 0,
  penalty: Int = 0,
}

pub data Batting { runs: Int = 0, balls: Int = 0, out: Dismissal? = none }

// This is sent as it is, so the claim is about the numbers that a client sees. `batters` is in the
// order that they came in.
pub type Scorecard {
  pub readonly innings: InningsNumber,
  pub readonly total: Int,
  pub readonly wickets: Int,
  pub readonly overs: Text,
  pub readonly batters: Map<PlayerId, Batting>,
  pub readonly extras: Extras,
}
  claim @batters.values().sum(batting => batting.runs)
      + @extras.wides
      + @extras.no_balls
      + @extras.byes
      + @extras.leg_byes
      + @extras.penalty
    == @total

pub Scorecard is Json

// A match's score, as the crew and viewers are both sent it.
pub data ScoreView is Json { innings: List<Scorecard> }

pub fn ScoreView.new(balls: [Ball]) -> ScoreView { ScoreView { innings: scorecards(balls) } }

// A batter who isn't on the card has no runs.
pub spec fn Scorecard.runs_of(self, batter: Str) -> Int { runs_in(@batters, batter) }

spec fn runs_in(batters: Map<PlayerId, Batting>, batter: Str) -> Int {
  batters.get(batter)?.runs else 0
}

pub spec fn Scorecard.is_true_to(self, played: [Ball]) -> Bool {
  @total == laws.total(played)
    and @wickets == laws.wickets(played)
    and every batter: PlayerId { @runs_of(batter) == laws.runs_of(played, batter) }
}

// Returns a card for each innings that has begun.
pub fn scorecards(balls: [Ball]) -> List<Scorecard> {
  claim every card in result { card.is_true_to(laws.innings_of(balls, card.innings)) }
  claim every card in result { laws.has_begun(balls, card.innings) }
  claim every ball in balls {
    if laws.counts(ball) {
      any card in result { card.innings == ball.innings }
    }
  }

  // No innings has two.
  claim every at in 1..result.size { result[at - 1].innings < result[at].innings }

  // Whatever counts, no run or wicket is left off the score.
  claim every innings in 1..=4 {
    played = laws.innings_of(balls, innings)
    (any card in result { card.innings == innings })
      or (laws.total(played) == 0 and laws.wickets(played) == 0)
  }

  var cards = List<Scorecard>()
  for innings in 1..=4 {
    played = balls.filter(ball => ball.innings == innings)
    if played.any(ball => ball.counts()) { cards.push(scorecard(innings, played)) }
  }

  cards
}

fn scorecard(innings: InningsNumber, balls: [Ball]) -> Scorecard {
  claim result.innings == innings and result.is_true_to(balls)

  var batters = Map<PlayerId, Batting>(), extras = Extras {}, total = 0
  for ball in balls {
    total += ball.team_runs()
    extras.add(ball)
    credit_batters(edit batters, ball)
  }

  Scorecard {
    innings,
    total,
    wickets: balls.count(ball => ball.wicket is not none),
    overs: overs.overs_bowled(balls, innings),
    batters,
    extras,
  }
}

spec fn Extras.sum(self) -> Int { @wides + @no_balls + @byes + @leg_byes + @penalty }

fn Extras.add(edit self, ball: Ball) {
  claim @sum() == (old self).sum() + ball.team_runs() - ball.batter_runs()

  @penalty += ball.penalty
  if ball.kind is :no_ball | :no_ball_bye | :no_ball_leg_bye { @no_balls += 1 }

  match ball.kind {
    :wide => @wides += 1 + ball.runs
    :bye | :no_ball_bye => @byes += ball.runs
    :leg_bye | :no_ball_leg_bye => @leg_byes += ball.runs
    :fair | :no_ball | :dead => {}
  }
}

fn credit_batters(edit batters: Map<PlayerId, Batting>, ball: Ball) {
  claim batters.values().sum(batting => batting.runs)
    == (old batters).values().sum(batting => batting.runs) + ball.batter_runs()
  claim every batter: PlayerId {
    runs_in(batters, batter) == runs_in(old batters, batter) + laws.runs_of([ball], batter)
  }

  if ball.kind is not :dead {
    edit striker = batters.get_or_insert(ball.batter, Batting {})
    striker.runs += ball.batter_runs()
    if ball.kind is not :wide { striker.balls += 1 }
  }

  // A batter can be run out before they've faced a ball.
  if ball.wicket is some(wicket) {
    batters.get_or_insert(wicket.player, Batting {}).out = wicket.how
  }
}
