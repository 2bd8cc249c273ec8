// A slow, plain scorer for the model in model.tests. It's written from README.md and NOTES.md, and
// calls none of the server's code.
import json
import random

// The players of the sample match.
pub table Player | is_indian: Bool | english: Str     | hindi: Str {
  kohli          | true            | "Virat Kohli"    | "विराट कोहली"
  gill           | true            | "Shubman Gill"   | "Shubman Gill"
  pant           | true            | "Rishabh Pant"   | "Rishabh Pant"
  starc          | false           | "Mitchell Starc" | "Mitchell Starc"
  lyon           | false           | "Nathan Lyon"    | "Nathan Lyon"
}

pub type Kind = fair | bye | leg_bye | wide | no_ball | no_ball_bye | no_ball_leg_bye | dead
pub type How = bowled | stumped | run_out
pub data Out { player: Player, how: How }

// India bat in the odd innings.
pub data Played {
  innings: Int,
  batter: Player,
  bowler: Player,
  kind: Kind = :fair,
  runs: Int = 0,
  penalty: Int = 0,
  wicket: Out? = none,
}

pub Played is json.Json

pub fn one_of<T: Copy>(edit rng: random.Rng, choices: [T]) -> T { choices[rng.below(choices.size)] }

// The last player of each side is seldom drawn, so they tend to come in late.
fn any_player(edit rng: random.Rng, is_indian: Bool) -> Player {
  side = Player.all.filter(player => player.is_indian == is_indian)
  one_of(edit rng, if rng.below(4) == 0 { side[..] } else { side[..side.size - 1] })
}

pub fn any_ball(edit rng: random.Rng, innings: Int) -> Played {
  india_bat = innings % 2 == 1
  batter = any_player(edit rng, india_bat)
  dot = Played { innings, batter, bowler: any_player(edit rng, not india_bat) }
  kind = if rng.below(3) == 0 { Kind.fair } else { one_of(edit rng, Kind.all) }
  runs = if kind is :dead { 0 } else { rng.below(5) }
  run_out = Out { player: any_player(edit rng, india_bat), how: :run_out }
  match rng.below(12) {
    0 | 1 => Played { ..dot, wicket: Out { player: batter, how: :bowled } }
    2 => Played { ..dot, kind: :wide, wicket: Out { player: batter, how: :stumped } }
    3 => Played { ..dot, kind, runs, wicket: run_out }
    4 => Played { ..dot, kind, runs, penalty: 5 }
    else => Played { ..dot, kind, runs }
  }
}

fn Played.is_struck_out(self) -> Bool { @kind is :dead and @penalty == 0 and @wicket is none }

pub fn Played.involves(self, player: Player) -> Bool {
  not @is_struck_out() and (@batter == player or @bowler == player or @wicket?.player == player)
}

// Whether a correction from this ball to that one strikes it out, or gives it to the other team.
pub fn Played.is_voided_by(self, corrected: Played) -> Bool {
  (corrected.is_struck_out() and not @is_struck_out())
    or corrected.batter.is_indian != @batter.is_indian
}

pub fn has_player_out_twice(play: [Played]) -> Bool {
  outs = play.filter_map(it => it.wicket.map(out => (it.innings, out.player.name)))
  Set.of(outs).size < outs.size
}

// Whether the ball would go, after that play, to a batter who's out or a side that's all out.
pub fn Played.is_too_late(self, earlier: [Played]) -> Bool {
  outs = earlier.filter(it => it.innings == @innings).filter_map(it => it.wicket?.player)
  @kind is not :dead and (outs.has(@batter) or outs.size >= 10)
}

// That delivery's innings, up to and including it.
pub fn innings_to(play: [Played], delivery: Int) -> List<Played> {
  play[..delivery].filter(it => it.innings == play[delivery - 1].innings)
}

fn runs_off(innings: [Played], kinds: [Kind]) -> Int {
  innings.filter(it => kinds.has(it.kind)).sum(it => it.runs)
}

fn no_balls(innings: [Played]) -> Int {
  innings.count(it => it.kind is :no_ball | :no_ball_bye | :no_ball_leg_bye)
}

fn wides(innings: [Played]) -> Int { innings.count(it => it.kind is :wide) }

pub fn total(innings: [Played]) -> Int {
  innings.sum(it => it.runs + it.penalty) + wides(innings) + no_balls(innings)
}

pub fn wickets(innings: [Played]) -> Int { innings.count(it => it.wicket is not none) }

pub fn runs_of(innings: [Played], batter: Player) -> Int {
  runs_off(innings.filter(it => it.batter == batter), [:fair, :no_ball])
}

pub fn wickets_of(innings: [Played], bowler: Player) -> Int {
  innings.count(it => it.bowler == bowler and it.wicket?.how is some(:bowled | :stumped))
}

// The finished overs, and the legal balls since.
fn overs(innings: [Played]) -> (Int, Int) {
  var finished = 0, balls = 0
  for played in innings {
    if played.kind is :fair | :bye | :leg_bye { balls += 1 }
    if balls == 6 {
      finished += 1
      balls = 0
    }
  }

  (finished, balls)
}

pub fn label(play: [Played], delivery: Int) -> Text {
  innings = innings_to(play, delivery)
  (finished, balls) = overs(innings[..innings.size - 1])
  "{finished}.{balls + 1}"
}

// The body of a reply that gives the score.
pub fn score_json(play: [Played]) -> Text {
  begun =
    [1, 2, 3, 4].filter(number => play.any(it => it.innings == number and not it.is_struck_out()))
  cards = begun.map(number => card_json(number, play.filter(it => it.innings == number)))
  `{"innings":[` + cards.join(",") + `]}`
}

fn card_json(number: Int, innings: [Played]) -> Text {
  var order = List<Player>()
  for played in innings {
    if played.kind is not :dead { order.push_unique(played.batter) }
    if played.wicket is some(out) { order.push_unique(out.player) }
  }

  var batters = json.object()
  for player in order {
    faced = innings.count(it => it.batter == player and it.kind is not :wide | :dead)
    var row = json.object().put("runs", runs_of(innings, player)).put("balls", faced)
    if innings.first_where(it => it.wicket?.player == player)?.wicket is some(out) {
      row = row.put("out", out.how.name)
    }

    batters = batters.object(player.name, row)
  }

  extras = json.object()
    .put("wides", wides(innings) + runs_off(innings, [:wide]))
    .put("no_balls", no_balls(innings))
    .put("byes", runs_off(innings, [:bye, :no_ball_bye]))
    .put("leg_byes", runs_off(innings, [:leg_bye, :no_ball_leg_bye]))
    .put("penalty", innings.sum(it => it.penalty))

  (finished, balls) = overs(innings)
  json.object()
    .put("innings", number)
    .put("total", total(innings))
    .put("wickets", wickets(innings))
    .put("overs", "{finished}.{balls}")
    .object("batters", batters)
    .object("extras", extras)
    .finish()
}

pub fn headline(play: [Played]) -> Text? {
  var parts = List<Text>()
  for number in 1..=4 {
    innings = play.filter(it => it.innings == number)
    opening = innings.first_where(it => not it.is_struck_out()) else continue
    team = if opening.batter.is_indian { "India" } else { "Australia" }
    (finished, balls) = overs(innings)
    part = "{team} {total(innings)}/{wickets(innings)} ({finished}.{balls})"
    parts.push(part.replace("/10 ", " all out "))
  }

  if parts.is_empty() { none } else { parts.join(", ") }
}

// A milestone, with the fields that the API gives it.
pub type FeatKind = batter_runs | team_runs | bowler_wickets | wicket
pub data Feat { kind: FeatKind, player: Player? = none, runs: Int? = none, wickets: Int? = none }
pub Feat is json.Json

// Every milestone that's reached on that delivery, found by counting up to it.
pub fn feats_on(play: [Played], delivery: Int) -> List<Feat> {
  after = innings_to(play, delivery)
  before = after[..after.size - 1]
  var feats = List<Feat>()
  for runs in total(before) + 1..=total(after) { feats.push(Feat { kind: :team_runs, runs }) }
  for player in Player.all {
    for runs in runs_of(before, player) + 1..=runs_of(after, player) {
      feats.push(Feat { kind: :batter_runs, player, runs })
    }

    for taken in wickets_of(before, player) + 1..=wickets_of(after, player) {
      feats.push(Feat { kind: :bowler_wickets, player, wickets: taken })
    }
  }

  if play[delivery - 1].wicket is some(out) {
    feats.push(Feat { kind: :wicket, player: out.player })
  }

  feats
}
