// Plays generated matches on the server and on a plain model, and compares what each audience has
// after every step. The model is written from SPEC.md and NOTES.md, and calls none of the server's
// code. It keeps a copy of the whole innings for each moment, and knows nothing of revisions.
import json
import random
import server/scenarios { TestClient, anonymous, kill, start, wait }
import ./scenes { feed, with_crew }

with scenarios

type Kind = fair | leg_bye | wide | no_ball
type Batter = kohli | gill
type Runs = Int where 0 <= it <= 4
data Played { kind: Kind, batter: Batter, runs: Runs }

// Times are in milliseconds.
table Language | delay: Int {
  en           | 30_000
  hi           | 120_000
}

// Counts back from the latest delivery.
type Back = Int where 0 <= it <= 3

// Each step starts exactly on a tick, and no delay is within a second of a whole number of ticks.
// So the time that requests and restarts take never decides whether something has aired.
const tick = 3_500

// A number of ticks.
type Pause = Int where 1 <= it <= 9

type Step =
  | record(Played)
  | correct(Back, Played)
  | write(Language, about: Back, citing: Back, is_milestone: Bool)
  | pause(Pause)
  | crash

// Short lists seldom have a correction that lands while a line is held, so every match is long.
const steps_per_match = 60

fn any_step(edit rng: random.Rng) -> Step {
  played = Played {
    kind: Kind.all[rng.below(4)],
    batter: Batter.all[rng.below(2)],
    runs: rng.below(5),
  }

  match rng.below(20) {
    0..=2 => :record(played)
    3..=7 => :correct(rng.below(4), played)
    8..=13 => :write(Language.all[rng.below(2)], rng.below(4), rng.below(4), rng.below(2) == 0)
    14..=18 => :pause(1 + rng.below(9))
    else => :crash
  }
}

// The innings just after the scorer recorded or corrected delivery `touched`.
data Snapshot { at: Int, touched: Int, innings: List<Played> }

data Comment {
  language: Language,
  about: Int,
  citing: Int,
  team_mark: Int?,
  last_event_at: Int,
  returned_at: Int? = none,
  never_airs: Bool = false,
}

type Model {
  began: Moment,
  now: Int = 0,
  history: List<Snapshot> = [],
  comments: List<Comment> = [],
}

fn total(innings: [Played]) -> Int {
  innings.sum(it => it.runs + if it.kind is :wide | :no_ball { 1 } else { 0 })
}

fn kohli_runs(innings: [Played]) -> Int {
  innings.filter(it => it.batter is :kohli and it.kind is :fair | :no_ball).sum(it => it.runs)
}

fn label(innings: [Played], delivery: Int) -> Text {
  var over = 0, ball = 1
  for played in innings[..delivery - 1] {
    if played.kind is :fair | :leg_bye { ball += 1 }
    if ball == 7 {
      over += 1
      ball = 1
    }
  }

  "{over}.{ball}"
}

fn reaches(innings: [Played], delivery: Int, mark: Int) -> Bool {
  total(innings[..delivery - 1]) < mark and total(innings[..delivery]) >= mark
}

fn Model.innings_at(self, time: Int) -> List<Played> {
  @history.last_where(snapshot => snapshot.at <= time)?.innings else []
}

fn Model.is_on_air(self, comment: Comment) -> Bool {
  seen = @now - comment.language.delay
  if comment.never_airs or comment.last_event_at > seen { return false }
  not (comment.returned_at is some(at) and at <= seen)
}

fn Model.feed(self, language: Language) -> List<Text> {
  innings = @innings_at(@now - language.delay)
  aired = @comments.filter(it => it.language == language and @is_on_air(it))
  aired.sorted_by(it => it.about).reversed().map(it => {
    so_far = innings[..it.about]
    "{label(innings, it.about)} {total(so_far)} {kohli_runs(so_far)} {label(innings, it.citing)}"
  })
}

fn Model.score(edit self, delivery: Int, played: Played) {
  var innings = @innings_at(@now)
  if innings.get(delivery - 1) == played { return }
  if delivery > innings.size { innings.push(played) } else { innings[delivery - 1] = played }
  @history.push(Snapshot { at: @now, touched: delivery, innings })

  for at in 0..@comments.size {
    comment = @comments[at]
    mark = comment.team_mark else continue
    if comment.returned_at is none and not reaches(innings, comment.about, mark) {
      @comments[at] = Comment { ..comment, returned_at: @now, never_airs: not @is_on_air(comment) }
    }
  }
}

fn Played.json(self) -> Text {
  ball = json.object().put("innings", 1).put("batter", @batter.name).put("bowler", "starc")
  ball.put("kind", @kind.name).put("runs", @runs).finish()
}

fn Model.take_step(edit self, step: Step, game: Str, sam: TestClient, ann: TestClient) {
  @now += tick * if step is :pause(ticks) { ticks } else { 1 }
  wait(@began + Duration.from_ms(@now) - Clock.now())

  innings = @innings_at(@now)
  match step {
    :record(played) => {
      expect sam.post("{game}/deliveries", played.json()).status() == 201
      @score(innings.size + 1, played)
    }
    :correct(back, played) => {
      expect sam.put("{game}/deliveries/{innings.size - back}", played.json()).status() == 200
      @score(innings.size - back, played)
    }
    :write(language, about_back, citing_back, is_milestone) => {
      (about, citing) = (innings.size - about_back, innings.size - citing_back)
      team_mark: Int? = if is_milestone { total(innings[..about]) } else { none }
      var body = json.object().put("language", language.name).put("delivery", about)
      body = body.put("text", `{total} {runs:kohli} {ball@` + "{citing}" + `}`)
      if team_mark is some(runs) {
        body = body.object("milestone", json.object().put("kind", "team_runs").put("runs", runs))
      }

      is_supported = not (team_mark is some(mark) and not reaches(innings, about, mark))
      expect ann.post("{game}/lines", body.finish()).status()
        == if is_supported { 201 } else { 409 }
      if is_supported {
        events = @history.filter(it => it.touched <= max(about, citing))
        @comments.push(Comment {
          language,
          about,
          citing,
          team_mark,
          last_event_at: events[events.size - 1].at,
        })
      }
    }
    :pause(_) => {}
    :crash => {
      kill()
      start([])
    }
  }
}

fn Model.compare(self, game: Str, ann: TestClient) {
  for language in Language.all {
    expect feed(game, language.name) == @feed(language)

    seen = @innings_at(@now - language.delay)
    score = anonymous().get("{game}/feeds/{language.name}/score")
    expect score.int_at("innings.size") == min(seen.size, 1)
    if not seen.is_empty() {
      expect score.int_at("innings.0.total") == total(seen)
      expect score.int_at("innings.0.batters.kohli.runs") == kohli_runs(seen)
    }
  }

  returned = @comments.count(it => it.returned_at is not none)
  expect ann.get("{game}/returned-lines").int_at("lines.size") == returned
}

// It opens near the end of an over with a milestone in each language, and steps can't reach back to
// its first ball. It closes by letting both broadcasts catch up.
const opening: List<Step> = List.filled(6, Step.record(Played {
  kind: :fair,
  batter: :kohli,
  runs: 1,
})) + [Step.write(:en, 0, 1, true), Step.write(:hi, 0, 1, true)]

const closing: List<Step> = List.filled(6, Step.pause(6))

fn play_match(seed: u64) {
  with_crew((game, sam, ann) => {
    var model = Model { began: Clock.now() }, rng = random.new(seed)
    for step in opening { model.take_step(step, game, sam, ann) }
    for step in List.filled_by(steps_per_match, _ => any_step(edit rng)) + closing {
      model.take_step(step, game, sam, ann)
      model.compare(game, ann)
    }
  })
}

test "each audience has what a plain model gives it" (seed: u64) {
  set_time_limit(5m)
  play_match(seed)
}

test "a match with many restarts stays in step with the plain model" {
  play_match(15848081796441954380)
}
