// Plays generated matches on the server and on a plain model, and compares what each audience has
// after every step. The model is written from SPEC.md and NOTES.md, and calls none of the server's
// code. It keeps a copy of all the play for each moment, and knows nothing of revisions.
import json { Json }
import random { Rng }
import server/scenarios { TestClient, anonymous, kill, start, wait }
import ./plain_cricket { Feat, Played, Player, any_ball, feats_on, label, one_of }
import ./scenes { feed, with_crew }

with scenarios

type Language = en | hi

// Each step starts exactly on a tick, and no delay is within a second of a whole number of ticks.
// So the time that requests and restarts take never decides whether something has aired.
// Times are in milliseconds.
const tick = 3_500
const possible_delays = [0, 12_000, 30_000, 65_000, 120_000]

// All the play, just after the scorer recorded or corrected delivery `touched`.
data Snapshot { at: Int, touched: Int, play: List<Played> }

// What a commentator sends. Its text quotes the score, another delivery and perhaps a player. It
// ends with the time, so that no two are alike.
data Draft { sent_at: Int, citing: Int, naming: Player? = none, feat: Feat? = none }

fn Draft.text(self) -> Text {
  named = if @naming is some(player) {
    ` {player:P} {runs:P} {wickets:P}`.replace("P", player.name)
  } else {
    ""
  }

  `{batter} {bowler} {total}/{wickets} {ball@N} {total@N}`.replace("N", "{@citing}")
    + named
    + " {@sent_at}"
}

fn Draft.filled_in(self, play: [Played], about: Int, language: Language) -> Text {
  (ball, innings) = (play[about - 1], plain_cricket.innings_to(play, about))
  var words = [
    label(play, about),
    language.name_of(ball.batter),
    language.name_of(ball.bowler),
    "{plain_cricket.total(innings)}/{plain_cricket.wickets(innings)}",
    label(play, @citing),
    "{plain_cricket.total(plain_cricket.innings_to(play, @citing))}",
  ].join(" ")

  if @naming is some(player) {
    (runs, wickets) =
      (plain_cricket.runs_of(innings, player), plain_cricket.wickets_of(innings, player))
    words.add(" {language.name_of(player)} {runs} {wickets}")
  }

  "{words} {@sent_at}"
}

fn Language.name_of(self, player: Player) -> Text {
  if self is :hi { player.hindi } else { player.english }
}

fn Draft.is_true_of(self, play: [Played], about: Int) -> Bool {
  not (@feat is some(feat) and not feats_on(play, about).has(feat))
}

// A draft that was accepted. Its times are those of the ground.
data Version {
  draft: Draft,
  last_event_at: Int,
  withdrawn_at: Int? = none,
  never_airs: Bool = false,
}

fn Version.is_up(self, seen: Int) -> Bool {
  not @never_airs and @last_event_at <= seen and not (@withdrawn_at is some(at) and at <= seen)
}

fn Version.has_just_lost_feat(self, play: [Played], about: Int) -> Bool {
  @withdrawn_at is none and not @draft.is_true_of(play, about)
}

fn Version.withdraw(edit self, now: Int, seen: Int) {
  if @last_event_at > seen { @never_airs = true }
  @withdrawn_at = @withdrawn_at else now
}

// `kept` is what was on air when a rewrite had to be held.
data Comment { id: Text, language: Language, about: Int, latest: Version, kept: Version? = none }

fn Comment.is_returned(self) -> Bool { @latest.withdrawn_at is not none }

type Model {
  game: Text,
  sam: TestClient,
  ann: TestClient,
  began: Moment,
  now: Int = 0,
  innings: Int = 1,
  delays: [Int; 2] = [30_000, 120_000],
  history: List<Snapshot> = [],
  comments: List<Comment> = [],
}

fn Model.play_at(self, time: Int) -> List<Played> {
  @history.last_where(snapshot => snapshot.at <= time)?.play else []
}

fn Model.play(self) -> List<Played> { @play_at(@now) }

// The time at the ground that this broadcast is showing.
fn Model.seen(self, language: Language) -> Int { @now - @delays[Int(language)] }

fn Model.on_air(self, comment: Comment) -> Version? {
  seen = @seen(comment.language)
  if comment.latest.is_up(seen) { return comment.latest }
  if comment.kept is some(kept) and kept.is_up(seen) { kept } else { none }
}

fn Model.feed(self, language: Language) -> List<Text> {
  play = @play_at(@seen(language))
  own = @comments.filter(it => it.language == language).sorted_by(it => it.about).reversed()
  var lines = List<Text>()
  for comment in own {
    version = @on_air(comment) else continue

    // Whatever the model makes of NOTES.md, nobody reads a milestone that their score doesn't have.
    expect version.draft.is_true_of(play, comment.about)
    lines.push(version.draft.filled_in(play, comment.about, language))
  }

  lines
}

fn Model.status_of(self, comment: Comment) -> Text {
  if comment.is_returned() { return "returned" }
  if comment.latest.is_up(@seen(comment.language)) { "on_air" } else { "held" }
}

data Listed is Json { id: Text, delivery: Int, status: Text }
data Listing is Json { lines: List<Listed> }

fn Model.compare(self) {
  for language in Language.all {
    expect feed(@game, language.name) == @feed(language)
    expect anonymous().get("{@game}/feeds/{language.name}/score").body
      == plain_cricket.score_json(@play_at(@seen(language)))
  }

  expect @ann.get("{@game}/score").body == plain_cricket.score_json(@play())
  listed = @comments.map(it => Listed { id: it.id, delivery: it.about, status: @status_of(it) })
  expect @list("lines") == listed.reversed()
  expect @list("returned-lines") == listed.filter(it => it.status == "returned")
}

fn Model.list(self, route: Str) -> List<Listed> {
  json.decode<Listing>(@ann.get("{@game}/{route}?limit=100").body).lines
}

// The steps follow. Each is taken on the server and then in the model.

fn Model.pause(edit self, ticks: Int) {
  @now += tick * ticks
  wait(@began + Duration.from_ms(@now) - Clock.now())
}

// Records the next delivery, or corrects an earlier one.
fn Model.score(edit self, delivery: Int, played: Played) {
  var play = @play()
  is_new = delivery > play.size
  reply = if is_new {
    @sam.post("{@game}/deliveries", json.encode(played))
  } else {
    @sam.put("{@game}/deliveries/{delivery}", json.encode(played))
  }

  if is_new { play.push(played) } else { play[delivery - 1] = played }
  if plain_cricket.has_player_out_twice(play) {
    expect reply.status() == 422
    return
  }

  expect reply.status() == if is_new { 201 } else { 200 }
  if play != @play() {
    @history.push(Snapshot { at: @now, touched: delivery, play })
  }

  returned = @review_lines()
  if not is_new {
    expect reply.json_at("returned_lines") == json.encode(returned)
  }
}

// Checks every line, whichever delivery it's on, and returns the ids of those that go back.
fn Model.review_lines(edit self) -> List<Text> {
  play = @play()
  var returned = List<Text>()
  for at in 0..@comments.size {
    var comment = @comments[at]
    (about, seen) = (comment.about, @seen(comment.language))
    is_returned = comment.latest.has_just_lost_feat(play, about)
    if is_returned {
      comment.latest.withdraw(@now, seen)
      returned.push(comment.id)
    }

    if edit comment.kept is some(kept) and (is_returned or kept.has_just_lost_feat(play, about)) {
      kept.withdraw(@now, seen)
    }

    @comments[at] = comment
  }

  returned
}

fn Model.accept(self, draft: Draft, about: Int) -> Version {
  play = @play()
  var reach = max(about, draft.citing)
  if draft.naming is some(player) {
    first = play.find_where(it => it.innings == play[about - 1].innings and it.involves(player))
    reach = max(reach, first.map(at => at + 1) else play.size)
  }

  events = @history.filter(it => it.touched <= reach)
  Version { draft, last_event_at: events[events.size - 1].at }
}

data NewLine is Json { language: Language, delivery: Int, text: Text, milestone: Feat? }

fn Model.write(edit self, language: Language, about: Int, draft: Draft) {
  body = NewLine { language, delivery: about, text: draft.text(), milestone: draft.feat }
  reply = @ann.post("{@game}/lines", json.encode(body))
  is_true = draft.is_true_of(@play(), about)
  expect reply.status() == if is_true { 201 } else { 409 }
  if is_true {
    latest = @accept(draft, about)
    @comments.push(Comment { id: reply.text_at("id"), language, about, latest })
  }
}

data Rewrite is Json { text: Text, milestone: Feat? }

fn Model.rewrite(edit self, at: Int, draft: Draft) {
  comment = @comments[at]
  body = Rewrite { text: draft.text(), milestone: draft.feat }
  reply = @ann.put("{@game}/lines/{comment.id}", json.encode(body))
  is_true = draft.is_true_of(@play(), comment.about)
  expect reply.status() == if is_true { 200 } else { 409 }
  if is_true {
    latest = @accept(draft, comment.about)
    kept = if latest.is_up(@seen(comment.language)) { none } else { @on_air(comment) }
    @comments[at] = Comment { ..comment, latest, kept }
  }
}

fn Model.remove(edit self, at: Int, remover: TestClient, query: Str) {
  comment = @comments[at]
  status = remover.delete("{@game}/lines/{comment.id}{query}").status()
  if query != "?at_once=true" and @on_air(comment) is some(version) {
    // Whatever the model makes of NOTES.md, a milestone doesn't vanish ahead of the play that ends
    // it.
    unseen = @history.filter(snapshot => snapshot.at > @seen(comment.language))
    expect status != 204 or unseen.all(it => version.draft.is_true_of(it.play, comment.about))

    if version.withdrawn_at is not none {
      expect status == 409
      return
    }
  }

  expect status == 204
  _ = @comments.remove(at)
}

fn Model.set_delay(edit self, language: Language, delay: Int) {
  body = json.object().put("delay_seconds", delay / 1000).finish()
  expect @sam.put("{@game}/feeds/{language.name}", body).status() == 200
  @delays[Int(language)] = delay
}

// Steps keep to the last few deliveries, so that they often meet on the same one.
fn Model.any_delivery(self, edit rng: Rng) -> Int { @play().size - rng.below(3) }

// Prefers a line that's on air and that a correction can still reach, since a rewrite of one of
// those has the most to get wrong.
fn Model.any_comment(self, edit rng: Rng) -> Int? {
  if @comments.is_empty() { return none }
  everywhere = List.filled_by(@comments.size, at => at)
  exposed = everywhere.filter(at => {
    @on_air(@comments[at]) is not none and @comments[at].about > @play().size - 3
  })

  one_of(edit rng, if exposed.is_empty() or rng.below(4) == 0 { everywhere } else { exposed })
}

// Writers mostly remove the lines that corrections have touched.
fn Model.any_to_remove(self, edit rng: Rng) -> Int? {
  touched = List.filled_by(@comments.size, at => at).filter(at => {
    @comments[at].is_returned() or @comments[at].kept?.withdrawn_at is not none
  })

  if rng.below(4) == 0 { return @any_comment(edit rng) }
  if touched.is_empty() { none } else { one_of(edit rng, touched) }
}

// Its milestone is usually one of that delivery's, and otherwise another's, which may be refused.
fn Model.any_draft(self, edit rng: Rng, about: Int) -> Draft {
  var draft = Draft { sent_at: @now, citing: @any_delivery(edit rng) }
  if rng.below(3) == 0 { draft.naming = one_of(edit rng, Player.all) }
  feats = feats_on(@play(), if rng.below(6) == 0 { @any_delivery(edit rng) } else { about })
  if rng.below(3) > 0 and not feats.is_empty() { draft.feat = one_of(edit rng, feats) }
  draft
}

fn Model.take_any_step(edit self, edit rng: Rng) {
  @pause(1)
  (play, delivery) = (@play(), @any_delivery(edit rng))
  language = one_of(edit rng, Language.all)
  match rng.below(43) {
    0..=3 => {
      if rng.below(5) == 0 { @innings = min(@innings + 1, 4) }
      @score(play.size + 1, any_ball(edit rng, @innings))
    }
    4..=12 => {
      // Now and then the scorer had the wrong innings.
      innings = if rng.below(6) == 0 { @innings } else { play[delivery - 1].innings }
      @score(delivery, any_ball(edit rng, innings))
    }
    13..=18 => @write(language, delivery, @any_draft(edit rng, delivery))
    19..=29 => if @any_comment(edit rng) is some(at) {
      @rewrite(at, @any_draft(edit rng, @comments[at].about))
    }
    30..=33 => if @any_to_remove(edit rng) is some(at) {
      query = one_of(edit rng, ["", "", "?at_once=false", "?at_once=true"])
      @remove(at, one_of(edit rng, [@ann, @sam]), query)
    }
    34..=36 => @set_delay(language, one_of(edit rng, possible_delays))
    37..=41 => @pause(rng.below(12))
    else => restart()
  }
}

fn restart() {
  kill()
  start([])
}

// Short matches seldom have a correction that lands while a line is held, so every one is long.
const steps_per_match = 100

// It opens near the end of an over with a milestone in each language, and steps can't reach back to
// its first ball. It closes by letting both broadcasts catch up.
fn play_match(seed: u64, between_steps: fn()) {
  with_crew((game, sam, ann) => {
    var model = Model { game, sam, ann, began: Clock.now() }, rng = random.new(seed)
    for delivery in 1..=6 {
      model.pause(1)
      model.score(delivery, Played { innings: 1, batter: :kohli, bowler: :starc, runs: 1 })
    }

    for language in Language.all {
      model.pause(1)
      model.write(language, 6, Draft {
        sent_at: model.now,
        citing: 5,
        feat: Feat { kind: :team_runs, runs: 6 },
      })
    }

    for _ in 0..steps_per_match {
      model.take_any_step(edit rng)
      model.compare()
      between_steps()
    }

    for _ in 0..6 {
      model.pause(6)
      model.compare()
    }
  })
}

test "each audience has what a plain model gives it" (seed: u64) {
  set_time_limit(5m)
  play_match(seed, () => {})
}

test "a match with many restarts stays in step with the plain model" {
  set_time_limit(5m)
  play_match(15848081796441954380, restart)
}
