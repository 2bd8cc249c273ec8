// Plays generated matches on the server and on a plain model, and compares what each audience has
// after every step. The model is written from SPEC.md and NOTES.md, and calls none of the server's
// code. It keeps a copy of all the play for each moment, and knows nothing of revisions.
import json { Json }
import random { Rng }
import server/scenarios { Reply, TestClient, anonymous, kill, move_clock, start, wait }
import ./plain_cricket { Feat, Played, Player, any_ball, feats_on, label, one_of }
import ./scenes { feed, with_crew }

with scenarios

type Language = en | hi

// Each step starts exactly on a tick, and no delay is within a second of a whole number of ticks.
// So the time that requests and restarts take never decides whether something has aired.
// Times are in milliseconds.
const tick = 3_500
const possible_delays = [0, 12_000, 30_000, 65_000, 120_000]

// The deliveries in the order that they were bowled. The plain scorer is given only `balls` and a
// delivery's turn, so it scores a missed ball as if it had been recorded in that turn.
data Play { ids: List<Int> = [], balls: List<Played> = [] }

fn Play.turn(self, id: Int) -> Int { (@ids.find(id) else panic("it isn't in this play")) + 1 }
fn Play.ball(self, id: Int) -> Played { @balls[@turn(id) - 1] }
fn Play.label(self, id: Int) -> Text { label(@balls, @turn(id)) }
fn Play.innings_to(self, id: Int) -> List<Played> { plain_cricket.innings_to(@balls, @turn(id)) }
fn Play.feats_on(self, id: Int) -> List<Feat> { feats_on(@balls, @turn(id)) }

// All the play, just after the scorer recorded, put in or corrected delivery `touched`.
data Snapshot { at: Int, touched: Int, play: Play, is_voided: Bool }

// What a commentator sends. Its text quotes the score, another delivery and perhaps a player. It
// ends with the time, so that no two are alike.
data Draft { sent_at: Int, citing: Int, naming: Player? = none, feat: Feat? = none }

fn Draft.text(self) -> Text {
  named = if @naming is some(player) {
    ` {player:P} {runs:P} {wickets:P}`.replace("P", player.name)
  } else {
    ""
  }

  `{batter} {bowler} {total}/{wickets} {ball@N} {total@N}`.replace("N", "{@citing}")
    + named
    + " {@sent_at}"
}

fn Draft.filled_in(self, play: Play, about: Int, language: Language) -> Text {
  (ball, innings) = (play.ball(about), play.innings_to(about))
  var words = [
    play.label(about),
    language.name_of(ball.batter),
    language.name_of(ball.bowler),
    "{plain_cricket.total(innings)}/{plain_cricket.wickets(innings)}",
    play.label(@citing),
    "{plain_cricket.total(play.innings_to(@citing))}",
  ].join(" ")

  if @naming is some(player) {
    (runs, wickets) =
      (plain_cricket.runs_of(innings, player), plain_cricket.wickets_of(innings, player))
    words.add(" {language.name_of(player)} {runs} {wickets}")
  }

  "{words} {@sent_at}"
}

fn Language.name_of(self, player: Player) -> Text {
  if self is :hi { player.hindi } else { player.english }
}

fn Draft.is_true_of(self, play: Play, about: Int) -> Bool {
  not (@feat is some(feat) and not play.feats_on(about).has(feat))
}

// A draft that was accepted. Its times are those of the ground.
data Version {
  draft: Draft,
  last_event_at: Int,
  withdrawn_at: Int? = none,
  never_airs: Bool = false,
}

fn Version.is_up(self, seen: Int) -> Bool {
  not @never_airs and @last_event_at <= seen and not (@withdrawn_at is some(at) and at <= seen)
}

fn Version.has_just_lost_feat(self, play: Play, about: Int) -> Bool {
  @withdrawn_at is none and not @draft.is_true_of(play, about)
}

fn Version.withdraw(edit self, now: Int, seen: Int) {
  if @last_event_at > seen { @never_airs = true }
  @withdrawn_at = @withdrawn_at else now
}

// `kept` is what was on air when a rewrite had to be held.
data Comment { id: Text, language: Language, about: Int, latest: Version, kept: Version? = none }

fn Comment.is_returned(self) -> Bool { @latest.withdrawn_at is not none }

// A viewer who reads one more line of the English feed at each step. `owed` has the lines that have
// been on air since their first page.
data Viewer { next: Text = "", sent: List<Text> = [], owed: List<Text> = [] }

type Model {
  game: Text,
  sam: TestClient,
  ann: TestClient,
  began: Moment,
  now: Int = 0,
  clock_error: Int = 0,
  innings: Int = 1,
  delays: [Int; 2] = [30_000, 120_000],
  history: List<Snapshot> = [],
  comments: List<Comment> = [],
  viewer: Viewer = Viewer {},
}

fn Model.play_at(self, time: Int) -> Play {
  @history.last_where(snapshot => snapshot.at <= time)?.play else Play {}
}

fn Model.play(self) -> Play { @history.last()?.play else Play {} }

// The time at the ground that this broadcast is showing.
fn Model.seen(self, language: Language) -> Int { @now - @delays[Int(language)] }

fn Model.on_air(self, comment: Comment) -> Version? {
  seen = @seen(comment.language)
  if comment.latest.is_up(seen) { return comment.latest }
  if comment.kept is some(kept) and kept.is_up(seen) { kept } else { none }
}

fn Model.feed(self, language: Language) -> List<Text> {
  play = @play_at(@seen(language))
  own = @comments
    .filter(it => it.language == language)
    .sorted_by(it => @play().turn(it.about))
    .reversed()
  var lines = List<Text>()
  for comment in own {
    version = @on_air(comment) else continue

    // Whatever the model makes of NOTES.md, nobody reads a milestone that their score doesn't have.
    expect version.draft.is_true_of(play, comment.about)

    // Nor words from before they saw that ball struck out, or given to the other team.
    expect not @history.any(it => {
      it.is_voided
        and it.touched == comment.about
        and version.draft.sent_at < it.at <= @seen(language)
    })

    lines.push(version.draft.filled_in(play, comment.about, language))
  }

  lines
}

fn Model.status_of(self, comment: Comment) -> Text {
  if comment.is_returned() { return "returned" }
  if comment.latest.is_up(@seen(comment.language)) { "on_air" } else { "held" }
}

data Listed is Json { id: Text, delivery: Int, status: Text }
data Listing is Json { lines: List<Listed> }

data Labeled is Json { id: Int, label: Text }
data Deliveries is Json { deliveries: List<Labeled> }

data FrontPage is Json { headline: Text? }

fn Model.compare(self) {
  for language in Language.all {
    expect feed(@game, language.name) == @feed(language)
    expect anonymous().get("{@game}/feeds/{language.name}/score").body
      == plain_cricket.score_json(@play_at(@seen(language)).balls)
  }

  seen_by_all = @play_at(min(@seen(:en), @seen(:hi)))
  for reader in [anonymous(), @sam] {
    expect json.decode<FrontPage>(reader.get(@game).body).headline
      == plain_cricket.headline(seen_by_all.balls)
  }

  expect @ann.get("{@game}/score").body == plain_cricket.score_json(@play().balls)
  expect json.decode<Deliveries>(@ann.get("{@game}/deliveries").body).deliveries
    == @play().ids.map(id => Labeled { id, label: @play().label(id) })

  listed = @comments.map(it => Listed { id: it.id, delivery: it.about, status: @status_of(it) })
  expect @list("lines") == listed.reversed()
  expect @list("returned-lines") == listed.filter(it => it.status == "returned")
}

fn Model.list(self, route: Str) -> List<Listed> {
  json.decode<Listing>(@ann.get("{@game}/{route}?limit=100").body).lines
}

data Sent is Json { id: Text }
data Page is Json { lines: List<Sent>, next: Text? }

fn Model.turn_page(edit self) {
  on_air = @comments.filter(it => it.language is :en and @on_air(it) is not none).map(it => it.id)
  if @viewer.next == "" { @viewer = Viewer { owed: on_air } }
  @viewer.owed.retain(id => on_air.has(id))

  reply = anonymous().get("{@game}/feeds/en/lines?limit=1&from={@viewer.next}")
  page = json.decode<Page>(reply.body)
  for line in page.lines {
    expect on_air.has(line.id) and not @viewer.sent.has(line.id)
    @viewer.sent.push(line.id)
  }

  @viewer.next = page.next else ""
  if page.next is none { expect @viewer.owed.all(id => @viewer.sent.has(id)) }
}

// The steps follow. Each is taken on the server and then in the model.

fn Model.pause(edit self, ticks: Int) {
  @now += tick * ticks
  wait(@began + Duration.from_ms(@now) - Clock.now())
}

fn Model.record(edit self, played: Played) {
  var play = @play()
  id = play.ids.size + 1
  play.ids.push(id)
  play.balls.push(played)
  reply = @sam.post("{@game}/deliveries", json.encode(played))
  if @enter(id, play, reply, 201) { expect @review_lines().is_empty() }
}

fn Model.correct(edit self, id: Int, played: Played) {
  var play = @play()
  play.balls[play.turn(id) - 1] = played
  @amend(id, play, @sam.put("{@game}/deliveries/{id}", json.encode(played)), 200)
}

fn Model.put_before(edit self, next: Int, played: Played) {
  var play = @play()
  (id, at) = (play.ids.size + 1, play.turn(next) - 1)
  play.ids.insert(at, id)
  play.balls.insert(at, played)
  @amend(id, play, @sam.post("{@game}/deliveries/{next}/before", json.encode(played)), 201)
}

// `play` is what the scorer's request would make of the match. Returns whether it's accepted.
fn Model.enter(edit self, touched: Int, play: Play, reply: Reply, status: Int) -> Bool {
  was = @play()
  is_too_late = play.ball(touched).is_too_late(play.balls[..play.turn(touched) - 1])
  is_possible = play == was or not (is_too_late or plain_cricket.has_player_out_twice(play.balls))
  expect reply.status() == if is_possible { status } else { 422 }
  if is_possible and play != was {
    is_voided = was.ids.has(touched) and was.ball(touched).is_voided_by(play.ball(touched))
    at = @now + @clock_error
    @bring_forward_to(at)
    @history.push(Snapshot { at, touched, play, is_voided })
  }

  is_possible
}

// Nothing counts as made later than an entry that comes after it.
fn Model.bring_forward_to(edit self, at: Int) {
  for edit snapshot in @history { snapshot.at = min(snapshot.at, at) }
  for edit comment in @comments {
    comment.latest.last_event_at = min(comment.latest.last_event_at, at)
  }
}

data Renumbering is Json { id: Int, was: Text, now: Text }

fn Model.amend(edit self, touched: Int, play: Play, reply: Reply, status: Int) {
  was = @play()
  if not @enter(touched, play, reply, status) { return }

  expect (reply.int_at("delivery.id"), reply.text_at("delivery.label"))
    == (touched, play.label(touched))
  labels = was.ids.map(id => Renumbering { id, was: was.label(id), now: play.label(id) })
  expect reply.json_at("renumbered") == json.encode(labels.filter(it => it.was != it.now))
  expect reply.json_at("returned_lines") == json.encode(@review_lines())
}

// Checks every line, whichever delivery it's on, and returns the ids of those that go back.
fn Model.review_lines(edit self) -> List<Text> {
  play = @play()
  var returned = List<Text>()
  for at in 0..@comments.size {
    var comment = @comments[at]
    (about, seen) = (comment.about, @seen(comment.language))
    has_lost_ball = @history.any(it => it.at == @now and it.is_voided and it.touched == about)
    is_returned = comment.latest.has_just_lost_feat(play, about)
      or (has_lost_ball and not comment.is_returned())
    if is_returned {
      comment.latest.withdraw(@now, seen)
      returned.push(comment.id)
    }

    if edit comment.kept is some(kept) and (is_returned or kept.has_just_lost_feat(play, about)) {
      kept.withdraw(@now, seen)
    }

    @comments[at] = comment
  }

  returned
}

fn Model.accept(self, draft: Draft, about: Int) -> Version {
  play = @play()
  var reach = max(play.turn(about), play.turn(draft.citing))
  var is_newcomer = false
  if draft.naming is some(player) {
    first =
      play.balls.find_where(it => it.innings == play.ball(about).innings and it.involves(player))
    reach = max(reach, first.map(at => at + 1) else play.balls.size)
    is_newcomer = first is none
  }

  var times = @history.filter(it => play.turn(it.touched) <= reach).map(it => it.at)

  // A newcomer's name tells of what its writer can see at the ground, recorded or not.
  if is_newcomer { times.push(@now + @clock_error) }
  Version { draft, last_event_at: times.max() else panic("its own delivery is recorded") }
}

data NewLine is Json { language: Language, delivery: Int, text: Text, milestone: Feat? }

fn Model.write(edit self, language: Language, about: Int, draft: Draft) {
  body = NewLine { language, delivery: about, text: draft.text(), milestone: draft.feat }
  reply = @ann.post("{@game}/lines", json.encode(body))
  is_true = draft.is_true_of(@play(), about)
  expect reply.status() == if is_true { 201 } else { 409 }
  if is_true {
    latest = @accept(draft, about)
    @comments.push(Comment { id: reply.text_at("id"), language, about, latest })
  }
}

data Rewrite is Json { text: Text, milestone: Feat? }

fn Model.rewrite(edit self, at: Int, draft: Draft) {
  comment = @comments[at]
  body = Rewrite { text: draft.text(), milestone: draft.feat }
  reply = @ann.put("{@game}/lines/{comment.id}", json.encode(body))
  is_true = draft.is_true_of(@play(), comment.about)
  expect reply.status() == if is_true { 200 } else { 409 }
  if is_true {
    latest = @accept(draft, comment.about)
    kept = if latest.is_up(@seen(comment.language)) { none } else { @on_air(comment) }
    @comments[at] = Comment { ..comment, latest, kept }
  }
}

fn Model.remove(edit self, at: Int, remover: TestClient, query: Str) {
  comment = @comments[at]
  status = remover.delete("{@game}/lines/{comment.id}{query}").status()
  if query != "?at_once=true" and @on_air(comment) is some(version) {
    // Whatever the model makes of NOTES.md, a milestone doesn't vanish ahead of the play that ends
    // it.
    unseen = @history.filter(snapshot => snapshot.at > @seen(comment.language))
    expect status != 204 or unseen.all(it => version.draft.is_true_of(it.play, comment.about))

    if version.withdrawn_at is not none {
      expect status == 409
      return
    }
  }

  expect status == 204
  _ = @comments.remove(at)
}

fn Model.set_delay(edit self, language: Language, delay: Int) {
  body = json.object().put("delay_seconds", delay / 1000).finish()
  expect @sam.put("{@game}/feeds/{language.name}", body).status() == 200

  // A longer delay may take back the ball that the viewer had got to.
  if language is :en and delay > @delays[Int(language)] { @viewer = Viewer {} }
  @delays[Int(language)] = delay
}

// Steps keep to the last few deliveries, so that they often meet on the same one.
fn Model.last_few(self) -> List<Int> { copy @play().ids.last_items(3) }

fn Model.any_delivery(self, edit rng: Rng) -> Int { one_of(edit rng, @last_few()) }

// Prefers a line that's on air and that a correction can still reach, since a rewrite of one of
// those has the most to get wrong.
fn Model.any_comment(self, edit rng: Rng) -> Int? {
  if @comments.is_empty() { return none }
  everywhere = List.filled_by(@comments.size, at => at)
  exposed = everywhere.filter(at => {
    @on_air(@comments[at]) is not none and @last_few().has(@comments[at].about)
  })

  one_of(edit rng, if exposed.is_empty() or rng.below(4) == 0 { everywhere } else { exposed })
}

// Writers mostly remove the lines that corrections have touched.
fn Model.any_to_remove(self, edit rng: Rng) -> Int? {
  touched = List.filled_by(@comments.size, at => at).filter(at => {
    @comments[at].is_returned() or @comments[at].kept?.withdrawn_at is not none
  })

  if rng.below(4) == 0 { return @any_comment(edit rng) }
  if touched.is_empty() { none } else { one_of(edit rng, touched) }
}

// Its milestone is usually one of that delivery's, and otherwise another's, which may be refused.
fn Model.any_draft(self, edit rng: Rng, about: Int) -> Draft {
  var draft = Draft { sent_at: @now, citing: @any_delivery(edit rng) }
  if rng.below(3) == 0 { draft.naming = one_of(edit rng, Player.all) }
  feats = @play().feats_on(if rng.below(6) == 0 { @any_delivery(edit rng) } else { about })
  if rng.below(3) > 0 and not feats.is_empty() { draft.feat = one_of(edit rng, feats) }
  draft
}

// The sides are small, so without a second and a third draw, most balls would soon be refused.
fn any_ball_after(edit rng: Rng, earlier: [Played], innings: Int) -> Played {
  for _ in 0..2 {
    ball = any_ball(edit rng, innings)
    if not ball.is_too_late(earlier) { return ball }
  }

  any_ball(edit rng, innings)
}

fn Model.take_any_step(edit self, edit rng: Rng) {
  @pause(1)
  (play, delivery) = (@play(), @any_delivery(edit rng))
  earlier = play.balls[..play.turn(delivery) - 1]
  language = one_of(edit rng, Language.all)
  match rng.below(49) {
    0..=3 => {
      if rng.below(5) == 0 { @innings = min(@innings + 1, 4) }
      @record(any_ball_after(edit rng, play.balls, @innings))
    }
    4..=12 => {
      // Now and then the scorer had the wrong innings.
      innings = if rng.below(6) == 0 { @innings } else { play.ball(delivery).innings }
      @correct(delivery, any_ball_after(edit rng, earlier, innings))
    }
    13..=18 => @write(language, delivery, @any_draft(edit rng, delivery))
    19..=29 => if @any_comment(edit rng) is some(at) {
      @rewrite(at, @any_draft(edit rng, @comments[at].about))
    }
    30..=33 => if @any_to_remove(edit rng) is some(at) {
      query = one_of(edit rng, ["", "", "?at_once=false", "?at_once=true"])
      @remove(at, one_of(edit rng, [@ann, @sam]), query)
    }
    34..=36 => @set_delay(language, one_of(edit rng, possible_delays))
    37..=41 => @pause(rng.below(12))
    42..=45 => {
      // The ball may have been the last of the innings before.
      innings = play.balls[play.turn(delivery) - 1 - rng.below(2)].innings
      @put_before(delivery, any_ball_after(edit rng, earlier, innings))
    }
    46..=47 => @use_fast_clock(edit rng, language, delivery)
    else => restart()
  }
}

// The clock is set right after one delivery or one line. It's out by a whole number of ticks.
fn Model.use_fast_clock(edit self, edit rng: Rng, language: Language, about: Int) {
  @clock_error = tick * one_of(edit rng, [5, 20, 25_000])
  move_clock(Duration.from_ms(@clock_error))
  if rng.below(2) == 0 {
    @record(any_ball_after(edit rng, @play().balls, @innings))
  } else {
    @write(language, about, Draft { ..@any_draft(edit rng, about), naming: :pant })
  }

  move_clock(Duration.from_ms(-@clock_error))
  @clock_error = 0
}

fn restart() {
  kill()
  start([])
}

// Short matches seldom have a correction that lands while a line is held, so every one is long.
const steps_per_match = 100

// It opens near the end of an over with a milestone in each language, and steps can't reach back to
// its first ball. It closes by letting both broadcasts catch up.
fn play_match(seed: u64, between_steps: fn()) {
  with_crew((game, sam, ann) => {
    var model = Model { game, sam, ann, began: Clock.now() }, rng = random.new(seed)
    for _ in 0..6 {
      model.pause(1)
      model.record(Played { innings: 1, batter: :kohli, bowler: :starc, runs: 1 })
    }

    for language in Language.all {
      model.pause(1)
      model.write(language, 6, Draft {
        sent_at: model.now,
        citing: 5,
        feat: Feat { kind: :team_runs, runs: 6 },
      })
    }

    for _ in 0..steps_per_match {
      model.take_any_step(edit rng)
      model.compare()
      model.turn_page()
      between_steps()
    }

    for _ in 0..6 {
      model.pause(6)
      model.compare()
    }
  })
}

test "each audience has what a plain model gives it" (seed: u64) {
  set_time_limit(5m)
  play_match(seed, () => {})
}

test "a match with many restarts stays in step with the plain model" {
  set_time_limit(5m)
  play_match(15848081796441954380, restart)
}
