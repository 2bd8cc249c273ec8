// Writes that start just before something is due to air, and are saved just after.
import random { Rng }
import tasks
import server/scenarios { Reply, TestClient, anonymous, set_disk_fault, wait }
import ./plain_cricket { one_of }
import ./samples { bowled, faced, kohli_out }
import ./scenes {
  cards, celebrate, comment, correct, feed, hold_rewrite, path_of, put_before, record, with_crew,
}

with scenarios

type Feeds = List<List<Text>>

// Polls the English feed until that time, and returns each that it was, in turn.
fn watch(game: Str, until: Moment) -> Feeds {
  var feeds = Feeds()
  while Clock.now() < until {
    feeds.push(feed(game, "en"))
    wait(250ms)
  }

  feeds.dedup()
  feeds
}

// Watches from two seconds before `due` to ten after. The write starts a second before it, and
// takes two to save.
fn watch_write(game: Str, due: Moment, write: concurrent fn() -> Reply) -> Feeds {
  wait(due - 2s - Clock.now())
  (feeds, _) = tasks.all(
    () => watch(game, due + 10s),
    () => {
      wait(1s)
      set_disk_fault(:slow(2s))
      expect write().status() is 200 | 204
      set_disk_fault(:ok)
    },
  )

  feeds
}

test "a line that's returned just before it's due never airs, however long that takes to save" {
  with_crew((game, sam, ann) => {
    due = Clock.now() + 30s
    _ = record(sam, game, bowled("kohli"))
    _ = celebrate(ann, game, 1, "Out!", kohli_out)

    expect watch_write(game, due, () => correct(sam, game, 1, faced("kohli", 0))) == [[]]
    expect cards(game, "en") == ["0/1 (0.1)"]
    expect watch(game, due + 30s) == [[]]
    expect cards(game, "en") == ["0/0 (0.1)"]
  })
}

test "a rewrite that's replaced just before it's due never airs, however long that takes to save" {
  with_crew((game, sam, ann) => {
    _ = record(sam, game, faced("kohli", 0))
    line = path_of(game, comment(ann, game, "en", 1, "A"))
    wait(60s)
    due = Clock.now() + 30s
    _ = record(sam, game, faced("kohli", 0))
    hold_rewrite(ann, line, `B {ball@2}`)
    wait(10s)
    _ = record(sam, game, faced("kohli", 0))

    expect watch_write(game, due, () => ann.put(line, `{"text":"C {ball@3}"}`)) == [["0.1 A"]]
    wait(1s)
    expect feed(game, "en") == ["0.1 C 0.3"]
  })
}

test "a returned line that's removed just before a longer delay replays it doesn't show at all" {
  with_crew((game, sam, ann) => {
    due = Clock.now() + 60s
    _ = record(sam, game, bowled("kohli"))
    line = path_of(game, celebrate(ann, game, 1, "Out!", kohli_out))
    wait(40s)
    _ = correct(sam, game, 1, faced("kohli", 0))
    _ = sam.put("{game}/feeds/en", `{"delay_seconds":60}`)

    expect watch_write(game, due, () => ann.delete(line)) == [[]]
  })
}

test "a write holds back its own match's score and headline, and only until it has ended" {
  with_crew((game, sam, ann) => {
    games = [game, scenes.new_match(sam)]
    for each_game in games {
      _ = sam.put("{each_game}/feeds/hi", `{"delay_seconds":30}`)
      _ = record(sam, each_game, faced("kohli", 4))
    }

    wait(29s)
    expect correct(ann, games[1], 1, faced("kohli", 6)).status() == 404
    set_disk_fault(:slow(2s))
    _ = tasks.all(
      () => correct(sam, game, 1, faced("kohli", 6)),
      () => {
        wait(1500ms)
        expect games.map(it => cards(it, "en").size) == [0, 1]
        expect games.map(it => anonymous().get(it).contains("headline")) == [false, true]
      },
    )

    expect cards(game, "en") == ["4/0 (0.1)"]
  })
}

type Write = overturn | strike_out | put_in | rewrite | name_newcomer

fn Write.send(self, game: Str, sam: TestClient, ann: TestClient, line: Str) -> Reply {
  match self {
    :overturn => correct(sam, game, 2, faced("kohli", 0))
    :strike_out => correct(sam, game, 2, faced("kohli", 0, :dead))
    :put_in => put_before(sam, game, 1, faced("kohli", 1))
    :rewrite => ann.put(line, `{"text":"rewritten after {ball@5}"}`)
    :name_newcomer => ann.put(line, `{"text":"rewritten for {player:pant}"}`)
  }
}

// Deliveries 2 to 4 air a second apart from `due`, and each brings a new line or a held rewrite.
// Returns the lines' paths.
fn set_up_lines(game: Str, sam: TestClient, ann: TestClient, due: Moment) -> List<Text> {
  _ = record(sam, game, faced("kohli", 0))
  var lines = [1, 2].map(n => path_of(game, comment(ann, game, "en", 1, "Early {n}")))
  wait(due - 30s - Clock.now())
  _ = record(sam, game, faced("kohli", 4))
  lines.push(path_of(game, comment(ann, game, "en", 2, "Four")))
  lines.push(path_of(game, celebrate(ann, game, 2, "Four up", `{"kind":"team_runs","runs":4}`)))
  wait(1s)
  _ = record(sam, game, faced("kohli", 0))
  hold_rewrite(ann, lines[0], `Later 1 {ball@3}`)
  wait(1s)
  _ = record(sam, game, faced("kohli", 0))
  hold_rewrite(ann, lines[1], `Later 2 {player:gill}`)
  wait(25s)
  _ = record(sam, game, faced("kohli", 0))
  lines
}

// No write's reason reaches the viewer while they watch. So their feed may only go forward: a line
// stays once it's up, and no wording comes back once it has given way.
fn race_writes(game: Str, sam: TestClient, ann: TestClient, edit rng: Rng) {
  writes = List.filled_by(1 + rng.below(4), _ => {
    (one_of(edit rng, Write.all), rng.below(4), 1ms * rng.below(4_000))
  })

  due = Clock.now() + 65s
  lines = set_up_lines(game, sam, ann, due)
  wait(due - 2s - Clock.now())
  set_disk_fault(:slow(1ms * (500 + rng.below(1_500))))
  (feeds, _) = tasks.all(
    () => watch(game, due + 10s),
    () => {
      tasks.map(writes, ((write, line, after)) => {
        wait(after)
        expect write.send(game, sam, ann, lines[line]).status() is 200 | 201
      })
    },
  )

  set_disk_fault(:ok)
  for at in 1..feeds.size {
    expect feeds[at].size >= feeds[at - 1].size
    for text in feeds[at] {
      expect feeds[at - 1].has(text) or feeds[..at].all(earlier => not earlier.has(text))
    }
  }

  // Once they're saved, the play is no longer late.
  expect cards(game, "en") == ["4/0 (0.4)"]
}

test "whichever writes are being saved as lines air, none takes anything from a viewer" (
  seed: u64,
) {
  set_time_limit(5m)
  with_crew((_, sam, ann) => {
    var rng = random.new(seed)
    for _ in 0..20 {
      game = scenes.new_match(sam)
      _ = scenes.hire(sam, game, "ann")
      race_writes(game, sam, ann, edit rng)
    }
  })
}
