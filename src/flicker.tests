// Writes that start just before something is due to air, and are saved just after.
import tasks
import server/scenarios { Reply, anonymous, set_disk_fault, wait }
import ./samples { bowled, faced }
import ./scenes { cards, celebrate, comment, correct, feed, hold_rewrite, record, with_crew }

with scenarios

type Feeds = List<List<Text>>

// Polls the English feed until that time, and returns each that it was, in turn.
fn watch(game: Str, until: Moment) -> Feeds {
  var feeds = Feeds()
  while Clock.now() < until {
    feeds.push(feed(game, "en"))
    wait(250ms)
  }

  feeds.dedup()
  feeds
}

// Watches from two seconds before `due` to ten after. The write starts a second before it, and
// takes two to save.
fn watch_write(game: Str, due: Moment, write: concurrent fn() -> Reply) -> Feeds {
  wait(due - 2s - Clock.now())
  (feeds, _) = tasks.all(
    () => watch(game, due + 10s),
    () => {
      wait(1s)
      set_disk_fault(:slow(2s))
      expect write().status() == 200
      set_disk_fault(:ok)
    },
  )

  feeds
}

const kohli_out = `{"kind":"wicket","player":"kohli"}`

test "a line that's returned just before it's due never airs, however long that takes to save" {
  with_crew((game, sam, ann) => {
    due = Clock.now() + 30s
    _ = record(sam, game, bowled("kohli"))
    _ = celebrate(ann, game, 1, "Out!", kohli_out)

    expect watch_write(game, due, () => correct(sam, game, 1, faced("kohli", 0))) == [[]]
    expect cards(anonymous(), "{game}/feeds/en/score") == ["0/1 (0.1)"]
    expect watch(game, due + 30s) == [[]]
    expect cards(anonymous(), "{game}/feeds/en/score") == ["0/0 (0.1)"]
  })
}

test "a rewrite that's replaced just before it's due never airs, however long that takes to save" {
  with_crew((game, sam, ann) => {
    _ = record(sam, game, faced("kohli", 0))
    line = "{game}/lines/{comment(ann, game, "en", 1, "A").text_at("id")}"
    wait(60s)
    due = Clock.now() + 30s
    _ = record(sam, game, faced("kohli", 0))
    hold_rewrite(ann, line, `B {ball@2}`)
    wait(10s)
    _ = record(sam, game, faced("kohli", 0))

    expect watch_write(game, due, () => ann.put(line, `{"text":"C {ball@3}"}`)) == [["0.1 A"]]
    wait(1s)
    expect feed(game, "en") == ["0.1 C 0.3"]
  })
}
