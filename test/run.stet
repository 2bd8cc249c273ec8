// Plays a match the length of a Test on the built server, with real sockets, files and time, and
// makes the corrections and the missed ball that have the most to save. slow/fill_every_quota.py
// goes further.
import exec
import json { Json }
import settings
import tasks
import unix
import web

data Joined is Json { token: Text }
data Created is Json { id: Text }
data Rewritten is Json { status: Text }
data Delivery is Json { id: Int, label: Text }
data Correction is Json { returned_lines: List<Text> }
data Line is Json { label: Text, text: Text }
data Feed is Json { lines: List<Line> }
data Delay is Json { delay_seconds: Int }
data Match is Json { headline: Text? }

const deliveries = 2_700
const max_milestones = 5_000
const max_lines_on_delivery = 5_000

// Tamil is so far behind that it never gets to the first ball.
const fixture = `
  {"title":"The final","delay_seconds":{"en":1,"ta":3600},"teams":[
  {"name":"India","players":[{"id":"kohli","name":"Virat Kohli"},{"id":"gill","name":"Gill"}]},
  {"name":"Australia","players":[{"id":"starc","name":"Mitchell Starc"}]}]}
  `

const single = `{"innings":1,"batter":"kohli","bowler":"starc","runs":1}`
const wide = `{"innings":1,"batter":"kohli","bowler":"starc","runs":1,"kind":"wide"}`
const dead = `{"innings":1,"batter":"kohli","bowler":"starc","kind":"dead"}`
const report = `{"language":"en","delivery":2700,"text":"{batter} has {runs:kohli} of {total}"}`

const celebration = `
  {"language":"en","delivery":2700,"text":"A record!",
  "milestone":{"kind":"batter_runs","player":"kohli","runs":2700}}
  `

// Starts the server, and waits until it says that it's ready.
fn start() -> exec.Child {
  program = settings.program("PROGRAM") else panic("PROGRAM isn't set")
  options = exec.Start { output: :pipe, error: :inherit, overrides: exec.any_environment() }
  :started(server) = exec.start(program, options) else panic("the server didn't start")
  if Exec.stream(server, :output)?.next() is none { panic("the server didn't start") }
  server
}

fn put<T: Json + Owned>(client: web.Client, path: Url, body: Str) -> T {
  json.decode<T>(client.request(path, web.Request { method: "PUT", body: :json(body) }).body)
}

// A wording with all the text and references that a line may have. On the second ball it has a
// milestone, which rests on the first.
fn longest_wording(delivery: Int, naming: Str) -> json.Writer {
  text = `{runs:P}`.replace("P", naming).repeat(20).pad_end(4_000, '.')
  wording = json.object().put("text", text)
  milestone = json.object().put("kind", "batter_runs").put("player", "kohli").put("runs", 2)
  if delivery == 2 { wording.object("milestone", milestone) } else { wording }
}

type Amendment = correction | missed_ball | striking_out

// Whatever the commentators have written, the scorer can still correct a ball or put one in.
fn return_largest_lines(scorer: web.Client, amendment: Amendment) {
  id = scorer.post_json<Created>("/matches", fixture).id
  for _ in 0..2 {
    _ = scorer.post_json<Delivery>("/matches/{id}/deliveries", single)
  }

  on_first_ball = if amendment is :striking_out { max_lines_on_delivery } else { 0 }
  deliveries_written_on = List.filled(max_milestones, 2) + List.filled(on_first_ball, 1)
  lines = tasks.map(deliveries_written_on, max_tasks: 8, delivery => {
    line = longest_wording(delivery, "kohli").put("language", "en").put("delivery", delivery)
    (scorer.post_json<Created>("/matches/{id}/lines", line.finish()).id, delivery)
  })

  _ = tasks.sleep(1100ms)

  // A line keeps its old wording only if the rewrite is held, as it is for a newcomer's name.
  statuses = tasks.map(lines, max_tasks: 8, ((line_id, delivery)) => {
    rewrite = longest_wording(delivery, "gill").finish()
    put<Rewritten>(scorer, "/matches/{id}/lines/{line_id}", rewrite).status
  })

  if statuses.any(status => status != "held") { panic("a rewrite wasn't held") }

  correction = match amendment {
    :correction => put<Correction>(scorer, "/matches/{id}/deliveries/1", wide)
    :missed_ball => scorer.post_json<Correction>("/matches/{id}/deliveries/1/before", single)
    :striking_out => put<Correction>(scorer, "/matches/{id}/deliveries/1", dead)
  }

  if correction.returned_lines.size != lines.size { panic("a line wasn't returned") }
}

fn main() {
  url = settings.url("URL") else panic("URL isn't set")
  viewer = web.Client { site: web.site(url) }
  var scorer = web.Client { site: web.site(url) }, server = start()
  token = scorer.post_json<Joined>("/join", `{"name":"sam","password":"a long password"}`).token
  scorer.auth = web.bearer_from_secret(copy token, url)

  id = scorer.post_json<Created>("/matches", fixture).id
  for _ in 0..deliveries {
    _ = scorer.post_json<Delivery>("/matches/{id}/deliveries", single)
  }

  for line in [report, report.replace(`"en"`, `"ta"`)] {
    _ = scorer.post_json<Created>("/matches/{id}/lines", line)
  }

  celebrated = scorer.post_json<Created>("/matches/{id}/lines", celebration)
  correction = put<Correction>(scorer, "/matches/{id}/deliveries/1", wide)
  if correction.returned_lines != [celebrated.id] { panic("the milestone wasn't returned") }

  for amendment in Amendment.all { return_largest_lines(scorer, amendment) }

  _ = exec.stop(server, :kill, 0s)
  server = start()
  _ = tasks.sleep(1100ms)
  repaired = Line { label: "449.5", text: "Virat Kohli has 2699 of 2701" }
  if viewer.get_json<Feed>("/matches/{id}/feeds/en/lines").lines != [repaired] {
    panic("the English feed is wrong")
  }

  if not viewer.get_json<Feed>("/matches/{id}/feeds/ta/lines").lines.is_empty() {
    panic("the Tamil feed is early")
  }

  if viewer.get_json<Match>("/matches/{id}").headline is not none { panic("the headline is early") }
  _ = put<Delay>(scorer, "/matches/{id}/feeds/ta", `{"delay_seconds":1}`)
  if viewer.get_json<Match>("/matches/{id}").headline != "India 2701/0 (449.5)" {
    panic("the headline is wrong")
  }

  // On Windows, :term is a kill.
  stopped = exec.stop(server, :term, 10s)
  if stopped is not :exited(0) and Process.system() is not :windows {
    panic("the server didn't stop cleanly")
  }
}
