// The routes that set a match up, and show it to anyone.
import error
import format
import json { Json }
import server/http { Anyone, Created, Reply, Request, Response, SignedIn }
import server/verbs { Verbs }
import ./access
import ./airtime
import ./fixture { DelaySeconds, Fixture, Language, max_languages }
import ./headline { headline }
import ./paging { Paging }
import ./state { database, Commentator, Match, MatchId }

const max_matches_per_scorer = 10_000
const max_commentators = 100

pub fn add_routes(edit router: http.Router<Text>) {
  // Two full squads, with names in every language, are larger than any other request.
  router.with(http.Options { max_body: 2 << 20 }, group => group.write("POST /matches", create))
  router.read("GET /matches", list)
  router.read("GET /matches/:id", show)
  router.write("PUT /matches/:id/feeds/:language", set_delay)
  router.write("POST /matches/:id/commentators", add_commentator)
  router.read("GET /matches/:id/commentators", list_commentators)
  router.write("DELETE /matches/:id/commentators/:member", remove_commentator)
}

data MatchView is Json { id: MatchId, fixture: format.Flat<Fixture>, headline: Text? = none }

fn create(caller: SignedIn<Text>, request: Request, new: Fixture) -> Response {
  database.write(request, caller, (state, tx) => {
    if state.matches.count_by(it => it.scorer, tx.user_id) >= max_matches_per_scorer {
      fail error.conflict("you already score {max_matches_per_scorer} matches", code: "quota")
    }

    id = tx.new_id()
    state.matches.insert(id, Match { scorer: tx.user_id, fixture: new })
    Created(MatchView { id, fixture: format.Flat(new) }).respond()
  })
}

data MatchSummary is Json { id: MatchId, title: Text }
data MatchesView is Json { matches: List<MatchSummary>, next: Text? }

// The matches that the caller works on, newest first.
fn list(caller: SignedIn<Text>, request: Request, paging: Paging) -> MatchesView {
  database.read(request, state => {
    own = state.matches.all_with_key(it => it.crew, caller.id).reversed()
    page = own.page(paging.from, paging.limit, (id, game) => MatchSummary {
      id,
      title: game.fixture.title,
    })

    MatchesView { matches: page.items, next: page.next }
  })
}

fn show(_: Anyone, request: Request, id: Str) -> MatchView {
  airtime.read(request, id, (state, now) => {
    fixture = error.found(state.matches.get(id)).fixture
    audience = access.slowest_audience(state, id, now)
    MatchView {
      id,
      fixture: format.Flat(fixture),
      headline: if audience is some(slowest) {
        headline(fixture, slowest.book.balls)
      } else {
        none
      },
    }
  })
}

data Feed is Json { delay_seconds: DelaySeconds }

fn set_delay(
  caller: SignedIn<Text>,
  request: Request,
  id: Str,
  language: Language,
  feed: Feed,
) -> Response {
  database.write(request, caller, (state, tx) => {
    var delays: Map<Language, DelaySeconds> = access.scorer_for(state, tx, id).fixture.delay_seconds
    delays[language] = feed.delay_seconds
    if delays.size > max_languages {
      fail error.conflict("the match already has {max_languages} languages", code: "quota")
    }

    _ = state.matches.update(id, game => game.fixture.delay_seconds = delays)
    http.json_of(200, feed)
  })
}

data NewCommentator is Json { name: Text }
data CommentatorsView is Json { commentators: List<Commentator> }

fn add_commentator(
  caller: SignedIn<Text>,
  request: Request,
  id: Str,
  new: NewCommentator,
) -> Response {
  database.write(request, caller, (state, tx) => {
    crew = access.scorer_for(state, tx, id)
    member = tx.members.by_name(new.name)
      else fail error.new(422, "nobody has joined under that name", code: "unknown_member")

    commentator = Commentator { id: member.id, name: member.name }
    if not state.is_in_crew(id, member.id) {
      if crew.commentators.size >= max_commentators {
        fail error.conflict("the match already has {max_commentators} commentators", code: "quota")
      }

      _ = state.matches.update(id, game => game.commentators.push(commentator))
    }

    http.json_of(200, commentator)
  })
}

fn list_commentators(caller: SignedIn<Text>, request: Request, id: Str) -> CommentatorsView {
  database.read(request, state => {
    CommentatorsView { commentators: access.crew_for(state, caller, id).commentators }
  })
}

fn remove_commentator(caller: SignedIn<Text>, request: Request, id: Str, member: Str) -> Response {
  database.write(request, caller, (state, tx) => {
    crew = access.scorer_for(state, tx, id)
    at = error.found(crew.commentators.find_where(commentator => commentator.id == member))
    _ = state.matches.update(id, game => { _ = game.commentators.remove(at) })
    tx.withhold_stored_responses(member)
    http.empty(204)
  })
}
