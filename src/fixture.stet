// What's known of a match before play: its teams, their players and its broadcasts.
import json { Json }

// Names a player in deliveries and in commentary, as in "kohli".
pub type PlayerId = Text where is_slug(it, 32), "must be 1 to 32 of a-z, 0-9 and -"

// Names a broadcast and its commentary, as in "hi" or "en-au".
pub type Language = Text where is_slug(it, 16), "must be 1 to 16 of a-z, 0-9 and -"

pub type Name = Text where not it.is_blank() and it.size <= 200, "must be 1 to 200 bytes of text"

// How far a broadcast is behind the ground. The longest is a week.
pub type DelaySeconds = Int where 0 <= it <= 604_800

pub const max_languages = 32

fn is_slug(text: Str, max_size: Int) -> Bool {
  1 <= text.size <= max_size and text.bytes.all(byte => byte is 'a'..='z' | '0'..='9' | '-')
}

// `names` has the player's name in each language that doesn't use `name`.
pub data Player is Json { id: PlayerId, name: Name, names: Map<Language, Name> = Map() }
  where names.size <= max_languages, "has names in too many languages"

pub data Team is Json { name: Name, players: List<Player> }
  where 1 <= players.size <= 30, "must have 1 to 30 players"

pub type Teams = List<Team> where are_opponents(it), "must be two teams, with no player id twice"

fn are_opponents(teams: [Team]) -> Bool {
  ids = teams.flat_map(team => team.players.map(player => player.id))
  teams.size == 2 and Set.of(ids).size == ids.size
}

pub type Delays = Map<Language, DelaySeconds>
  where it.size <= max_languages, "has too many languages"

pub data Fixture is Json { title: Name, teams: Teams, delay_seconds: Delays }

// Returns the position of the player's team, or none if they aren't playing.
pub fn Fixture.team_of(self, id: Str) -> Int? {
  @teams.find_where(team => team.players.any(player => player.id == id))
}

pub fn Fixture.name_of(self, id: Str, language: Str) -> Text {
  for team in @teams {
    if team.players.first_where(player => player.id == id) is some(player) {
      return player.names.get(language) else player.name
    }
  }

  panic("a player's id is checked before it's saved, and the teams never change")
}
