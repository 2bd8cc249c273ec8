// Values that several test files start from.
import json
import ./fixture { Fixture }

// English is 30 seconds behind the ground, and Hindi is two minutes behind.
pub fn final_json(title: Str = "The final") -> Text {
  teams = `
    [
    {"name":"India","players":[
      {"id":"kohli","name":"Virat Kohli","names":{"hi":"विराट कोहली"}},
      {"id":"gill","name":"Shubman Gill"},
      {"id":"pant","name":"Rishabh Pant"}]},
    {"name":"Australia","players":[
      {"id":"starc","name":"Mitchell Starc"},
      {"id":"lyon","name":"Nathan Lyon"}]}]
    `
  `{"title":` + json.quote(title) + `,"teams":` + teams + `,"delay_seconds":{"en":30,"hi":120}}`
}

pub fn final() -> Fixture {
  json.try_decode<Fixture>(final_json()) else panic("a valid sample")
}
