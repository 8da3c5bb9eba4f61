// Reads and writes the street's files as someone else would. It uses none of the program's types,
// so that a slip in those can't hide here.
import json
import time
import server/scenarios { read_file }

pub fn read_json(name: Str) -> json.Tree? {
  text = try read_file("street/{name}")
  json.decode<json.Tree>(text) catch e { panic("{name} is torn: {e}") }
}

pub fn time_of_beat_0() -> Moment {
  settings = read_json("show.json") else panic("the show is gone")
  time.parse(settings.at("start").as_text() else "") else panic("it has no start")
}
