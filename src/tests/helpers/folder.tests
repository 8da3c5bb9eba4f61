// Reads and writes the street's files as someone else would. It uses none of the program's types,
// so that a slip in those can't hide here. A change is given as its JSON, such as `{"tempo":90}`.
import io
import json
import time
import server/scenarios { main_host, read_file, write_file }

// Gives a path such as street/000001.answer.elm.
pub fn numbered(number: Int, kind: Str) -> Text { "street/{number.zero_pad(6)}.{kind}" }

pub fn read_json(path: Str) -> json.Tree? {
  json.decode<json.Tree>(try read_file(path)) catch e { panic("{path} is torn: {e}") }
}

pub fn time_of_beat_0() -> Moment {
  settings = read_json("street/show.json") else panic("the show is gone")
  time.parse(settings.at("start").as_text() else "") else panic("it has no start")
}

fn tree(text: Str) -> json.Tree {
  json.decode<json.Tree>(text) catch e { panic("{e}") }
}

pub const far_start = "2099-12-01T17:00:00.250Z"

// Writes the settings of a show of twinkle at 120 bpm, with a notice of 4, for `far_start`.
pub fn write_far_show(required: [Text], answer_time: Duration) {
  settings = json.object()
    .put("start", far_start)
    .put("tempo", 120)
    .put("pattern", "twinkle")
    .put("rules", tree(json.object().put("required", required).put("notice", 4).finish()))
    .put("answer_time", answer_time.ms())
  write_file("street/show.json", settings.finish())
}

pub fn write_proposal(number: Int, change: Str, deadline: Int, within: Int) {
  proposal =
    json.object().put("change", tree(change)).put("deadline", deadline).put("within", within)
  write_file(numbered(number, "proposal"), proposal.finish())
}

pub fn answer_json(beats: [Int]) -> Text { json.object().put("ready", beats).finish() }

pub fn write_answer(number: Int, house: Str, beats: [Int]) {
  write_file(numbered(number, "answer.{house}"), answer_json(beats))
}

pub fn write_agreement(number: Int, change: Str, beat: Int) {
  agreed = json.object().put("beat", beat).put("change", tree(change)).finish()
  write_file(numbered(number, "decision"), json.object().put("agreed", tree(agreed)).finish())
}

pub fn write_call_off(number: Int) {
  write_file(numbered(number, "decision"), `{"called_off":"too_late"}`)
}

pub fn on_disk(action: fn() fails io.Error) {
  main_host().run_function(() => action() catch e { panic("{e}") })
}

pub fn rename(from: Path, to: Path) { on_disk(() => io.rename(from, to)) }

pub fn names_in_folder() -> List<Text> {
  main_host().run_function(() => io.list_names("street") catch e { panic("{e}") })
}
