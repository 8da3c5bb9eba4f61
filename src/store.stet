// The street's common folder:
//
//     show.json           the settings
//     000001.decision     what came of the first proposal
//
// Each file appears whole, and is never replaced. So of all who try to write one, exactly one
// succeeds, and nobody holds a lock that the others would have to wait for.
import codec
import io
import json
import ./agreement { Decision }
import ./show { Settings, Show }

pub type Store { folder: io.Folder }

// Something that's wrong with the folder's contents, and that trying again won't mend.
pub type Broken = no_show | damaged(file: Text, problem: Text)

const settings_file = "show.json"

fn decision_file(number: Int) -> Text { "{number.zero_pad(6)}.decision" }

pub fn Store.create(path: Path) -> Store { Store { folder: io.Folder.open_or_create(path) } }
pub fn Store.open_to_read(path: Path) -> Store { Store { folder: io.Folder.open_to_read(path) } }

// Returns false if the folder has a show already, or the remains of one.
pub fn Store.start(self, settings: Settings) -> Bool {
  if @folder.exists(decision_file(1)) { return false }

  is_first = @publish(settings_file, json.encode(settings))
  @folder.sync()
  is_first
}

pub fn Store.load(self) -> Show {
  var show = Show.new(@read_settings())
  @catch_up(edit show)
  show
}

// Adopts each decision that has been recorded since the last look.
pub fn Store.catch_up(self, edit show: Show) {
  var decisions = List<Decision>()
  while @read_decision(show.next_number() + decisions.size) is some(decision) {
    decisions.push(decision)
  }

  // Nobody acts on a decision that a power cut could still take back.
  if not decisions.is_empty() { @folder.sync() }

  for decision in decisions {
    if not show.adopt(decision) {
      fail Broken.damaged(decision_file(show.next_number()), "its beat isn't after the last change")
    }
  }
}

fn Store.read_settings(self) -> Settings {
  contents = @read(settings_file) else fail Broken.no_show
  json.decode_saved<Settings>(contents) catch e { fail Broken.damaged(settings_file, "{e}") }
}

fn Store.read_decision(self, number: Int) -> Decision? {
  name = decision_file(number)
  contents = try @read(name)
  json.decode_saved<Decision>(contents) catch e { fail Broken.damaged(name, "{e}") }
}

fn Store.read(self, name: Str) -> List<u8>? {
  @folder.read(name) catch io.Error { reason: :missing, .. } { return none }
}

// Returns false if someone else got there first. `save_new` won't do, since it refuses while
// another save of the name is under way, and that one's process may be frozen.
fn Store.publish(self, name: Str, contents: Str) -> Bool {
  draft = ".draft-{codec.hex(Random.bytes(12))}"
  {
    file = @folder.create_new(draft, replacing: none)
    file.add("{contents}\n")
    file.sync()
    @folder.rename_new(draft, name, durable: false)
  } catch e {
    @folder.remove(draft, durable: false)
    if e.reason is :exists { return false }
    fail e
  }

  true
}
