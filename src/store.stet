// The street's common folder:
//
//     show.json           the settings
//     000001.proposal     the first proposal
//     000001.answer.elm   the answer to it from the house named elm
//     000001.decision     what came of it
//     000001.draft-…      one of those while it's being written
//     elm.lock            locked while elm is playing, to keep out a second copy
//
// Each file appears whole, and is never replaced. So of all who try to write one, exactly one
// succeeds, and nobody holds a lock that the others would have to wait for.
import codec
import file_details
import io
import json
import system { Disk }
import ./agreement { Answer, Decision, Proposal, needed_for }
import ./show { Pending, Settings, Show }
import ./timeline { Name }

pub type Store { path: Path, folder: io.Folder }

// Something that's wrong with the folder's contents, and that trying again won't mend.
pub type Broken =
  | no_show
  | replaced
  | lost(file: Text)
  | altered(file: Text)
  | damaged(file: Text, problem: Text)

const settings_file = "show.json"

// The longest answer that a house can write is less than a fifth of this.
const max_message_bytes = 1 << 20

fn proposal_file(number: Int) -> Text { "{number.zero_pad(6)}.proposal" }
fn answer_file(number: Int, house: Name) -> Text { "{number.zero_pad(6)}.answer.{house}" }
fn decision_file(number: Int) -> Text { "{number.zero_pad(6)}.decision" }

const draft_mark = ".draft-"

// Each call gives another name, since several processes may be drafting the same file.
fn draft_file(name: Str) -> Text {
  (stem, _) = name.cut('.')
  "{stem}{draft_mark}{codec.hex(Random.bytes(12))}"
}

// Splits a name such as 000001.decision into its number and its kind. Returns none for a file that
// isn't one of a show's.
fn parse_file_name(name: Str) -> (Int, Str)? {
  (digits, some(kind)) = name.cut('.') else return none
  is_draft = name[digits.size..].starts_with(draft_mark)
  is_ours = kind is "proposal" | "decision" or kind.starts_with("answer.") or is_draft
  if digits.size < 6 or not is_ours { return none }
  (try digits.to_int(), kind)
}

pub fn Store.create(path: Path) -> Store { Store { path, folder: io.Folder.open_or_create(path) } }
pub fn Store.open(path: Path) -> Store { Store { path, folder: io.Folder.open_to_edit(path) } }

pub fn Store.open_to_read(path: Path) -> Store {
  Store { path, folder: io.Folder.open_to_read(path) }
}

// Returns false if the folder has a show already, or the remains of one.
pub fn Store.start(self, settings: Settings) -> Bool {
  // Only the settings are published with no show to check.
  claim before Store.draft_and_rename(_, name, _, _, _) { name == settings_file }

  if @folder.list_names().any(name => parse_file_name(name) is not none) { return false }

  is_first = @publish(settings_file, json.encode(settings), is_synced: true, last_check: () => {})
  @sync()

  // If this process was held up, its show may have been removed since. Then it mustn't report that
  // it started the one that's there.
  if is_first { @check_same_show(settings) }
  is_first
}

pub fn Store.load(self) -> Show {
  var show = Show.new(@read_settings())
  names = @folder.list_names()
  @catch_up(edit show)

  // A gap would look like the end of the history, and this process would play a different show.
  next = show.next_number()
  if names.any(name => parse_file_name(name) is some((number, "decision")) and number >= next) {
    fail Broken.lost(decision_file(next))
  }

  show
}

// Adopts each decision that has been recorded since the last look, and reads what's pending.
pub fn Store.catch_up(self, edit show: Show) {
  // What's pending is the proposal after the last decision, so the decisions come first.
  claim if succeeds {
    Store.adopt_decisions returned _
      and after Store.adopt_decisions(_, _) returned _ { Store.read_pending returned _ }
  }

  // What it read, or failed to, may have been another show's, unless this one is still there after.
  claim if succeeds {
    after Store.read_pending(_, _) returned _ {
      Store.check_same_show(settings: show.settings) returned _
    }
  }

  {
    @adopt_decisions(edit show)
    @read_pending(edit show)
  } catch e {
    @check_same_show(show.settings)  // If the show is gone, that's the failure to report.
    fail e
  }

  @check_same_show(show.settings)
}

fn Store.adopt_decisions(self, edit show: Show) {
  // The history grows by just the decisions that are read, each under its own number.
  claim (old show).history.is_prefix_of(show.history) and show.settings == (old show).settings
  claim if succeeds {
    every Store.read_decision(_, number) returned found { show.history.get(number - 1) == found }
  }

  // It reads each new decision, and then the first that isn't there. It also reads the latest that
  // it had already, if it had any, to see that it's the same.
  claim if succeeds {
    new_ones = show.history.size - (old show).history.size
    first_missing = 1
    latest_known = if (old show).history.is_empty() { 0 } else { 1 }
    Store.read_decision.calls.size == new_ones + first_missing + latest_known
      and Store.read_decision(number: show.history.size + 1) returned none
  }

  claim if succeeds { Store.check_latest_decision(show: old show) returned _ }

  // What's pending is forgotten when it's decided, and not before.
  claim if show.history.size == (old show).history.size {
    identical(show, old show)
  } else {
    show.pending is :nothing
  }

  // Nobody acts on a decision that a power cut could still take back.
  claim before Show.adopt(_, _) {
    after Store.read_decision(_, _) returned _ { io.Folder.sync returned _ }
  }

  spec known = show.history
  var decisions = List<Decision>()
  while @read_decision(show.next_number() + decisions.size) is some(decision) {
    invariant Store.read_decision.calls.size == decisions.size
    invariant every Store.read_decision(_, number) returned found {
      found is not none and decisions.get(number - known.size - 1) == found
    }

    decisions.push(decision)
  }

  // This comes after the reading, or what was read might follow from another decision.
  @check_latest_decision(show)
  if not decisions.is_empty() { @sync() }

  for index, decision in decisions {
    invariant show.history == known + decisions[..index]

    if not show.adopt(decision) {
      fail Broken.damaged(decision_file(show.next_number()), describe_damage(show, decision))
    }
  }
}

fn describe_damage(show: Show, decision: Decision) -> Text {
  if decision is :agreed(agreed)
      and show.rules.refusal(show.effect_of(agreed.change)) is some(refusal) {
    return refusal.describe()
  }

  "its beat isn't after the last change"
}

fn Store.read_pending(self, edit show: Show) {
  claim show.history == (old show).history and show.settings == (old show).settings

  // A proposal that was seen is kept. Otherwise what's pending is what this look finds.
  spec next = (old show).history.size + 1
  claim if succeeds {
    if (old show).pending is :nothing {
      last Store.read_proposal(_, asked) returned found
        and asked == next
        and show.pending.is_same_proposal(found)
    } else {
      show.pending.is_same_proposal((old show).pending)
    }
  }

  // An answer is known already, or was read from that house's file for this proposal.
  claim if succeeds and show.pending is :proposal(_, answers) {
    every house, answer in answers {
      ((old show).pending is :proposal(_, known) and known.get(house) == answer)
        or any Store.read_answer(_, asked, author, _) returned found {
          asked == next and author == house and found == answer
        }
    }
  }

  // If an answer outlasted its proposal, it would be taken for an answer to the next one.
  claim if (old show).pending is :nothing and show.pending is not :nothing {
    after Store.read_proposal(_, _) returned _ { io.Folder.sync returned _ }
  }

  number = show.next_number()
  if show.pending is :nothing {
    pending = @read_proposal(number)
    if pending is not :nothing { @sync() }
    show.pending = pending
  }

  if edit show.pending is :proposal(proposal, answers) {
    for house in needed_for(proposal.change, show.rules.required) {
      if answers.has(house) { continue }
      if @read_answer(number, house, proposal) is some(answer) { answers[house] = answer }
    }
  }
}

// Returns false if someone else's proposal got that number first.
pub fn Store.propose(self, show: Show, proposal: Proposal) -> Bool {
  @publish_for(show, proposal_file(show.next_number()), json.encode(proposal))
}

// An answer is only of use until the deadline, so it isn't worth delaying a cue to sync it. If the
// house answered before a restart, that answer stands.
pub fn Store.answer(self, show: Show, house: Name, answer: Answer) {
  name = answer_file(show.next_number(), house)
  _ = @publish_for(show, name, json.encode(answer), is_synced: false)
}

// Someone else's decision may get there first, so only `catch_up` says what was decided.
pub fn Store.record(self, show: Show, decision: Decision) {
  claim before Store.draft_and_rename(_, name, _, is_synced, _) {
    name == decision_file(show.history.size + 1) and is_synced
  }

  _ = @publish_for(show, decision_file(show.next_number()), json.encode(decision))
}

// Returns none if another process has this name. The kernel unlocks it however the process ends.
pub fn Store.lock_name(self, show: Show, house: Name) -> io.File? {
  claim never uses files except [files.read, io.Folder.open_to_write, io.File.lock]
  claim before io.Folder.open_to_write(_, path, _, _, _) { path.ends_with(".lock") }

  file = @folder.open_to_write("{house}.lock", durable: false)
  file.lock(0s) catch io.Error { reason: :busy, .. } {
    @check_same_show(show.settings)  // That process may be playing in a later show.
    return none
  }

  file
}

// Makes the folder's names durable. A handle is useless once a sync through it has failed, so each
// sync gets its own. That's opened from the folder and not the path, since the folder may have
// moved.
fn Store.sync(self) {
  claim if succeeds { io.Folder.sync returned _ }

  // It changes no file.
  claim never uses files except [Disk.open, Disk.close, file_details.folder_of, io.Folder.sync]
  claim before Disk.open(_, mode, _) { mode is :read }

  handle = match Disk.open(@folder.handle.below([]), :read, :default) {
    :ok(opened) => opened
    :failed(reason) => fail @folder.error("", reason)
  }

  folder = file_details.folder_of(io.File.of(handle, @folder.name))
  folder.sync() catch e {
    // If it were just dropped, the runtime would log the failure too.
    _ = Disk.close(folder.handle)
    fail e
  }
}

// Fails unless the folder still has the show with these settings. It may be emptied and used again
// while a process is held up, so this follows whatever relies on its being the same show.
fn Store.check_same_show(self, settings: Settings) {
  claim if succeeds {
    last Store.read_settings returned found and found == settings
  }

  if @is_displaced() or @read_settings() != settings { fail Broken.replaced }
}

// Fails unless the folder still has the last decision that this process adopted. If that one is
// lost, no gap shows it, and whoever starts next decides that change afresh.
fn Store.check_latest_decision(self, show: Show) {
  claim if succeeds {
    Store.read_decision.calls.size == (if show.history.is_empty() { 0 } else { 1 })
      and every Store.read_decision(_, number) returned found {
        number == show.history.size and found == show.history.last()
      }
  }

  adopted = show.history.last() else return
  name = decision_file(show.history.size)
  found = @read_decision(show.history.size) else fail Broken.lost(name)
  if found != adopted { fail Broken.altered(name) }
}

// The open folder follows a rename, but each new process goes by the path. If that leads to another
// folder, even a copy of this one, the street would be split between the two.
fn Store.is_displaced(self) -> Bool {
  named = io.stat(@path) else return false
  not (@folder.stat() is some(opened) and opened.is_same_file(named))
}

fn Store.read_settings(self) -> Settings {
  contents = @read(settings_file) else fail Broken.no_show
  json.decode_saved<Settings>(contents) catch e { fail Broken.damaged(settings_file, "{e}") }
}

fn Store.read_decision(self, number: Int) -> Decision? {
  claim if succeeds and result is none { Store.read(name: decision_file(number)) returned none }

  name = decision_file(number)
  contents = try @read(name)
  json.decode_saved<Decision>(contents) catch e { fail Broken.damaged(name, "{e}") }
}

// Anyone may drop a file in the folder, so a bad proposal is called off and doesn't stop the show.
fn Store.read_proposal(self, number: Int) -> Pending {
  claim if succeeds and result is :nothing { Store.read(name: proposal_file(number)) returned none }

  contents = @read(proposal_file(number), max_message_bytes) catch e {
    if is_unusable(e) { return :unreadable(is_forbidden: e.reason is :denied) }
    fail e
  }

  proposal = json.decode_saved<Proposal>(contents else return :nothing) catch _ {
    return :unreadable(is_forbidden: false)
  }

  :proposal(proposal, Map())
}

// A bad or late answer counts as no answer, so the change is called off.
fn Store.read_answer(self, number: Int, house: Name, proposal: Proposal) -> Answer? {
  name = answer_file(number, house)
  contents = @read(name, max_message_bytes) catch e {
    if is_unusable(e) { return none }
    fail e
  }

  answer = json.decode_saved<Answer>(try contents) catch _ { return none }

  // Nobody may have been looking when the time ran out, so this goes by when the file was written.
  if proposal.answer_by is not none {
    written = (try @folder.stat(name)).modified.moment()
    if proposal.is_closed_to_answers(written) { return none }
  }

  answer
}

// Tells a fault of the file from a fault of the disk, which may pass.
fn is_unusable(error: io.Error) -> Bool {
  error.reason is :denied | :too_large | :is_folder | :not_file | :link
}

fn Store.read(self, name: Str, max_bytes: Int = system.no_limit) -> List<u8>? {
  // A disk that fails is never taken for a file that isn't there.
  claim if succeeds and result is none {
    any io.Folder.read(_, path, _) failed error { path == name and error.reason is :missing }
  }

  @folder.read(name, max_bytes) catch io.Error { reason: :missing, .. } { return none }
}

// Publishes a proposal, an answer or a decision, if its show is still there once its draft is. So
// however long this process is held up, the draft can't get its name in a later show: it isn't
// hidden, so it goes when the folder is emptied, and until then no show can be started.
fn Store.publish_for(self, show: Show, name: Str, contents: Str, is_synced: Bool = true) -> Bool {
  claim before Store.draft_and_rename(_, to, _, syncs, _) { to == name and syncs == is_synced }
  claim before io.Folder.rename_new(_, _, _, _, _) {
    after io.Folder.create_new(_, _, _, _, _) returned _ {
      Store.check_same_show(settings: show.settings) returned _
    }
  }

  @publish(name, contents, is_synced, last_check: () => {
    @check_latest_decision(show)
    @check_same_show(show.settings)
  }) catch e {
    @check_same_show(show.settings)  // If the show is gone, that's the failure to report.
    fail e
  }
}

// Returns false if someone else got the name first. Any other failure of the disk is reported under
// that name, since the draft's would mean nothing to the user.
fn Store.publish(
  self,
  name: Str,
  contents: Str,
  is_synced: Bool,
  last_check: fn() fails Broken | io.Error,
) -> Bool {
  @draft_and_rename(name, contents, is_synced, last_check) catch io.Error(failure) {
    if failure.reason is :exists { return false }
    fail @folder.error(name, failure.reason)
  }

  true
}

// Calls `last_check` just before the rename. `save_new` won't do, since it refuses while another
// save of the name is under way, and that one's process may be frozen.
fn Store.draft_and_rename(
  self,
  name: Str,
  contents: Str,
  is_synced: Bool,
  last_check: fn() fails Broken | io.Error,
) {
  // It writes to a new file only, names it by a rename that never replaces, and removes only a
  // draft.
  claim never uses files except [
    files.read,
    io.Folder.create_new,
    io.File.add,
    io.File.sync,
    io.Folder.rename_new,
    io.Folder.remove,
  ]
  claim before io.Folder.create_new(_, path, _, _, _) { path.contains(".draft-") }
  claim before io.Folder.remove(_, path, _) { path.contains(".draft-") }
  claim before io.Folder.rename_new(_, from, to, _, _) { from.contains(".draft-") and to == name }

  // The file is whole before it has its name, and if it's synced, that's after the last write.
  claim before io.File.add(_, _) {
    io.File.sync never called and io.Folder.rename_new never called
  }

  claim before io.Folder.rename_new(_, _, _, _, _) {
    io.File.add returned _ and (not is_synced or io.File.sync returned _)
  }

  draft = draft_file(name)
  {
    // This copies the settings' permissions. With this user's own, the neighbors might be unable to
    // read a decision, and would hold their cues for ever.
    file = @folder.create_new(draft, replacing: settings_file)
    file.add("{contents}\n")
    if is_synced { file.sync() }
    last_check()
    @folder.rename_new(draft, name, durable: false)
  } catch e {
    @folder.remove(draft, durable: false) catch _ {}  // Nothing reads a draft that's left behind.
    fail e
  }
}
