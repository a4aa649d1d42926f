// The commands that change a store: `append` and `rename`.
import io
import system
import ./audit
import ./failure { CommitError }
import ./grammar { Grammar }
import ./lines
import ./names
import ./proofs/contents { Contents, empty_store }
import ./sequitur { Editor }
import ./store { Range, Store }
import ./tables { Tables }
import ./tally

// How the messages speak of each kind of change.
pub table Change | done: Str  | subject: Str | reassurance: LogLine {
  append         | "appended" | "the events" | "the events are safe"
  rename         | "renamed"  | "the rename" | "the rename is safe"
}

pub data CommitFailed { change: Change, reason: CommitError }

// `append --at` named a position that isn't the end of the store.
pub data NotTheEnd { event_count: Size }

spec fn lines_read() -> [[u8]] {
  lines.next.calls.flat_map(call => if call.result is some(some(line)) { [line] } else { [] })
}

// Appends each line of the input as an event, in one commit.
pub fn append(
  store: Store,
  take input: io.Reader,
  at: Size?,
  found: ProofOnly<Contents> = empty_store(),
) {
  proved require found.keeps_the_rules()

  // If the tables read back what they were given, what's committed keeps the spec's rules, and
  // expands to the events that were there and then each line of the input.
  claim before Grammar.commit(grammar) {
    if grammar.is_faithful() {
      grammar.contents().keeps_the_rules()
        and grammar.contents().lines() == found.lines() + lines_read()
    }
  }

  // It makes no alias.
  claim before Grammar.commit(grammar) {
    if grammar.is_faithful() { grammar.graph.has_no_more_aliases_than(found.graph) }
  }

  // The input is read to its end.
  claim before Grammar.commit(_) { last lines.next returned none }

  // There's one commit, of events that all went in, and it comes before any word of success.
  claim Tables.commit.calls.size <= 1
  claim before Tables.commit(_) { Editor.append never failed and lines.next never failed }

  claim before print_summary(_, _, _) { Tables.commit returned _ }
  claim if succeeds { Tables.commit returned _ }

  // Nothing fails after that, since a failure invites a retry that would store the events twice.
  claim if Grammar.commit returned _ { succeeds }

  // A backup needs the journal too in that case, so the user is told.
  claim after Tables.commit(_) returned :left_in_journal(_) { Log.line called }

  var grammar = store.open_to_change(found)
  start = grammar.event_count()
  if at is some(expected) and expected != start { fail NotTheEnd { event_count: start } }

  // An empty append writes no page, so it converts nothing.
  if input.fill(1) > 0 { check_before_converting(edit grammar) }

  var editor = Editor(grammar), count = 0
  spec started = editor
  while lines.next(edit input) is some(name) {
    invariant editor.keeps_the_rules() and editor.overlooks_no_more_aliases_than(started)
    invariant if editor.is_faithful() { editor.contents().lines() == found.lines() + lines_read() }

    editor.append(name)
    count += 1
  }

  commit(editor, :append)
  print_summary(:append, count, total: start + count)
}

// Why a rename is refused.
pub table NoRename | reason: Str {
  unknown          | "no event has that name"
  line_feed        | "a name can't have a line feed"
}

// Gives every event that's named `from` the name `to`, in one commit.
pub fn rename(store: Store, from: [u8], to: [u8], found: ProofOnly<Contents> = empty_store()) {
  proved require found.keeps_the_rules()

  // If the tables read back what they were given, what's committed keeps the spec's rules, and
  // expands to the events that were there, changed only by this rename.
  claim before Grammar.commit(grammar) {
    if grammar.is_faithful() {
      grammar.contents().keeps_the_rules() and grammar.contents().renames(found, from, to)
    }
  }

  // It makes no alias.
  claim before Grammar.commit(grammar) {
    if grammar.is_faithful() { grammar.graph.has_no_more_aliases_than(found.graph) }
  }

  // No event comes to be read as two.
  claim before Grammar.commit(_) { not to.has('\n') }

  // There's one commit, of a rename that's finished, and it comes before any word of success.
  claim Tables.commit.calls.size <= 1
  claim before Tables.commit(_) { Editor.rename returned _ }
  claim before print_summary(_, count, _) {
    any Grammar.commit(grammar) returned _ {
      not grammar.is_faithful() or count == found.lines().count_of(from)
    }
  }

  claim if succeeds { Tables.commit returned _ }

  // Nothing fails after that, since a failure says that the store is as it was.
  claim if Grammar.commit returned _ { succeeds }
  claim after Tables.commit(_) returned :left_in_journal(_) { Log.line called }

  if to.has('\n') { fail NoRename.line_feed }

  var grammar = store.open_to_change(found)
  check_before_converting(edit grammar)

  event = names.find(edit grammar.tables, from, grammar.catalog) else fail NoRename.unknown
  everything = Range { from: 0, count: none }.within(edit grammar)
  count = tally.count_named(edit grammar, everything, from)

  var editor = Editor(grammar)
  editor.rename(event, to)

  // This step spares the prover a long search for the claim of one commit.
  prove Tables.commit.calls.size == 0
  commit(editor, :rename)
  print_summary(:rename, count, total: none)
}

// A change that writes any page converts an unversioned store. That would vouch for any out-of-date
// page that's in it, so all of it is checked first.
fn check_before_converting(edit grammar: Grammar) {
  claim if succeeds { grammar.only_read_since(old grammar) }

  if not grammar.tables.has_versions() { audit.verify(edit grammar) }
}

fn commit(take editor: Editor, change: Change) {
  proved require editor.keeps_the_rules()
  claim Tables.commit.calls.size <= 1
  claim after Tables.commit(_) returned :left_in_journal(_) { Log.line called }

  committed = editor.finish().commit() catch CommitError(reason) {
    fail CommitFailed { change, reason }
  }

  if committed is :left_in_journal(why) {
    change.warn("still in the journal: {system.unquoted_line(why)}")
  }
}

fn print_summary(change: Change, count: Size, total: Size?) {
  events = if count == 1 { "1 event" } else { "{count} events" }
  ending = if total is some(all) { ", for a total of {all}" } else { "" }
  io.write_stdout("{change.done} {events}{ending}\n") catch e {
    change.warn("the output was lost: {e}")
  }
}

// Once a change is committed, whatever goes wrong is only a warning.
fn Change.warn(self, problem: LogLine) { Log.line("reprise: {@reassurance}, but {problem}") }
