// What the tests of the whole program share. `with_store` in main.tests gives them their machine.
import server/scenarios { CommandResult, main_host, read_file_bytes, run_command }
import ../page

pub const trip = "door-close\nbell\nbrake-off\nbrake-on\ndoor-open\n"

// The commands whose answers show all that a store holds.
pub const state: List<Text> = ["read s", "rules s", "check s"]

pub const unknown_name = "nothing was renamed, since no event has that name"

// Runs a command that has to succeed, and returns what it prints.
pub fn output(arguments: Str, input: [u8] = []) -> Text {
  result = run_command(arguments, input)
  expect result.exit_code == 0 and result.stderr == ""
  result.stdout
}

pub fn failure(exit_code: Int, message: Str) -> CommandResult {
  CommandResult { exit_code, stderr: "reprise: {message}\n" }
}

pub fn as_lines(events: [Text]) -> Text { events.map(event => "{event}\n").join("") }

pub fn saved_pages() -> List<u8> { read_file_bytes("s/pages") else panic("the store has pages") }

pub fn reports_damage(result: CommandResult) -> Bool {
  result.exit_code == 3 and result.stderr.starts_with("reprise: the store is damaged: ")
}

// Whether a command gave this answer, or a beginning of it and then a report of damage.
pub fn is_true_to(result: CommandResult, answer: Str) -> Bool {
  result == CommandResult { stdout: answer }
    or (reports_damage(result) and answer.starts_with(result.stdout))
}

// Gives an append that adds pages just enough room to commit, so its events stay in the journal.
pub fn append_to_journal(input: Str) {
  for pages in 1..20 {
    main_host().edit_disk(disk => disk.free_bytes = pages * page.size + 100)
    if run_command("append s", input).exit_code == 0 { break }
  }

  expect read_file_bytes("s/journal") is not none
  main_host().edit_disk(disk => disk.free_bytes = 1_000_000)
}

pub fn expect_journal_to_be_refused() {
  (pages, journal) = (saved_pages(), read_file_bytes("s/journal"))
  refusal = failure(
    3,
    "the store is damaged: s/journal was written for other pages. If these were restored from a backup, remove it",
  )
  for command in ["read s", "check s", "append s trip", "rename s door gate"] {
    expect run_command(command) == refusal
    expect saved_pages() == pages and read_file_bytes("s/journal") == journal
  }
}
