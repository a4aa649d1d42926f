// Helpers that put the pages of several commits in one store, and see that no command is fooled.
import server/scenarios { read_file_bytes, run_command, write_file }
import ../page
import ./helpers { is_true_to, output, reports_damage, saved_pages }

pub fn page_of(pages: [u8], number: Int) -> [u8]? {
  pages.slice(number * page.size, (number + 1) * page.size)
}

// Returns the pages with one of them as another commit had it, if that had it at all.
pub fn with_page_from(take pages: List<u8>, other: [u8], number: Int) -> List<u8> {
  if page_of(other, number) is some(bytes) {
    pages[number * page.size..(number + 1) * page.size].copy_from(bytes)
  }

  pages
}

const queries: List<Text> = [
  "read s",
  "count s",
  "count s --event a",
  "routines s",
  "rules s",
  "stats s",
  "check s",
  "find s a b --marker c --context 2",
  "find s a --total",
]

// A store's pages after some commit, and what each of the queries printed then.
pub type Snapshot { pages: List<u8>, answers: List<Text> }

pub fn snapshot() -> Snapshot {
  Snapshot { pages: saved_pages(), answers: queries.map(query => output(query)) }
}

// A page, and the commit to take it from.
pub type Swap { number: u8, commit: u8 }

// Starts from one commit's pages, so the file may also have an earlier commit's length.
pub fn mixture(history: [Snapshot], base: u8, swaps: [Swap]) -> List<u8> {
  var mixed = copy history[Int(base) % history.size].pages
  for swap in swaps {
    other = history[Int(swap.commit) % history.size].pages
    mixed = with_page_from(mixed, other, Int(swap.number) % (mixed.size / page.size))
  }

  mixed
}

// Puts a mixture of commits in the store. Every command reads the header, so any answer has to be
// that of the header's commit.
pub fn expect_no_mixed_answer(mixed: [u8], history: [Snapshot]) {
  source = history.first_where(commit => page_of(commit.pages, 0) == page_of(mixed, 0))
    else panic("the header is from one of the commits")
  write_file("s/pages", mixed)
  for at, query in queries { expect is_true_to(run_command(query), source.answers[at]) }
  expect reports_damage(run_command("check s")) == (mixed != source.pages)

  appended = run_command("append s", "a\nb\n")
  if reports_damage(appended) {
    expect mixed != source.pages and appended.stdout == ""
    expect saved_pages() == mixed and read_file_bytes("s/journal") is none
  } else {
    expect appended.exit_code == 0
    expect is_true_to(run_command("read s"), "{source.answers[0]}a\nb\n")
    expect reports_damage(run_command("check s")) == (mixed != source.pages)
  }

  for name in ["first day", "day 1"] { expect_no_mixed_rename(mixed, source, name) }
}

fn expect_no_mixed_rename(mixed: [u8], source: Snapshot, name: Str) {
  write_file("s/pages", mixed)
  result = run_command("rename s 'day 0' '{name}'")
  if reports_damage(result) {
    expect mixed != source.pages and result.stdout == ""
    expect saved_pages() == mixed and read_file_bytes("s/journal") is none
  } else {
    expect result.exit_code == if source.answers[0].is_empty() { 1 } else { 0 }
    expect is_true_to(run_command("read s"), source.answers[0].replace("day 0", name))
    expect reports_damage(run_command("check s")) == (mixed != source.pages)
  }
}
