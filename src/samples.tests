// Helpers that several modules' tests share. They need a fake disk.
import random
import ./cache { Cache }
import ./grammar { Grammar, top }
import ./names { Event }
import ./page_file
import ./pattern { Pattern }
import ./plain { Bodies, Item }
import ./sequitur { Editor }
import ./shortcuts
import ./stretch { Stretch }
import ./tables { Tables, max_id }

pub fn new_tables(cache_pages: Int = 64) -> Tables {
  page_file.create("store")
  open_tables(cache_pages)
}

pub fn open_tables(cache_pages: Int = 64) -> Tables {
  Tables.load(Cache(page_file.open_to_change("store"), cache_pages))
}

// Returns how many times the action reads from the disk.
pub fn disk_reads_of<E>(action: fn() fails E) -> Int {
  before = Disk.read_at_yielding.calls.size
  action()
  Disk.read_at_yielding.calls.size - before
}

pub fn appended(take grammar: Grammar, events: [Text]) -> Grammar {
  var editor = Editor(grammar)
  for event in events { editor.append(event) }
  editor.finish()
}

pub fn renamed(take grammar: Grammar, from: Str, to: Str) -> Grammar {
  event = names.find(edit grammar.tables, from) else panic("only a stored name is renamed")
  var editor = Editor(grammar)
  editor.rename(event, to)
  editor.finish()
}

// Makes an event of each letter.
pub fn letters(text: Str) -> List<Text> { text.char_list().map(letter => "{letter}") }

// A step in making up a stream. Repeats of earlier stretches give it deep and long rules.
pub type Letter = a | b | c
pub type Piece = letter(Letter) | repeat(from: u8, size: RepeatSize)
pub type RepeatSize = Int where 1 <= it <= 24

pub fn stream_of(pieces: [Piece]) -> List<Text> {
  var events = List<Text>()
  for piece in pieces {
    match piece {
      :letter(letter) => events.push(letter.name)
      :repeat(from, size) => if events.size > 0 {
        start = Int(from) % events.size
        for i in 0..size { events.push(copy events[start + i]) }
      }
    }
  }

  events
}

// Returns some stretch of a stream of this size.
pub fn pick_stretch(size: Size, from: u16, count: u16) -> Stretch {
  start = Int(from) % (size + 1)
  Stretch { from: start, count: Int(count) % (size - start + 1) }
}

// A run to look for. It's a stretch of the stream, which may be spoiled by one more letter.
pub data RunChoice { from: u16, count: u16, is_short: Bool, ending: Letter? }

pub fn pick_run(events: [Text], choice: RunChoice) -> List<Text> {
  count = if choice.is_short { choice.count % 4 } else { choice.count }
  picked = pick_stretch(events.size, choice.from, count)
  var run = copy events[picked.from..picked.from + picked.count]
  if run.is_empty() or choice.ending is not none { run.push((choice.ending else :a).name) }
  run
}

// A name that the grammar lacks becomes an event that it lacks.
pub fn pattern_of(edit grammar: Grammar, run: [Text]) -> Pattern {
  var events = List<Event>()
  for name in run {
    events.push(names.find(edit grammar.tables, name) else Event(max_id))
  }

  Pattern(events)
}

// Makes up a stream in which long stretches of noise are repeated, so that it has long rules.
pub fn long_stream(seed: u64, size: Size) -> List<Text> {
  var rng = random.new(seed), events = List<Text>()
  while events.size < size {
    run = 1 + rng.below(size / 4)
    if events.size > 0 and rng.below(2) == 0 {
      start = rng.below(events.size)
      for i in 0..run { events.push(copy events[start + i]) }
    } else {
      for _ in 0..run { events.push("e{rng.below(40)}") }
    }
  }

  events.truncate(size)
  events
}

// Writes out every rule that has been made and not freed, whether or not the top one leads to it.
pub fn bodies_of(edit grammar: Grammar) -> Bodies {
  var bodies = Bodies()
  for id in grammar.rules() {
    var body = List<Item>(), link = grammar.first(id)
    while link is :node(node) {
      body.push(match grammar.symbol(node) {
        :event(event) => :word(names.name_of(edit grammar.tables, event).utf8_lossy())
        :rule(rule) => :rule(Int(rule))
      })

      link = grammar.next(node)
    }

    bodies[Int(id)] = body
  }

  bodies
}

// Doubles the stream of a grammar whose top rule is one symbol twice, as appending it again would.
pub fn double(edit grammar: Grammar) {
  :node(first) = grammar.first(top) else panic("the top rule has two symbols")
  :node(second) = grammar.next(first) else panic("the top rule has two symbols")
  pair = (grammar.symbol(first), grammar.symbol(second))
  rule = grammar.new_rule(pair)
  grammar.unlist(first)
  if grammar.first(rule) is :node(node) { grammar.list(node, pair) }

  for node in [first, second] { grammar.set_symbol(node, :rule(rule)) }
  grammar.list(first, (:rule(rule), :rule(rule)))
  grammar.set_length(top, 2 * grammar.event_count())
  shortcuts.complete(edit grammar, rule)
}
