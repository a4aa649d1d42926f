// Helpers that several modules' tests share. They need a fake disk.
import ./cache { Cache }
import ./grammar { Grammar }
import ./page_file
import ./sequitur { Appender }
import ./stretch { Stretch }
import ./tables { Tables }

pub fn new_tables(cache_pages: Int = 64) -> Tables {
  page_file.create("store")
  open_tables(cache_pages)
}

pub fn open_tables(cache_pages: Int = 64) -> Tables {
  Tables.load(Cache(page_file.open_to_change("store"), cache_pages))
}

pub fn appended(take grammar: Grammar, events: [Text]) -> Grammar {
  var appender = Appender(grammar)
  for event in events { appender.append(event) }
  appender.finish()
}

// Makes an event of each letter.
pub fn letters(text: Str) -> List<Text> { text.char_list().map(letter => "{letter}") }

// A step in making up a stream. Repeats of earlier stretches give it deep and long rules.
pub type Letter = a | b | c
pub type Piece = letter(Letter) | repeat(from: u8, size: RepeatSize)
pub type RepeatSize = Int where 1 <= it <= 24

pub fn stream_of(pieces: [Piece]) -> List<Text> {
  var events = List<Text>()
  for piece in pieces {
    match piece {
      :letter(letter) => events.push(letter.name)
      :repeat(from, size) => if events.size > 0 {
        start = Int(from) % events.size
        for i in 0..size { events.push(copy events[start + i]) }
      }
    }
  }

  events
}

// Returns some stretch of a stream of this size.
pub fn pick_stretch(size: Size, from: u16, count: u16) -> Stretch {
  start = Int(from) % (size + 1)
  Stretch { from: start, count: Int(count) % (size - start + 1) }
}
