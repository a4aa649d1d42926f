// Opens a store for a command, through every layer from its files up to its grammar.
import ./cache { Cache, Capacity }
import ./grammar { Grammar }
import ./names { Event }
import ./page_file { PageFile }
import ./proofs/contents { Contents, empty_store }
import ./stretch { Stretch }
import ./tables { Tables }

pub data Store { folder: Path, cache_pages: Capacity }

pub fn Store.init(self) { page_file.create(@folder) }

fn Store.load(self, take file: PageFile, found: ProofOnly<Contents>) -> Grammar {
  proved require file.unwritten.is_empty()
  claim if succeeds { identical(result.contents(), found) }

  Grammar {
    tables: Tables.load(Cache(file, @cache_pages), proof_only(found.shadow)),
    graph: proof_only(found.graph),
    filing: proof_only(found.filing),
    spares: proof_only(found.spares),
    catalog: proof_only(found.catalog),
    meaning: proof_only(found.meaning),
  }
}

pub fn Store.open_to_read(self, found: ProofOnly<Contents> = empty_store()) -> Grammar {
  claim if succeeds { identical(result.contents(), found) }

  @load(page_file.open_to_read(@folder), found)
}

// Waits for any other change to end, and starts one.
pub fn Store.open_to_change(self, found: ProofOnly<Contents>) -> Grammar {
  claim if succeeds { identical(result.contents(), found) }

  @load(page_file.open_to_change(@folder), found)
}

// The stretch that a command is asked about, which runs to the end if it has no count.
pub data Range { from: Size, count: Size? }

// The events that the range asks for.
pub spec fn Range.of(self, events: [Event]) -> [Event] {
  rest = events[min(@from, events.size)..]
  rest[..min(@count else rest.size, rest.size)]
}

pub fn Range.within(self, edit grammar: Grammar) -> Stretch {
  claim if succeeds { grammar.only_read_since(old grammar) }
  claim if succeeds {
    result.from == @from and result.count == (@count else result.count)
  }

  claim if succeeds and grammar.is_whole() {
    events = grammar.contents().events()
    result.is_inside(events) and result.of(events) == @of(events)
  }

  stretch.within(grammar.event_count(), @from, @count)
}
