// What `find` should print, in terms of the store's lines, and why it's enough to compare events.
part of find

// What reading the stretch and comparing at every position gives, in the order that was asked for.
spec fn Query.positions(self, stored: [[u8]]) -> [Int] {
  end = if @range.count is some(count) { @range.from + count } else { stored.size }
  @selection.of(starts(stored, @run, @range.from, end - @run.size + 1))
}

spec fn Query.markers_in(self, stored: [[u8]]) -> Int {
  if @marker is some(name) { stored.count_of(name) } else { 0 }
}

spec fn Query.counts_like(self, target: Target, contents: Contents) -> Bool {
  opaque

  every end in 0..=contents.events().size {
    target.markers_in(contents.events()[..end]) == @markers_in(contents.lines()[..end])
  }
}

spec fn are_named(run: [Event], run_names: [[u8]], catalog: Catalog) -> Bool {
  run.size <= run_names.size and every at, event in run {
    catalog.has(event) and catalog.name_of(event) == run_names[at]
  }
}

proof fn names_occur_as_their_events(
  contents: Contents,
  run: [Event],
  run_names: [[u8]],
  from: Int,
  to: Int,
) {
  spec catalog = contents.catalog

  require catalog.is_sound(), catalog.has_all(contents.events())
  require run.size == run_names.size, are_named(run, run_names, catalog)

  claim starts(contents.lines(), run_names, from, to) == starts(contents.events(), run, from, to)

  prove every at: Int {
    occurs_at(contents.lines(), run_names, at) == occurs_at(contents.events(), run, at)
  } by {
    one_place_is_compared(contents, run, run_names, at)
  }
}

proof fn one_place_is_compared(contents: Contents, run: [Event], run_names: [[u8]], at: Int) {
  spec catalog = contents.catalog

  require catalog.is_sound(), catalog.has_all(contents.events())
  require run.size == run_names.size, are_named(run, run_names, catalog)

  claim occurs_at(contents.lines(), run_names, at) == occurs_at(contents.events(), run, at)
}

proof fn an_unknown_name_never_occurs(contents: Contents, run_names: [[u8]], unknown: Int) {
  require contents.catalog.has_all(contents.events())
  require 0 <= unknown < run_names.size, not contents.catalog.names.has(run_names[unknown])
  claim every from: Int {
    every to: Int { starts(contents.lines(), run_names, from, to) == [] }
  }
}

proof fn a_marker_counts_as_its_event(query: Query, target: Target, contents: Contents) {
  spec catalog = contents.catalog

  require catalog.is_sound(), catalog.has_all(contents.events())
  require match target.marker {
    some(event) =>
      catalog.has(event) and query.marker is some(name) and catalog.name_of(event) == name
    none => query.marker is none or query.marker is some(name) and not catalog.names.has(name)
  }

  claim query.counts_like(target, contents)
}
