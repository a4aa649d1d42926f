// The spec's rules, as the proofs state them of a whole store.
import /src/grammar { Spares, stores, top, zeros_store_the_empty_graph }
import /src/names { Catalog, Event, zeros_store_the_empty_catalog }
import /src/shortcuts
import ./filing { Filing }
import ./graph { Graph }
import ./meaning { Meaning, replaced, the_empty_graph_has_no_events }
import ./shadow { Shadow }

pub spec data Contents {
  shadow: Shadow = Shadow {},
  graph: Graph = Graph.empty(),
  filing: Filing = Filing {},
  spares: Spares = Spares {},
  catalog: Catalog = Catalog {},
  meaning: Meaning = Meaning.empty(),
}

// What the top rule expands to.
pub spec fn Contents.events(self) -> [Event] { @meaning.body(top) }

pub spec fn Contents.lines(self) -> [[u8]] { names_of(@events(), @catalog) }

pub spec fn names_of(events: [Event], catalog: Catalog) -> [[u8]] {
  opaque

  claim result.size == events.size
  claim every at, event in events { result[at] == catalog.name_of(event) }

  events.map(event => catalog.name_of(event))
}

// Each event is where it was, and has the name that it had, unless that was `from`.
pub spec fn Contents.renames(self, earlier: Contents, from: [u8], to: [u8]) -> Bool {
  @lines().size == earlier.lines().size and every at, line in earlier.lines() {
    @lines()[at] == if line == from { to } else { line }
  }
}

// The tables hold whole rules with nothing dangling, as they do between any two edits of a cascade.
pub spec fn Contents.is_whole(self) -> Bool {
  stores(@shadow.cells, @graph, @filing, @spares)
    and @catalog.is_stored_in(@shadow)
    and @meaning.explains(@graph)
    and @graph.lists_no_twins()
    and shortcuts.are_right(@shadow.cells, @graph.symbols, @meaning)
    and @catalog.has_all(@events())
}

// This is what holds at every commit.
pub spec fn Contents.keeps_the_rules(self) -> Bool {
  @is_whole()
    and @graph.has_no_underused_rule()
    and @graph.has_no_repeated_pair()
    and @graph.lists_every_pair()
}

// This is what `init` leaves. The claims on a command are proved for every store that keeps the
// rules. A call has to name one, and since nothing at run time depends on which, it names this.
pub fn empty_store() -> ProofOnly<Contents> {
  claim result.keeps_the_rules() and result.lines() == []

  proof {
    zeros_store_the_empty_graph()
    shortcuts.zeros_are_right(Graph.empty().symbols, Meaning.empty())
    zeros_store_the_empty_catalog()
    the_empty_graph_has_no_events()
  }

  proof_only(Contents {})
}

pub proof fn a_line_is_added(events: [Event], catalog: Catalog, event: Event, extended: Catalog) {
  require catalog.has_all(events), catalog.names.is_prefix_of(extended.names), extended.has(event)
  claim extended.has_all(events) and extended.has_all(events + [event])
  claim names_of(events + [event], extended)
    == names_of(events, catalog) + [extended.name_of(event)]
}

pub proof fn a_name_is_changed(earlier: Contents, later: Contents, event: Event, name: [u8]) {
  spec catalog = earlier.catalog

  require catalog.is_sound(), catalog.has_all(earlier.events()), catalog.has(event)
  require later.events() == earlier.events(),
    later.catalog.names == catalog.with_name(event, name).names

  claim later.catalog.has_all(later.events())
  claim later.renames(earlier, catalog.name_of(event), name)
}

pub proof fn two_kinds_are_merged(earlier: Contents, later: Contents, from: Event, to: Event) {
  spec catalog = earlier.catalog

  require catalog.is_sound(), catalog.has_all(earlier.events()), catalog.has(from), catalog.has(to)
  require later.events() == replaced(earlier.events(), from, to), identical(later.catalog, catalog)

  claim catalog.has_all(later.events())
  claim from == to or not later.events().has(from)
  claim later.renames(earlier, catalog.name_of(from), catalog.name_of(to))
}

pub proof fn a_spare_name_is_forgotten(
  earlier: Contents,
  later: Contents,
  spare: Event,
  last: Event,
) {
  spec catalog = earlier.catalog

  require catalog.has_all(earlier.events()), catalog.has(spare), not earlier.events().has(spare)
  require Int(last) == catalog.names.size, later.events() == replaced(earlier.events(), last, spare)
  require later.catalog.swap_removes(catalog, spare)

  claim later.catalog.has_all(later.events())
  claim later.lines() == earlier.lines()
}
