// What a count that is under way stands for.
part of tally

pub spec fn Tally.times(self, event: Event) -> Int { @events.get(event) else 0 }

spec fn times_in(unread: SpecMap<Rule, Occurrences>, meaning: Meaning, event: Event) -> Int {
  unread.entry_list().sum(entry => entry.value.times * meaning.body(entry.key).count_of(event))
}

// How often an event has been counted, or will be once the unread rules have been read.
spec fn Counting.total(self, meaning: Meaning, event: Event) -> Int {
  @tally.times(event) + times_in(SpecMap.of(@unread), meaning, event)
}

spec fn Counting.is_forgotten(self, rule: Rule) -> Bool {
  @unread.has(rule) and every entry in @queue.items() { entry.1 != rule }
}

spec fn Counting.is_in(self, graph: Graph) -> Bool {
  every rule, _ in @unread { graph.rules.has(rule) }
}

proof fn occurrences_add_up(
  unread: SpecMap<Rule, Occurrences>,
  rule: Rule,
  now: Occurrences,
  more: Size,
  meaning: Meaning,
  event: Event,
) {
  require now.times == (unread.get(rule)?.times else 0) + more
  claim times_in(unread.with_entry(rule, now), meaning, event)
    == times_in(unread, meaning, event) + more * meaning.body(rule).count_of(event)

  // With the products apart, this is quick to prove.
  proof {
    spec per_use = meaning.body(rule).count_of(event)
    spec earlier = unread.get(rule)?.times else 0
    prove times_in(unread.with_entry(rule, now), meaning, event)
        == times_in(unread, meaning, event) + now.times * per_use - earlier * per_use by {
      cases unread.has(rule)
    }

    prove now.times * per_use == earlier * per_use + more * per_use
  }
}
