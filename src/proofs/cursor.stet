// What it means for a cursor to be at a place in the store.
part of cursor

// The rule is a part of the store's events, and this position is where it's to go on.
spec fn Open.is_at(self, position: Int, target: Target, graph: Graph, meaning: Meaning) -> Bool {
  @entered.is_of(target, meaning.body(top))
    and occurs_at(meaning.body(top), meaning.body(@rule), @entered.length)
    and is_at(@resume_at, position - @entered.length, @rule, graph, meaning)
}

// Each rule goes on where the one inside it ends.
spec fn are_at(
  open: [Open],
  position: Int,
  target: Target,
  graph: Graph,
  meaning: Meaning,
) -> Bool {
  innermost = open.last() else return true
  end = innermost.entered.length + meaning.body(innermost.rule).size
  innermost.is_at(position, target, graph, meaning)
    and are_at(open[..open.size - 1], end, target, graph, meaning)
}

pub spec fn Cursor.is_right(self, target: Target, graph: Graph, meaning: Meaning) -> Bool {
  @progress.is_of(target, meaning.body(top))
    and are_at(@open, @progress.length, target, graph, meaning)
}

// The goal is still ahead, or was met by the last event.
pub spec fn Goal.is_not_behind(self, progress: Progress, run: [Event], events: [Event]) -> Bool {
  match self {
    :length(length) => progress.length <= length
    :found(found) => progress.found < found
      or (progress.found == found and occurs_at(events, run, progress.length - run.size))
  }
}

proof fn a_part_has_its_parts(
  events: [Event],
  part: [Event],
  at: Int,
  inner: [Event],
  offset: Int,
) {
  require occurs_at(events, part, at), occurs_at(part, inner, offset)
  claim occurs_at(events, inner, at + offset)
}

proof fn one_event_cannot_overshoot(
  goal: Goal,
  before: Progress,
  after: Progress,
  target: Target,
  events: [Event],
) {
  require before.is_of(target, events),
    after.is_of(target, events),
    after.length == before.length + 1
  require not goal.is_met_by(before)
  claim goal.is_not_behind(after, target.run, events)
}
