// Takes a search forward from the start of the store, and opens only the rules that it has to stop
// in.
part proofs/cursor

import ./failure { damaged }
import ./grammar { Grammar, Link, Rule, top }
import ./names { Event }
import ./proofs/graph { Graph }
import ./proofs/matching { occurs_at, one_more_step }
import ./proofs/meaning { Meaning }
import ./search { Progress, Search, Target, a_node_is_passed, a_rule_is_entered, is_at }

pub type Cursor {
  pub readonly progress: Progress = Progress {},
  open: List<Open>,  // with the innermost last
}

// A rule that the cursor is in, the progress at its start, and where to go on in it.
type Open { rule: Rule, entered: Progress, resume_at: Link }

// Where to stop: after this many events, or at the end of this many occurrences.
pub type Goal = length(Size) | found(Size)

pub fn Goal.is_met_by(self, progress: Progress) -> Bool {
  match self {
    :length(length) => progress.length >= length
    :found(found) => progress.found >= found
  }
}

pub fn Cursor.new(edit grammar: Grammar) -> Cursor {
  claim if succeeds {
    grammar.only_read_since(old grammar) and result.progress == Progress {}
  }

  claim every target: Target {
    if succeeds and grammar.is_whole() and target.run.size > 0 {
      result.is_right(target, grammar.graph, grammar.meaning)
    }
  }

  Cursor { open: [Open { rule: top, entered: Progress {}, resume_at: grammar.first(top) }] }
}

// Stops just after the event that meets the goal.
pub fn Cursor.advance(edit self, edit grammar: Grammar, edit search: Search, goal: Goal) {
  spec graph = (old grammar).graph
  spec meaning = (old grammar).meaning
  spec target = (old search).target()
  spec was_right = (old search).is_right(graph, meaning)
    and (old self).is_right(target, graph, meaning)
    and goal.is_not_behind(old @progress, target.run, meaning.body(top))
  claim if succeeds {
    grammar.only_read_since(old grammar) and search.is_still(old search)
  }

  claim if succeeds { goal.is_met_by(@progress) }
  claim if succeeds and grammar.is_whole() and was_right {
    search.is_right(graph, meaning)
      and @is_right(target, graph, meaning)
      and goal.is_not_behind(@progress, target.run, meaning.body(top))
  }

  while not goal.is_met_by(@progress) {
    invariant grammar.only_read_since(old grammar) and search.is_still(old search)
    invariant if grammar.is_whole() and was_right {
      search.is_right(graph, meaning)
        and @is_right(target, graph, meaning)
        and goal.is_not_behind(@progress, target.run, meaning.body(top))
    }

    var open = @open.pop() else fail damaged("a rule is shorter than its record says")
    open.skip_ahead(edit grammar, edit search, goal, edit @progress)
    inner = open.scan(edit grammar, edit search, goal, edit @progress)
    if goal.is_met_by(@progress) or inner is not none { @open.push(open) }
    if inner is some(rule) {
      proof if grammar.is_whole() and was_right { a_rule_is_entered(rule, target, graph, meaning) }
      @open.push(Open { rule, entered: @progress, resume_at: grammar.first(rule) })
    }
  }
}

// Goes to the rule's last checkpoint before the goal, if that's ahead. Without this, a long rule
// would be read again for each time that it occurs.
fn Open.skip_ahead(
  edit self,
  edit grammar: Grammar,
  edit search: Search,
  goal: Goal,
  edit progress: Progress,
) {
  spec graph = (old grammar).graph
  spec meaning = (old grammar).meaning
  spec target = (old search).target()
  spec was_right = (old search).is_right(graph, meaning)
    and (old self).is_at((old progress).length, target, graph, meaning)
    and (old progress).is_of(target, meaning.body(top))
  claim if succeeds {
    grammar.only_read_since(old grammar) and search.is_still(old search)
  }

  claim @rule == old @rule and @entered == old @entered
  claim progress == old progress or not goal.is_met_by(progress)
  claim if succeeds and grammar.is_whole() and was_right {
    search.is_right(graph, meaning)
      and @is_at(progress.length, target, graph, meaning)
      and progress.is_of(target, meaning.body(top))
  }

  var low = 0, high = search.checkpoints.get(@rule)?.size else 0
  while low < high {
    middle = (low + high) / 2
    checkpoint = search.checkpoints[@rule][middle]

    there = search.into(
      edit grammar,
      @entered,
      @rule,
      checkpoint.progress,
      proof_only(grammar.meaning.body(top)),
    )
    if goal.is_met_by(there) {
      high = middle
    } else {
      low = middle + 1
      if there.length > progress.length { (progress, @resume_at) = (there, checkpoint.link) }
    }
  }
}

// Passes symbols until the goal is met or the rule ends. If the goal is met inside another rule, it
// leaves the progress at that one's start, and returns it.
fn Open.scan(
  edit self,
  edit grammar: Grammar,
  edit search: Search,
  goal: Goal,
  edit progress: Progress,
) -> Rule? {
  spec graph = (old grammar).graph
  spec meaning = (old grammar).meaning
  spec target = (old search).target()
  spec events = meaning.body(top)
  spec was_right = (old search).is_right(graph, meaning)
    and (old self).is_at((old progress).length, target, graph, meaning)
    and (old progress).is_of(target, events)
    and not goal.is_met_by(old progress)
  claim if succeeds {
    grammar.only_read_since(old grammar) and search.is_still(old search)
  }

  claim @rule == old @rule and @entered == old @entered
  claim if succeeds and grammar.is_whole() and was_right {
    search.is_right(graph, meaning)
      and progress.is_of(target, events)
      and goal.is_not_behind(progress, target.run, events)
  }

  claim if succeeds and grammar.is_whole() and was_right {
    match result {
      some(inner) => graph.rules.has(inner)
        and occurs_at(events, meaning.body(inner), progress.length)
        and @is_at(progress.length + meaning.body(inner).size, target, graph, meaning)
      none => @is_at(progress.length, target, graph, meaning)
        and (goal.is_met_by(progress)
          or progress.length == @entered.length + meaning.body(@rule).size)
    }
  }

  while @resume_at is :node(node) and not goal.is_met_by(progress) {
    invariant grammar.only_read_since(old grammar) and search.is_still(old search)
    invariant if grammar.is_whole() and was_right {
      search.is_right(graph, meaning)
        and @is_at(progress.length, target, graph, meaning)
        and progress.is_of(target, events)
        and goal.is_not_behind(progress, target.run, events)
    }

    proof if grammar.is_whole() and was_right {
      spec offset = progress.length - @entered.length
      a_node_is_passed(node, offset, @rule, graph, meaning)
      a_part_has_its_parts(
        events,
        meaning.body(@rule),
        @entered.length,
        meaning.of(graph.symbols[node]),
        offset,
      )
    }

    @resume_at = grammar.next(node)
    symbol = grammar.symbol(node)
    after = search.past(edit grammar, progress, symbol, proof_only(grammar.meaning.body(top)))
    if symbol is :rule(inner) and goal.is_met_by(after) { return inner }
    proof if grammar.is_whole() and was_right and symbol is :event(_) {
      one_event_cannot_overshoot(goal, progress, after, target, events)
    }

    progress = after
  }

  none
}
