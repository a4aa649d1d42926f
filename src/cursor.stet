// Takes a search forward from the start of the store, and opens only the rules that it has to stop
// in.
import ./failure { damaged }
import ./grammar { Grammar, Link, top }
import ./search { Progress, Search }

pub type Cursor {
  pub readonly progress: Progress = Progress {},
  resume_at: List<Link>,  // where to go on in each rule that's open, with the innermost last
}

// Where to stop: after this many events, or at the end of this many occurrences.
pub type Goal = length(Size) | found(Size)

fn Goal.is_met_by(self, progress: Progress) -> Bool {
  match self {
    :length(length) => progress.length >= length
    :found(found) => progress.found >= found
  }
}

pub fn Cursor.new(edit grammar: Grammar) -> Cursor { Cursor { resume_at: [grammar.first(top)] } }

// Stops just after the event that meets the goal.
pub fn Cursor.advance(edit self, edit grammar: Grammar, search: Search, goal: Goal) {
  while not goal.is_met_by(@progress) {
    link = @resume_at.pop() else fail damaged("a rule is shorter than its record says")
    :node(node) = link else continue
    @resume_at.push(grammar.next(node))

    symbol = grammar.symbol(node)
    after = search.past(edit grammar, @progress, symbol)
    if symbol is :rule(inner) and goal.is_met_by(after) {
      @resume_at.push(grammar.first(inner))
    } else {
      @progress = after
    }
  }
}
