// Takes a search forward from the start of the store, and opens only the rules that it has to stop
// in.
import ./failure { damaged }
import ./grammar { Grammar, Link, Rule, top }
import ./search { Progress, Search }

pub type Cursor {
  pub readonly progress: Progress = Progress {},
  open: List<Open>,  // with the innermost last
}

// A rule that the cursor is in, the progress at its start, and where to go on in it.
type Open { rule: Rule, entered: Progress, resume_at: Link }

// Where to stop: after this many events, or at the end of this many occurrences.
pub type Goal = length(Size) | found(Size)

fn Goal.is_met_by(self, progress: Progress) -> Bool {
  match self {
    :length(length) => progress.length >= length
    :found(found) => progress.found >= found
  }
}

pub fn Cursor.new(edit grammar: Grammar) -> Cursor {
  Cursor { open: [Open { rule: top, entered: Progress {}, resume_at: grammar.first(top) }] }
}

// Stops just after the event that meets the goal.
pub fn Cursor.advance(edit self, edit grammar: Grammar, edit search: Search, goal: Goal) {
  while not goal.is_met_by(@progress) {
    var open = @open.pop() else fail damaged("a rule is shorter than its record says")
    open.skip_ahead(edit grammar, edit search, goal, edit @progress)
    inner = open.scan(edit grammar, edit search, goal, edit @progress)
    if goal.is_met_by(@progress) or inner is not none { @open.push(open) }
    if inner is some(rule) {
      @open.push(Open { rule, entered: @progress, resume_at: grammar.first(rule) })
    }
  }
}

// Goes to the rule's last checkpoint before the goal, if that's ahead. Without this, a long rule
// would be read again for each time that it occurs.
fn Open.skip_ahead(
  edit self,
  edit grammar: Grammar,
  edit search: Search,
  goal: Goal,
  edit progress: Progress,
) {
  var low = 0, high = search.checkpoints.get(@rule)?.size else 0
  while low < high {
    middle = (low + high) / 2
    checkpoint = search.checkpoints[@rule][middle]
    there = search.into(
      edit grammar,
      @entered,
      @rule,
      checkpoint.progress,
      proof_only(grammar.meaning.body(top)),
    )
    if goal.is_met_by(there) {
      high = middle
    } else {
      low = middle + 1
      if there.length > progress.length { (progress, @resume_at) = (there, checkpoint.link) }
    }
  }
}

// Passes symbols until the goal is met or the rule ends. If the goal is met inside another rule, it
// leaves the progress at that one's start, and returns it.
fn Open.scan(
  edit self,
  edit grammar: Grammar,
  edit search: Search,
  goal: Goal,
  edit progress: Progress,
) -> Rule? {
  while @resume_at is :node(node) and not goal.is_met_by(progress) {
    @resume_at = grammar.next(node)
    symbol = grammar.symbol(node)
    after = search.past(edit grammar, progress, symbol, proof_only(grammar.meaning.body(top)))
    if symbol is :rule(inner) and goal.is_met_by(after) { return inner }
    progress = after
  }

  none
}
