// A routine is a rule as the crew sees it: a run of events that keeps coming back.
import ./grammar { Grammar, Rule }
import ./stretch { Stretch }
import ./tally { Tally }

pub data Routine { rule: Rule, times: Size, length: Size, first_at: Size }

// Returns every routine that occurs wholly inside the stretch.
pub fn find_all(edit grammar: Grammar, stretch: Stretch) -> List<Routine> {
  claim if succeeds {
    every later in 0..result.size {
      every earlier in 0..later { result[earlier].rule != result[later].rule }
    }
  }

  var found = List<Routine>()
  for rule, seen in Tally.of(edit grammar, stretch).rules {
    length = grammar.length(:rule(rule))
    found.push(Routine { rule, times: seen.times, length, first_at: seen.first_at })
  }

  found
}

// Ties go to the longer routine, and then to the earlier one.
spec fn outranks(a: Routine, b: Routine) -> Bool {
  if a.times != b.times { return a.times > b.times }
  if a.length != b.length { return a.length > b.length }
  a.first_at < b.first_at
}

pub fn commonest(routines: [Routine], min_length: Size, limit: Size) -> List<Routine> {
  claim result.size == min(limit, routines.count(routine => routine.length >= min_length))
  claim every listed in result { routines.has(listed) and listed.length >= min_length }
  claim every later in 0..result.size {
    every earlier in 0..later { not outranks(result[later], result[earlier]) }
  }

  // Nothing is listed more often than it was found, so none can take the place of one that it ties.
  claim every listed in result { result.count_of(listed) <= routines.count_of(listed) }

  // Nothing that's left out outranks something that's listed.
  claim every other in routines {
    if other.length >= min_length and not result.has(other) {
      every listed in result { not outranks(other, listed) }
    }
  }

  var ranked = routines.filter(routine => routine.length >= min_length)
  ranked.sort_by(routine => (-routine.times, -routine.length, routine.first_at))
  ranked.truncate(limit)
  ranked
}

test "the commonest come first, then the longest, then the earliest" {
  short = Routine { rule: Rule(1), times: 9, length: 2, first_at: 0 }
  late = Routine { rule: Rule(2), times: 4, length: 3, first_at: 50 }
  early = Routine { rule: Rule(3), times: 4, length: 3, first_at: 20 }
  long = Routine { rule: Rule(4), times: 4, length: 8, first_at: 90 }
  expect commonest([late, long, early, short], 0, 9) == [short, long, early, late]
  expect commonest([late, long, early, short], 3, 2) == [long, early]
}
