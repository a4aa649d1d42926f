// The spec's rules, checked in a slow and obvious way on a grammar that's written out in full.

pub type Item = word(Text) | rule(Int)

// Each rule's body. Rule 0 is the top one.
pub type Bodies = Map<Int, List<Item>>

// Reads what the command `rules` prints, if no name in it is quoted.
pub fn parse_rules(printed: Str) -> Bodies {
  var bodies = Bodies()
  for line in printed.lines() {
    words = line.words().list()
    :rule(rule) = parse_item(words[0]) else panic("a line starts with its rule")
    bodies[rule] = words[2..].map(word => parse_item(word))
  }

  bodies
}

fn parse_item(word: Str) -> Item {
  if word.strip_prefix("#")?.to_int() is some(rule) { :rule(rule) } else { :word(word) }
}

pub fn expand(bodies: Bodies, rule: Int) -> List<Text> {
  var events = List<Text>()
  for item in bodies[rule] {
    match item {
      :word(word) => events.push(word)
      :rule(inner) => events.append(expand(bodies, inner))
    }
  }

  events
}

// Lists each rule that's passed through in expanding this one, with the positions where it starts
// and ends.
pub fn passages(bodies: Bodies, rule: Int, start: Int) -> List<(Int, Int, Int)> {
  var found = List<(Int, Int, Int)>(), at = start
  for item in bodies[rule] {
    match item {
      :word(_) => at += 1
      :rule(inner) => {
        end = at + expand(bodies, inner).size
        found.push((inner, at, end))
        found.append(passages(bodies, inner, at))
        at = end
      }
    }
  }

  found
}

pub fn has_repeated_pair(bodies: Bodies) -> Bool {
  var first_seen = Map<(Item, Item), (Int, Int)>()
  for rule, body in bodies {
    for at in 1..body.size {
      (seen_in, seen_at) = first_seen.get_or_insert((body[at - 1], body[at]), (rule, at))
      if seen_in != rule or at - seen_at > 1 { return true }
    }
  }

  false
}

pub fn has_underused_rule(bodies: Bodies) -> Bool {
  items = bodies.values().flat_map(body => copy body)
  bodies.any((rule, _) => rule != 0 and items.count(item => item == :rule(rule)) < 2)
}

pub fn expect_grammar_of(bodies: Bodies, events: [Text]) {
  expect expand(bodies, 0) == events
  expect not has_repeated_pair(bodies)
  expect not has_underused_rule(bodies)
}

const a = Item.word("a")

expect not has_repeated_pair(Map.of_pairs([(0, [a, a, a])]))
expect has_repeated_pair(Map.of_pairs([(0, [a, a, a, a])]))
expect has_underused_rule(Map.of_pairs([(0, [Item.rule(1), a]), (1, [a, a])]))

pub fn with_name_changed(events: [Text], from: Str, to: Str) -> List<Text> {
  events.map(event => if event == from { "{to}" } else { copy event })
}

// Returns each position where the run begins, by comparing at every one.
pub fn positions_of(run: [Text], events: [Text]) -> List<Int> {
  var positions = List<Int>()
  for at in 0..events.size {
    if events[at..].first_items(run.size) == run { positions.push(at) }
  }

  positions
}

expect positions_of(["a", "a"], ["a", "a", "a", "b", "a"]) == [0, 1]
