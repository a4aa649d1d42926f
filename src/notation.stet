// How symbols are written where several share a line, with spaces between them.
import io
import ./grammar { Grammar, Rule, Symbol }
import ./names
import ./stretch { Stretch }
import ./walk { Walk }

// Ends a list of events that goes on.
pub const ellipsis = "..."

pub fn rule_label(rule: Rule) -> Text { "#{rule}" }

pub fn symbol_label(edit grammar: Grammar, symbol: Symbol) -> List<u8> {
  match symbol {
    :event(event) => event_label(names.name_of(edit grammar.tables, event))
    :rule(rule) => rule_label(rule).into_bytes()
  }
}

// Prints a stretch of a rule's events, with spaces between them.
pub fn print_labels(
  edit grammar: Grammar,
  rule: Rule,
  stretch: Stretch,
  print: fn([u8]) fails io.Error,
) {
  claim if succeeds { grammar.only_read_since(old grammar) }

  var walk = Walk(edit grammar, rule, stretch), separator = ""
  while walk.next_event(edit grammar) is some(event) {
    print(separator)
    print(symbol_label(edit grammar, :event(event)))
    separator = " "
  }
}

// Quotes a name that could be taken for a rule, an ellipsis, several names or none.
fn event_label(name: [u8]) -> List<u8> {
  is_plain = name.all(byte => byte != ' ' and not needs_escape(byte))
  if is_plain and not name.is_empty() and name[0] != '#' and name != ellipsis.bytes {
    return copy name
  }

  var label: List<u8> = ['"']
  for byte in name {
    if needs_escape(byte) { label.extend("\\x{byte.hex(2)}") } else { label.push(byte) }
  }

  label.push('"')
  label
}

fn needs_escape(byte: u8) -> Bool { byte < ' ' or byte is '"' | '\\' | 0x7f }

test "a name is quoted only if it has to be" {
  for (name, label) in [
    ("door-2", "door-2"),
    ("Tür#2", "Tür#2"),
    ("", `""`),
    ("#2", `"#2"`),
    ("...", `"..."`),
    ("door open", `"door open"`),
    ("a\"\\\r", `"a\x22\x5c\x0d"`),
  ] {
    expect event_label(name) == label.bytes
  }
}
