// An alias is a rule of one symbol, other than the top one. It would list one routine twice, and
// hide the pairs that it's in from their twins. So each of its uses takes that symbol, and then
// it's freed.
//
// A merge can make one, as when two rules come to have the same pair. So can a later append, since
// a merge leaves rules that appending alone wouldn't. Removing them reads every rule, so a cascade
// only notes that it has made one. They're removed at the end of a merge, or else by `finish`.
part of sequitur

// Whether replacing the pair between these links leaves an alias. Both ends of a body link back to
// its rule, so the two are the same just when the pair is the whole body.
inline fn leaves_alias(before: Link, after: Link) -> Bool {
  before == after and before != :end(top)
}

// A rule that loses an alias may become one. The shortest go first, so that one round is nearly
// always enough, however deeply they're nested.
fn Editor.remove_aliases(edit self) {
  proved require @is_editable(), @pending.is_empty()
  claim if succeeds { @follows(old self) and @pending.is_empty() }
  claim if succeeds and @is_faithful() {
    @grammar.graph.has_no_underused_rule() and @grammar.graph.has_no_alias()
  }

  while has_needless_rule(edit @grammar) {
    invariant @follows(old self) and @is_editable() and @pending.is_empty()

    for (_, rule) in rules_by_length(edit @grammar) {
      proof if @is_faithful() and not @grammar.graph.rules.has(rule) {
        no_use_is_made_up(@grammar.graph, rule)
      }

      if rule != top and @grammar.uses(rule) == 0 { continue }

      @replace_aliases_in(rule)
      @settle_pending()
    }
  }

  @has_made_alias = false
}

fn has_needless_rule(edit grammar: Grammar) -> Bool {
  spec graph = (old grammar).graph
  claim if succeeds { grammar.only_read_since(old grammar) }
  claim if succeeds and grammar.is_trusted() and graph.has_no_unused_rule() and not result {
    graph.has_no_underused_rule() and graph.has_no_alias()
  }

  rules = grammar.rules()
  for at, rule in rules {
    invariant if grammar.is_trusted() {
      every done in rules[..at] { not graph.is_underused(done) and not graph.has_alias(done) }
    }

    if rule != top and (grammar.uses(rule) < 2 or only_node(edit grammar, rule) is not none) {
      return true
    }
  }

  prove every rule: Rule {
    if grammar.is_trusted()
        and graph.has_no_unused_rule()
        and graph.rules.has(rule)
        and rule != top {
      rules.has(rule)
    }
  }

  false
}

fn rules_by_length(edit grammar: Grammar) -> List<(Size, Rule)> {
  claim if succeeds { grammar.only_read_since(old grammar) }

  var rules = List<(Size, Rule)>()
  for rule in grammar.rules() { rules.push((grammar.length(:rule(rule)), rule)) }
  rules.sort_by_int(((length, _)) => length)
  rules
}

// Returns the body of an alias, or none for any other rule.
fn only_node(edit grammar: Grammar, rule: Rule) -> Node? {
  claim if succeeds { grammar.only_read_since(old grammar) }
  claim if succeeds and grammar.has_whole_rule(rule) and result is some(body) {
    grammar.graph.is_alias(rule, body)
  }

  claim if succeeds and grammar.is_trusted() and result is none {
    not grammar.graph.has_alias(rule)
  }

  :node(node) = grammar.first(rule) else return none
  if grammar.last(rule) == :node(node) { node } else { none }
}

fn Editor.replace_aliases_in(edit self, rule: Rule) {
  proved require @is_editable(), not @is_faithful() or @grammar.graph.rules.has(rule)
  claim if succeeds { @follows(old self) and @is_editable() }

  var link = @grammar.first(rule)
  while link is :node(node) {
    if @grammar.symbol(node) is :rule(inner) and only_node(edit @grammar, inner) is some(body) {
      @replace_alias(node, inner, body)  // Its symbol may be an alias too.
    } else {
      link = @grammar.next(node)
    }
  }
}

fn Editor.replace_alias(edit self, node: Node, alias: Rule, body: Node) {
  spec was = old @grammar.graph
  proved require @is_editable()
  proved require if @is_faithful() {
    was.symbols.get(node) == :rule(alias) and was.is_alias(alias, body)
  }

  claim if succeeds { @follows(old self) and @is_editable() }
  claim if succeeds and @is_faithful() { @grammar.graph.symbols.has(node) }

  proof if @is_faithful() { neighbors(was, @grammar.meaning, :end(alias)) }

  symbol = @grammar.symbol(body)
  @rewrite(node, symbol)
  proof if @is_faithful() {
    an_alias_means_its_symbol(was, @grammar.meaning, node, alias, body, symbol)
    shortcuts.an_edit_keeps_them_right(old @grammar, @grammar)
  }

  prove @follows(old self)
  if @grammar.uses(alias) == 0 { @free_alias(alias, body) }
}

fn Editor.free_alias(edit self, alias: Rule, body: Node) {
  spec was = old @grammar.graph
  proved require @is_whole()
  proved require if @is_faithful() {
    was.rules.has(alias) and alias != top and was.is_alias(alias, body) and was.uses(alias) == 0
  }

  claim if succeeds {
    @follows(old self) and identical(@grammar.graph, was.without_node(body).without_rule(alias))
  }

  proof if @is_faithful() { an_unused_alias_can_go(was, @grammar.meaning, alias, body) }

  free_node(edit @grammar, body)
  spec bypassed = @grammar
  @grammar.free_rule(alias)
  proof if @is_faithful() { shortcuts.an_edit_keeps_them_right(bypassed, @grammar) }
}
