// Reads conditions. The many ways to compare with a number all become a minimum or a maximum.

part of parser

// Returns no conditions, and consumes nothing, unless the next word is "if" or "unless".
fn Parser.conditions(edit self) -> List<Condition> {
  // Only one can follow "unless", as the opposite of two isn't a list that all have to hold.
  if @input.eat("unless") { return [@condition(is_negated: true)] }
  if not @input.eat("if") { return [] }

  var conditions = List<Condition>()
  loop {
    conditions.push(@condition(is_negated: false))
    if not @input.eat_any([", and if", "and if", ", if", ", and", "and"]) { return conditions }
  }
}

fn Parser.condition(edit self, is_negated: Bool) -> Condition {
  if @input.eat("you") { :count(@tally(is_negated)) } else { :state(@state(is_negated)) }
}

// Reads "it is not wounded".
fn Parser.state(edit self, is_negated: Bool) -> record.State {
  claim if succeeds {
    every Parser.settle returned meant { result.subject == meant.target }
  }

  // A record only says that every one of a group is so, or that none is. The opposite of either is
  // something else, so it's never taken.
  claim if succeeds and is_negated {
    every Parser.settle returned meant { meant.number is not :plural }
  }

  start = @input.position
  reference = @back_reference()
  named = if reference is none { @named_target() } else { none }
  if @input.position == start {
    fail @input.expected("\"you\", \"this\" or an earlier target")
  }

  span = @input.span_from(start)
  nouns = @nouns_since(start)
  if not @input.eat_any(["is", "are"]) { fail @input.expected("\"is\" or \"are\"") }
  has_not = @input.eat("not")
  index = @eat_term(:adjective) else fail @input.expected("an adjective")
  adjective = @vocabulary.terms.adjectives[index]

  // A pronoun is only settled now, since the adjective narrows what it can mean.
  slot = Slot { word: adjective.name, accepts: adjective.describes }
  mention = named else @settle(reference else panic("the subject has no other form"), span, slot)
  @fill(slot, mention, span)
  if is_negated and mention.number is :plural {
    fail @input.reject(
      start,
      "is about a group, so after \"unless\" it could mean all of them or any. Use \"if\", with or "
        + "without \"not\", which asks about every one",
    )
  }

  @context.add_as_lead_in(mention.called(nouns))
  state = record.State {
    subject: mention.target,
    adjective: adjective.name,
    is_negated: has_not != is_negated,
  }

  if not state.is_negated { @context.add_adjective(state.subject, state.adjective) }
  state
}

// Reads "control two or more allies".
fn Parser.tally(edit self, is_negated: Bool) -> record.Tally {
  index = @eat_term(:relation) else fail @expected_term("a relation")
  relation = @vocabulary.terms.relations[index]

  start = @input.position
  is_another = @input.sees("another")
  (comparison, number) = @comparison()
  is_other = is_another or @input.eat("other")
  (phrase, noun) = @noun_phrase()
  @check_fit(@input.span_from(start), phrase.noun, Slot {
    word: relation.name,
    accepts: relation.objects,
  })

  bound = bound_for(if is_negated { comparison.opposite() } else { comparison }, number)
    else fail @input.reject(start, "makes a condition that always holds, or never does")

  tally = record.Tally {
    relation: relation.name,
    bound,
    is_other,
    adjectives: phrase.adjectives,
    noun: phrase.noun,
  }

  @add_count(Counted(noun, @nouns_since(start), is_other, bound))
  tally
}

fn Parser.add_count(edit self, take counted: Counted) {
  @context.add_count(counted)
  @noun_uses.push(take counted.things)
}

type Comparison = at_least | at_most | more_than | fewer_than

fn Comparison.opposite(self) -> Comparison {
  match self {
    :at_least => :fewer_than
    :at_most => :more_than
    :more_than => :at_most
    :fewer_than => :at_least
  }
}

fn Parser.comparison(edit self) -> (Comparison, Int) {
  if @input.eat_any(["a", "an", "another"]) { return (:at_least, 1) }
  if @input.eat("at least") { return (:at_least, @number()) }
  if @input.eat_any(["at most", "no more than"]) { return (:at_most, @number()) }
  if @input.eat("more than") { return (:more_than, @number()) }
  if @input.eat_any(["fewer than", "less than"]) { return (:fewer_than, @number()) }
  if @input.eat("no") { return (:at_most, 0) }
  if @input.eat_number(numbers.read_minimum) is some(minimum) { return (:at_least, minimum) }

  number = @number()
  if @input.eat("or more") { return (:at_least, number) }

  // By the custom of card games, someone who has three allies also "has two allies".
  is_maximum = @input.eat_any(["or fewer", "or less"]) or number == 0
  (if is_maximum { :at_most } else { :at_least }, number)
}

fn Parser.number(edit self) -> Int {
  @input.eat_number(numbers.read_cardinal) else fail @input.expected("a number")
}

// Returns none if every count passes the comparison, or none does.
fn bound_for(comparison: Comparison, number: Int) -> Bound? {
  require number >= 0

  match comparison {
    :at_least => :at_least(Amount { count: try Count.of(number) })
    :more_than => :at_least(Amount { count: try number.checked_add(1) })
    :at_most => at_most(number)
    :fewer_than => at_most(number - 1)
  }
}

fn at_most(maximum: Int) -> Bound? {
  if maximum == 0 { :no } else { :at_most(Amount { count: try Count.of(maximum) }) }
}
