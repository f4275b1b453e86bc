// Reads the phrases that say what an action, an event or a condition applies to.

part of parser

const determiners: [Str] = [
  "a", "all", "an", "another", "each", "every", "it", "target", "that", "the", "them", "these",
  "this", "those", "up to",
]

const unclear_target =
  "may or may not limit this to what was chosen earlier, so write \"those\" and "
    + "the plural if just that is meant, or else leave the word out"

fn Parser.sees_target(self, after: Size = 0) -> Bool {
  next = @input.upcoming().get(after) else return false
  @input.sees_any(determiners, after)
    or numbers.is_number(next.key)
    or @vocabulary.longest_match(@input.upcoming()[after..], [:verb, :place])?.class == :place
}

fn Parser.target(edit self, slot: Slot) -> Target {
  claim if succeeds {
    every Parser.settle returned meant { result == meant.target }
  }

  start = @input.position
  (target, mention) = if @back_reference() is some(reference) {
    meant = @settle(reference, @input.span_from(start), slot)
    (meant.target, meant)
  } else {
    @new_target()
  }

  @fill(slot, mention, @input.span_from(start))
  @context.add(mention.called(@nouns_since(start)))
  target
}

fn Parser.nouns_since(self, start: Size) -> List<Text> {
  @vocabulary.nouns_in(@input.keys_from(start))
}

// Checks that a target suits its slot, and remembers where it first appears.
fn Parser.fill(edit self, slot: Slot, mention: Mention, span: Span) {
  @check_fit(span, mention.kind, slot)
  _ = @first_spans.get_or_insert(mention.target, span)
}

fn Parser.check_fit(self, span: Span, kind: Str, slot: Slot) {
  if slot.accepts.has(kind) { return }

  accepted = slot.accepts.join(", ")
  fail @input.reject_span(span, "can't go with \"{slot.word}\", which takes: {accepted}")
}

fn Parser.new_target(edit self) -> (Target, Mention) {
  if @named_target() is some(mention) { return (mention.target, mention) }

  says_each = @input.sees_any(["each", "every"])
  (selection, noun) = @selection()
  (:chosen(selection), Mention.of_selection(selection, noun, says_each))
}

// Reads "this" or a place.
fn Parser.named_target(edit self) -> Mention? {
  if @input.eat("this") {
    found = @vocabulary.longest_match(@input.upcoming(), [:noun])
    if found is some(noun) and @vocabulary.terms.nouns[noun.index].can_be_this {
      @input.skip(noun.size)
    }

    return this_mention
  }

  index = try @eat_term(:place)
  Mention.of_place(@vocabulary.terms.places[index].name, @vocabulary)
}

fn Parser.selection(edit self) -> (record.Selection, read Noun) {
  start = @input.position
  is_another = @input.sees("another")
  is_all = @input.sees("all")
  quantity = @quantity()
  is_other = is_another or @input.eat("other")
  if quantity is :each { @input.refuse_any(["target"], unclear_target) }
  _ = @input.eat("target")
  (phrase, noun) = @noun_phrase()

  // "Draw 2 card" has a slip in the number or in the noun, and there's no telling which.
  needs_plural = if quantity is :each { is_all } else { quantity.is_plural() }
  if not (if needs_plural { phrase.can_be_plural } else { phrase.can_be_singular }) {
    fail @input.reject(start, "mixes singular and plural")
  }

  @noun_uses.push(NounUse(noun, @nouns_since(start), is_other))
  @selection_count += 1
  selection = record.Selection {
    id: @selection_count,
    quantity,
    is_other,
    adjectives: phrase.adjectives,
    noun: phrase.noun,
  }

  (selection, noun)
}

fn Parser.quantity(edit self) -> record.Quantity {
  if @input.eat_any(["a", "an", "another"]) or @input.sees("target") { return record.just_one }
  if @input.eat_any(["each", "every", "all"]) { return :each }

  start = @input.position
  is_limit = @input.eat("up to")
  number = @input.eat_number(numbers.read_cardinal)
    else fail @input.expected(if is_limit { "a number" } else { "a target" })

  amount = Amount { count: Count.of(number) else fail @input.reject(start, "selects nothing") }
  if is_limit { :up_to(amount) } else { :exactly(amount) }
}

fn Parser.noun_phrase(edit self) -> (NounPhrase, read Noun) {
  var indexes = List<Size>()
  while @eat_term(:adjective, rival: :noun) is some(index) { indexes.push_unique(index) }

  start = @input.position
  noun_index = @eat_term(:noun) else fail @input.expected("a noun")
  noun = @vocabulary.terms.nouns[noun_index]
  written = @input.keys_from(start)
  phrase = NounPhrase {
    adjectives: indexes.sorted().map(index => @vocabulary.terms.adjectives[index].name),
    noun: noun.name,
    can_be_singular: noun.forms().any(form => tokens.keys(form.name) == written),
    can_be_plural: noun.forms().any(form => tokens.keys(form.plural else form.name) == written),
  }

  (phrase, noun)
}
