// Reads a card's text into records, by recursive descent. README.md describes the grammar.

part parser_choices
part parser_conditions
part parser_events
part parser_explanations
part parser_otherwise
part parser_references
part parser_reordering
part parser_sentences
part parser_targets

import ./context { Context, Doubt, asks_about }
import ./cursor { Cursor }
import ./mentions { Mention, NounPhrase, Number, Pronoun, Rank, Slot, this_mention }
import ./noun_uses { Counted, NounUse }
import ./numbers
import ./record {
  Ability, Action, Amount, Bound, Card, Choice, Clause, Condition, Count, Named, Option, Outcome,
  Target,
}
import ./terms { Noun, Preposition, Verb, WordClass }
import ./tokens { Span }
import ./vocabulary { Vocabulary }

// Reads one ability.
type Parser {
  vocabulary: read Vocabulary,
  input: Cursor,
  selection_count: Size = 0,
  context: Context = Context(),
  first_spans: Map<Target, Span> = Map(),  // This is where each target first appears.
  noun_uses: List<NounUse> = [],           // These are in the order that they're read.
}
  claim every method { @input.text == old @input.text }
  claim every method {
    every id in old @context.out_of_reach { @context.out_of_reach.has(id) }
  }

  // Those that are left out can't fail.
  claim every method except [
    add_count,
    add_event,
    chosen_afresh,
    eat_list_separator,
    eat_preposition,
    eat_term,
    end_option,
    label,
    named_target,
  ] {
    if fails cursor.Unreadable(refusal) { refusal.span.is_within(@input.text) }
  }

  // No method hides or changes what `settle` finds wrong. Those that are left out never call it.
  claim every method except [
    add_count,
    add_event,
    back_reference,
    check_after_choice,
    chosen_afresh,
    comparison,
    description,
    eat_list_separator,
    eat_preposition,
    eat_term,
    end_ability,
    end_option,
    event_noun,
    fill,
    label,
    leading_trigger,
    named_target,
    new_target,
    next_sentence,
    noun_phrase,
    number,
    occurrence,
    quantity,
    selection,
    tally,
    trailing_trigger,
    trigger,
    trigger_term,
  ] {
    every Parser.settle failed problem { fails told and told == problem }
      and if fails Ambiguous(report) {
        report.readings.size >= 2 and report.span.is_within(@input.text)
      }
  }

// Each line that isn't blank is one ability.
pub fn parse(vocabulary: Vocabulary, text: Str) -> Card {
  // Whatever is found wrong with a pronoun is what the caller is told.
  claim every Parser.settle failed problem { fails told and told == problem }
  claim if fails Ambiguous(report) { report.readings.size >= 2 }

  // A refusal's place can always be cut out of the text.
  claim if fails cursor.Unreadable(refusal) { refusal.span.is_within(text) }
  claim if fails Ambiguous(report) { report.span.is_within(text) }

  var card = Card {}
  for line in tokens.lines(text) {
    var parser = Parser { vocabulary, input: Cursor(text, line) }
    if not parser.input.is_at_end() { card.abilities.push(parser.ability()) }
  }

  card
}

// The verb that was read last, which a target that stands alone can share, as the second does in
// "heal an ally and an enemy" or "deal 2 damage to an enemy or an ally".
data LastVerb {
  verb: read Verb? = none,
  preposition: read Preposition? = none,  // This is the last one that was written, if any was.
  arguments: List<Argument> = [],
}

// One of a verb's targets. `pronoun` is the place of the "it" or "them" that stood for it, if any.
data Argument { target: Target, pronoun: Span? }

// Leaves the action's verb in `last`.
fn Parser.action(edit self, edit last: LastVerb) -> Action {
  _ = @input.eat("you")
  if @sees_choice(after: 0) { @input.refuse_any([choose_one, "either"], misplaced_choice) }
  index = @eat_term(:verb) else fail @expected_term("a verb")
  verb = @vocabulary.terms.verbs[index]
  var action = Action { verb: verb.name }
  last = LastVerb { verb }
  if not verb.objects.is_empty() {
    action.object = @argument(verb.name, verb.objects, edit last.arguments)
  }

  for preposition in verb.prepositions {
    if @eat_preposition(preposition) {
      target = @complement(verb, preposition, edit last.arguments)
      action.complements.push(record.Complement { preposition: preposition.name, target })
      last.preposition = preposition
    } else if not preposition.is_optional {
      fail @input.expected("\"{preposition.name}\" and a target")
    }
  }

  action
}

// Reads the target that follows a preposition.
fn Parser.complement(
  edit self,
  verb: Verb,
  preposition: Preposition,
  edit arguments: List<Argument>,
) -> Target {
  @argument("{verb.name} … {preposition.name}", preposition.objects, edit arguments)
}

// Reads a verb's next target. "It" or "them" is never one of the others, before or after it.
fn Parser.argument(
  edit self,
  word: Str,
  accepts: List<Text>,
  edit earlier: List<Argument>,
) -> Target {
  start = @input.position
  is_pronoun = @input.sees_any(["it", "them", "they"])
  target = @target(Slot { word, accepts, taken: earlier.map(other => other.target) })
  if earlier.first_where(other => other.target == target)?.pronoun is some(span) {
    fail @input.reject_span(
      span,
      "would be the same as another target of its verb, so say which target is meant",
    )
  }

  pronoun: Span? = if is_pronoun { @input.span_from(start) } else { none }
  earlier.push(Argument { target: target.referent(), pronoun })
  target
}

fn Parser.eat_preposition(edit self, preposition: Preposition) -> Bool {
  // Before a verb or a choice, "to" ends a cost.
  if @input.sees("to") and @sees_verb(after: 1) { return false }

  found = @vocabulary.longest_match(@input.upcoming(), [:preposition]) else return false
  keys = @input.upcoming()[..found.size].map(token => token.key)
  if not preposition.spellings().any(text => tokens.keys(text) == keys) { return false }
  if keys == ["to"] and @sees_choice(after: 1) { return false }
  @input.skip(found.size)
  true
}

fn Parser.sees_verb(self, after: Size) -> Bool {
  @vocabulary.longest_match(@input.upcoming()[after..], [:verb, :place])?.class == :verb
}

// Consumes a term of this class, and returns its index. A longer one of the class `rival` stops it.
fn Parser.eat_term(edit self, class: WordClass, rival: WordClass? = none) -> Size? {
  found = try @vocabulary.longest_match(@input.upcoming(), [class, rival else class])
  if found.class != class { return none }
  @input.skip(found.size)
  found.index
}

// Says what's wrong where a term was expected. It may be an "otherwise" or an "if you do" that's
// out of place, or has no comma.
fn Parser.expected_term(self, what: Str) -> cursor.Unreadable {
  complaint: Text = if @input.sees_any(["otherwise", "don't", "do not"]) {
    "can only answer the sentence before its own, so start a new sentence with just \"Otherwise,\" or "
      + "\"If you don't,\". For a condition, write \"unless\""
  } else if @input.sees("do") {
    "can only follow a cost, so start the next sentence with just \"If you do,\" and its comma, and "
      + "don't repeat the cost"
  } else {
    return @input.expected(what)
  }

  @input.reject_span(@input.upcoming()[0].span, complaint)
}
