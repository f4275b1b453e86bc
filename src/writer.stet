// Writes a record in house wording. Both styles have the same structure. They differ in their words
// and marks, and compact wording says a choice's shared words once.

part writer_choices
part writer_targets

import unicode
import ./context { Context }
import ./cursor
import ./mentions { Mention, Pronoun, Slot, this_mention }
import ./noun_uses { Counted }
import ./numbers
import ./parser
import ./record { Ability, Action, Card, Clause, Condition, Target }
import ./terms { Noun }
import ./tokens
import ./vocabulary { Vocabulary }

pub table Style | may: Str   | between_costs: Str | after_costs: Str | between_effects: Str {
  full          | "you may " | " and "            | " to "           | ", then "
  compact       | "may "     | " & "              | " → "            | "; "
}

// Only a record that the parser didn't make, or made with another vocabulary, can be invalid.
pub data InvalidRecord { message: Text }

// Writes each ability on a line of its own.
pub fn write(vocabulary: Vocabulary, card: Card, style: Style) -> Text {
  claim if succeeds { parser.parse(vocabulary, result) == card }

  text = card.abilities.map(ability => write_ability(vocabulary, ability, style)).join("\n")
  read_back = parser.parse(vocabulary, text) catch e {
    reason = match e {
      cursor.Unreadable(unreadable) => unreadable.message
      parser.Ambiguous(ambiguous) => ambiguous.message
    }

    fail InvalidRecord { message: "its wording, \"{text}\", can't be read back: {reason}" }
  }

  if read_back != card {
    fail InvalidRecord { message: "its wording, \"{text}\", reads back as a different record" }
  }

  text
}

// Writes one ability. It doesn't note where branches end, since a target out of reach makes no
// difference to what the others are called, and a use of one is refused when it's read back.
type Writer { vocabulary: read Vocabulary, style: Style, context: Context = Context() }

fn write_ability(vocabulary: Vocabulary, ability: Ability, style: Style) -> Text {
  var writer = Writer { vocabulary, style }, label = "", opening = ""
  if ability.trigger is some(trigger) {
    (wording, short) = writer.trigger(trigger)
    if style is :compact and short is some(word) {
      label = "{word}: "
    } else {
      opening = "{wording}, "
    }
  }

  var sentences = List<Text>()
  for clause in ability.clauses {
    sentences.push(capitalized("{replace(edit opening, "")}{writer.clause(clause)}."))
    if clause.otherwise is some(outcome) {
      answer = if clause.conditions.is_empty() { "If you don't" } else { "Otherwise" }
      sentences.push("{answer}, {writer.outcome(outcome.effects, outcome.choice)}.")
    }
  }

  capitalized(label) + sentences.join(" ")
}

// Returns the trigger in full, and the label that can stand for it.
fn Writer.trigger(edit self, trigger: record.Trigger) -> (Text, Text?) {
  match trigger {
    :phase(named) => {
      phase = @vocabulary.terms.phase(named.name) else fail unknown("phase", named.name)
      ("at {phase.name}", phase.label)
    }
    :event(occurrence) => {
      event = @vocabulary.terms.event(occurrence.name) else fail unknown("event", occurrence.name)

      // "When 1 foe enters" could be taken to rule out two at once.
      subject = @name(occurrence.subject, :full)
      @context.add_trigger_subject(@mention(occurrence.subject).called(@nouns_in(subject)))
      for counted in parser.event_nouns(@vocabulary, event.name) { @context.add_count(counted) }
      ("when {subject} {event.name}", if occurrence.subject is :this { event.label } else { none })
    }
  }
}

fn Writer.clause(edit self, clause: Clause) -> Text {
  if clause.conditions.is_empty() { return @costs_and_effects(clause) }

  // In "destroy an enemy if that enemy is wounded", the condition can't come first.
  looks_ahead = clause.conditions.any(condition => {
    condition is :state(state)
      and state.subject is :earlier(_)
      and @context.find(state.subject) is none
  })

  if looks_ahead {
    actions = @costs_and_effects(clause)
    "{actions} {@conditions(clause.conditions)}"
  } else {
    conditions = @conditions(clause.conditions)
    "{conditions}, {@costs_and_effects(clause)}"
  }
}

fn Writer.costs_and_effects(edit self, clause: Clause) -> Text {
  var text: Text = if clause.is_optional { @style.may } else { "" }
  if not clause.costs.is_empty() {
    start = @context.position()
    costs = clause.costs.map(cost => @action(cost))
    @context.end_lead_in(start)
    text += costs.join(@style.between_costs) + @style.after_costs
  }

  text + @outcome(clause.effects, clause.choice)
}

fn Writer.outcome(edit self, effects: [Action], choice: record.Choice?) -> Text {
  if choice is some(offered) { @choice(offered) } else { @effects(effects, @style.between_effects) }
}

fn Writer.effects(edit self, effects: [Action], separator: Str) -> Text {
  effects.map(effect => @action(effect)).join(separator)
}

fn Writer.choice(edit self, choice: record.Choice) -> Text {
  var options = if @effects_to_shorten(choice) is some(effects) {
    @shortened(effects)
  } else {
    choice.options.map(option => @effects(option.effects, ", then "))
  }

  if options.size < 2 {
    fail InvalidRecord { message: "a choice needs two or more options" }
  }

  options[options.size - 1].insert(0, "or ")
  if choice.options.any(option => option.effects.size > 1) {
    "choose one: {options.join("; ")}"
  } else {
    options.join(if options.size == 2 { " " } else { ", " })
  }
}

fn Writer.action(edit self, action: Action) -> Text { @action_and_last_slot(action, []).0 }

// `alternatives` are the targets that later options put in place of its last one, in the same slot.
fn Writer.action_and_last_slot(edit self, action: Action, alternatives: [Target]) -> (Text, Slot?) {
  verb = @vocabulary.terms.verb(action.verb) else fail unknown("verb", action.verb)
  var text = @style.choose(verb.name, verb.short), taken = List<Target>(), last_slot: Slot? = none
  if action.object is some(object) {
    slot = Slot {
      word: verb.name,
      accepts: verb.objects,
      taken: repeats(object, action.complements, alternatives),
    }

    text += " {@target(object, slot)}"
    taken.push(object.referent())
    last_slot = slot
  }

  for at, complement in action.complements {
    preposition = verb.preposition(complement.preposition)
      else fail unknown("preposition", "{verb.name} … {complement.preposition}")
    later = repeats(complement.target, action.complements[at + 1..], alternatives)
    slot = Slot { word: preposition.name, accepts: preposition.objects, taken: copy taken + later }
    text += " {preposition.name} {@target(complement.target, slot)}"
    taken.push(complement.target.referent())
    last_slot = slot
  }

  (text, last_slot)
}

// A target that its verb names again can't be "it", so it counts as taken already. The verb's last
// target doesn't go with its alternatives, but all the others do.
fn repeats(target: Target, later: [record.Complement], alternatives: [Target]) -> List<Target> {
  if later.is_empty() { return [] }
  (later.map(complement => complement.target) + alternatives).filter(other => other == target)
}

fn Writer.conditions(edit self, conditions: [Condition]) -> Text {
  phrases = conditions.map(condition => match condition {
    :count(tally) => @tally(tally)
    :state(state) => @state(state)
  })

  "if {phrases.join(" and ")}"
}

fn Writer.state(edit self, state: record.State) -> Text {
  adjective = @adjective(state.adjective)
  is_plural = @mention(state.subject).number is :plural
  start = @context.position()
  subject = @target(state.subject, Slot { word: adjective.name, accepts: adjective.describes })
  @context.end_lead_in(start)
  opening = if subject == "them" {
    "they are"
  } else if is_plural {
    "{subject} are"
  } else {
    "{subject} is"
  }

  "{opening}{if state.is_negated { " not" } else { "" }} {@style.choose(adjective.name, adjective.short)}"
}

fn Writer.tally(edit self, tally: record.Tally) -> Text {
  relation =
    @vocabulary.terms.relation(tally.relation) else fail unknown("relation", tally.relation)
  things = @things(tally.is_other, tally.adjectives, tally.noun)
  counted = things.bounded(tally.bound, @style)
  @context.add_count(Counted(things.noun, @nouns_in(counted), tally.is_other, tally.bound))
  "you {@style.choose(relation.name, relation.short)} {counted}"
}

fn Style.choose(self, name: Str, short: Text?) -> Text {
  if self is :compact and short is some(abbreviation) { abbreviation } else { name }
}

fn unknown(what: Str, name: Str) -> InvalidRecord {
  InvalidRecord { message: "the vocabulary has no {what} \"{name}\"" }
}

fn capitalized(text: Str) -> Text {
  (first, size) = text.decode_char(0) else return ""
  capital = unicode.title_char(first)

  // The capital of a dotless ı is I, which would read back as a different word.
  if unicode.fold_char(capital) != unicode.fold_char(first) { return text }
  "{capital}{text[size..]}"
}
