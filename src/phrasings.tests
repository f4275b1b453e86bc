// Phrases a record as a designer might, with any synonym and any of README.md's constructions. It
// uses neither the parser nor the writer, so it says what a text means without asking them.

import random
import ./parser { parse }
import ./random_cards { pick, random_card }
import ./record { Ability, Action, Card, Clause, Condition, Target }
import ./samples { skirmish }
import ./terms { Terms }
import ./tokens { Span }

// Returns the text in pieces, each of which is a term, a mark or one of the grammar's phrases.
pub fn phrase_card(game: Terms, card: Card, seed: Int) -> List<Text> {
  var designer = Designer { game, rng: random.new(seed) }
  for ability in card.abilities {
    designer.ability(ability)
    designer.say(["\n", "\r\n\r\n", "\u{2029}"])
  }

  designer.pieces
}

// Returns an ability's text with a colon after the costs of one clause, and that sentence's place.
pub fn phrase_with_colon(game: Terms, ability: Ability, colon_at: Int, seed: Int) -> (Text, Span) {
  var designer = Designer { game, rng: random.new(seed) }, span = Span { start: 0, end: 0 }
  if ability.trigger is some(trigger) { designer.leading_trigger(trigger) }
  for at, clause in ability.clauses {
    if at > 0 { designer.say(sentence_breaks) }
    start = designer.pieces.sum(piece => piece.size + 1)
    designer.clause(clause, false, if at == colon_at { [":"] } else { cost_ends })
    if at == colon_at { span = Span { start, end: designer.pieces.join(" ").size } }
    designer.otherwise(clause)
  }

  (designer.pieces.join(" "), span)
}

type Designer {
  game: read Terms,
  rng: random.Rng,
  pieces: List<Text> = [],
  chosen: List<Chosen> = [],  // These are the current ability's selections.
}

// The sample game's only nested noun is the "unit" of "friendly unit" and "enemy unit".
data Chosen {
  noun: Text,
  is_group: Bool,
  says_each: Bool,
  is_called_unit: Bool,
  counts: List<Int> = [],  // Later conditions count this many of its noun. Any mass is 1.
}

fn Chosen.is_called(self, noun: Str) -> Bool {
  @noun == noun or (noun == "unit" and @is_called_unit)
}

fn Designer.say(edit self, choices: [Text]) {
  piece = pick(edit @rng, choices)
  if not piece.is_empty() {
    @pieces.push(if @rng.chance(0.1) { piece.upper_ascii() } else { piece })
  }
}

fn spellings(name: Text, short: Text?, synonyms: List<Text>) -> List<Text> {
  [name, short else name] + synonyms
}

const cost_ends: List<Text> = ["to", "→", "->", ". If you do,"]
const sentence_breaks: List<Text> = [".", ". Then", ". Then,"]

// Whether all that an ability has is one effect, with or without "you may".
pub fn is_lone_effect(ability: Ability) -> Bool {
  ability.clauses is [Clause { conditions: [], costs: [], effects: [_], otherwise: none, .. }]
}

fn Designer.ability(edit self, ability: Ability) {
  @chosen.clear()
  is_trailing = is_lone_effect(ability) and match ability.trigger {
    some(:event(event)) => event.subject is :this
    else => @rng.chance(0.5)
  }

  if ability.trigger is some(trigger) and not is_trailing { @leading_trigger(trigger) }
  for at, clause in ability.clauses {
    is_bare_choice = clause.choice is not none and not clause.has_lead_in()
    can_join = at > 0
      and ability.clauses[at - 1].is_plain()
      and not @looks_ahead(clause)
      and not is_bare_choice
    is_joined = can_join and @rng.chance(0.5)
    if at > 0 {
      @say(if is_joined { [", then", ";", "and then"] } else { sentence_breaks })
    }

    @clause(
      clause,
      is_joined,
      if ability.clauses.size == 1 and clause.otherwise is none {
        cost_ends + [":"]
      } else {
        cost_ends
      },
    )
    @otherwise(clause)
  }

  if ability.trigger is some(trigger) and is_trailing { @trigger(trigger, ["when", "whenever"]) }
  @say([".", ""])
}

fn Designer.leading_trigger(edit self, trigger: record.Trigger) {
  label = match trigger {
    :phase(phase) => @game.phases.first_where(each => each.name == phase.name)?.label
    :event(event) if event.subject is :this =>
      @game.events.first_where(each => each.name == event.name)?.label
    :event(_) => none
  }

  if label is some(word) and @rng.chance(0.3) { return @say(["{word}:"]) }
  @trigger(trigger, ["when", "whenever", "each time", "every time"])
  @say([",", ":", ""])
}

fn Designer.trigger(edit self, trigger: record.Trigger, openings: [Text]) {
  match trigger {
    :phase(named) => {
      phase = @game.phases.first_where(each => each.name == named.name) else panic("no such phase")
      @say(["at"])
      @say(spellings(phase.name, none, phase.synonyms))
    }
    :event(named) => {
      event = @game.events.first_where(each => each.name == named.name) else panic("no such event")
      @say(openings)
      @target(named.subject)
      @say(spellings(event.name, none, event.synonyms))
    }
  }
}

fn Designer.looks_ahead(self, clause: Clause) -> Bool {
  clause.conditions.any(condition => {
    condition is :state(state) and state.subject is :earlier(meant) and meant.id > @chosen.size
  })
}

// Whether "other" in one could set aside what the other has. An ally or an enemy may be written as
// a unit, and reordering.tests tries it both ways.
fn order_matters(effect: Action, conditions: [Condition]) -> Bool {
  effect.targets().any(target => conditions.any(condition => {
    (:chosen(selection), :count(tally)) = (target, condition) else return false
    nouns = [selection.noun, tally.noun].sorted()
    (selection.is_other or tally.is_other)
      and (nouns[0] == nouns[1] or (nouns[0] is "ally" | "enemy" and nouns[1] == "unit"))
  }))
}

fn Designer.clause(edit self, clause: Clause, is_joined: Bool, after_costs: [Text]) {
  can_trail = not is_joined
    and clause.costs.is_empty()
    and clause.effects.size == 1
    and not order_matters(clause.effects[0], clause.conditions)
  is_trailing = @looks_ahead(clause) or (can_trail and @rng.chance(0.5))
  if not is_trailing { @conditions(clause.conditions, [",", ", then", ""]) }
  if clause.is_optional { @say(["you may", "may"]) }
  if not clause.costs.is_empty() {
    @actions(clause.costs, [])
    @say(after_costs)
  }

  if clause.choice is some(choice) { @choice(choice) }
  @actions(clause.effects, [
    ", then",
    "and then",
    ";",
    if clause.is_plain() { "." } else { "then" },
  ])
  if is_trailing { @conditions(clause.conditions, [""]) }
}

fn Designer.otherwise(edit self, clause: Clause) {
  outcome = clause.otherwise else return
  openings: List<Text> = [
    "Otherwise,", "Otherwise", "If you don't,", "If you don’t,", "If you do not,",
  ]
  @say(["."])
  @say(if clause.conditions.is_empty() { openings[..] } else { openings[..2] })
  if outcome.choice is some(choice) { @choice(choice) }
  @actions(outcome.effects, [", then", "and then", ";"])
}

fn Designer.choice(edit self, choice: record.Choice) {
  is_menu = choice.options.any(option => option.effects.size > 1) or @rng.chance(0.2)
  first_or = @rng.between(1, choice.options.size - 1)
  @say(if is_menu { ["choose one:"] } else { ["either", ""] })
  for at, option in choice.options {
    if at == 0 {} else if is_menu {
      @say(if at == choice.options.size - 1 { ["; or"] } else { ["; or", ";"] })
    } else {
      @say(if at < first_or { [","] } else { ["or", ", or"] })
    }

    if at > 0 and differ_in_last_target(choice.options[at - 1], option) and @rng.chance(0.7) {
      @last_target(option.effects[0].targets())
    } else {
      @actions(option.effects, [", then", "and then", "then"])
    }
  }
}

// The other targets have their ids, but aren't written, so nothing calls them by a noun.
fn Designer.last_target(edit self, targets: [Target]) {
  for _ in 0..targets[..targets.size - 1].count(target => target is :chosen(_)) {
    @chosen.push(Chosen { noun: "", is_group: false, says_each: false, is_called_unit: false })
  }

  @target(targets[targets.size - 1])
}

fn without_id(target: Target) -> Target {
  if target is :chosen(selection) {
    :chosen(record.Selection { ..selection, id: 0 })
  } else {
    target
  }
}

// Whether the second option can be just a target.
pub fn differ_in_last_target(first: record.Option, second: record.Option) -> Bool {
  ([one], [other]) = (first.effects[..], second.effects[..]) else return false
  targets = one.targets()

  // No words can point at a target that's repeated without being written.
  if other.object is some(object)
      and object is :chosen(_)
      and other.targets().has(object.referent()) {
    return false
  }

  one.verb == other.verb
    and not targets.is_empty()
    and one.complements.map(each => each.preposition)
      == other.complements.map(each => each.preposition)
    and targets[..targets.size - 1].map(without_id)
      == other.targets()[..targets.size - 1].map(without_id)
}

fn Designer.asks_about_group(self, condition: Condition) -> Bool {
  condition is :state(state) and state.subject is :earlier(meant) and @chosen[meant.id - 1].is_group
}

fn Designer.conditions(edit self, conditions: [Condition], endings: [Text]) {
  if conditions.is_empty() { return }

  is_unless = conditions is [only] and not @asks_about_group(only) and @rng.chance(0.5)
  for at, condition in conditions {
    @say(if is_unless { ["unless"] } else if at == 0 { ["if"] } else { ["and", "and if", ", and"] })
    match condition {
      :count(tally) => @tally(tally, is_unless)
      :state(state) => {
        @target(state.subject)
        @say(
          if state.is_negated == is_unless { ["is", "are"] } else { ["is not", "isn’t", "aren't"] }
        )
        @adjectives([state.adjective])
      }
    }
  }

  @say(endings)
}

fn Designer.tally(edit self, tally: record.Tally, is_unless: Bool) {
  relation =
    @game.relations.first_where(each => each.name == tally.relation) else panic("no such relation")
  @say(["you"])
  @say(spellings(relation.name, relation.short, relation.synonyms))

  // The bound divides the counts that are above `line` from the rest.
  (line, is_above) = match tally.bound {
    :at_least(amount) => (Int(amount.count) - 1, true)
    :at_most(amount) => (Int(amount.count), false)
    :no => (0, false)
  }

  low = @number(line)
  var ways: List<Text> = ["at most {low}", "no more than {low}", "{low} or fewer", "{low} or less"]
  if line == 0 { ways.append(["no", low]) }
  if is_above != is_unless { ways = ["more than {low}"] }
  if line.checked_add(1) is some(next) {
    high = @number(next)
    ways.append(
      if is_above != is_unless {
        [high, "{next}+", "{high} or more", "at least {high}", if next == 1 { "a" } else { high }]
      } else {
        ["fewer than {high}", "less than {high}"]
      }
    )
  }

  @say(ways)
  if tally.is_other { @say(["other"]) }
  @adjectives(tally.adjectives)
  is_called_unit = @noun(tally.noun, is_plural: true)

  if tally.bound is :at_least(amount) | :at_most(amount) {
    count = if @game.noun(tally.noun)?.plural is none { 1 } else { amount.count }
    for edit chosen in @chosen {
      if chosen.noun == tally.noun or (chosen.noun == "unit" and is_called_unit) {
        chosen.counts.push(count)
      }
    }
  }
}

fn Designer.actions(edit self, actions: [Action], thens: List<Text>) {
  for at, action in actions {
    verb = @game.verb(action.verb) else panic("no such verb")
    can_share = at > 0 and actions[at - 1].verb == verb.name and action.object is not none
    if can_share and verb.prepositions.is_empty() and @rng.chance(0.5) {
      @say(["and", ","])
    } else {
      if at > 0 { @say(thens + ["and", ",", "&", ", and"]) }
      @say(spellings(verb.name, verb.short, verb.synonyms))
    }

    if action.object is some(object) { @target(object) }
    for complement in action.complements {
      @say(verb.prepositions.filter(each => each.name == complement.preposition)[0].spellings())
      @target(complement.target)
    }
  }
}

fn Designer.target(edit self, target: Target) {
  match target {
    :this => @say(["this", "this card", "this unit"])
    :place(named) => {
      place = @game.places.first_where(each => each.name == named.name) else panic("no such place")
      @say(spellings(place.name, place.short, place.synonyms))
    }
    :chosen(selection) => @selection(selection)
    :earlier(reference) => @reference(reference.id - 1)
  }
}

fn Designer.selection(edit self, selection: record.Selection) {
  says_all = @rng.chance(0.5)
  (ways, is_plural): (List<Text>, Bool) = match selection.quantity {
    :exactly(amount) if amount.count == 1 => (["a", "an", "one", "1"], false)
    :exactly(amount) => ([@number(amount.count)], true)
    :up_to(amount) => (["up to {@number(amount.count)}"], amount.count > 1)
    :each => if says_all { (["all"], true) } else { (["each", "every"], false) }
  }

  if selection.quantity == record.just_one and @rng.chance(0.4) {
    @say([if selection.is_other { "another" } else { "target" }])
  } else {
    @say(ways)
    if selection.is_other { @say(["other"]) }
    if selection.quantity is not :each { @say(["", "", "target"]) }
  }

  @adjectives(selection.adjectives)
  is_called_unit = @noun(selection.noun, is_plural)
  is_mass = @game.noun(selection.noun)?.plural is none
  is_group = not is_mass and (is_plural or selection.quantity is :each)
  says_each = is_group and not is_plural
  @chosen.push(Chosen { noun: selection.noun, is_group, says_each, is_called_unit })
}

// "It" and "them" are left to pronoun_model.tests.
fn Designer.reference(edit self, index: Int) {
  meant = copy @chosen[index]
  alike = @chosen.map(other => other.is_group == meant.is_group and other.is_called(meant.noun))
  has_rival = @chosen.any(other => {
    other.is_called(meant.noun)
      and if meant.is_group { not other.is_group } else { other.says_each }
  })

  position = alike[..=index].count(is_alike => is_alike)
  ordinal = ["first", "2nd", "third"].get(position - 1) else "{position}th"
  is_counted = meant.counts.any(count => meant.is_group or count == 1)
  if alike.count(is_alike => is_alike) == 1 and not has_rival and not is_counted {
    // "VP" is its own plural, so "the VP" could be either of "1 VP" and "all VP".
    says_number = meant.noun != "victory point"
      or (@chosen.count(each => each.noun == meant.noun) == 1 and meant.counts.is_empty())
    the: List<Text> = if says_number { ["the"] } else { [] }
    @say(the + if meant.is_group { ["those", "these"] } else { ["that"] })
  } else {
    @say(["the {ordinal} {if meant.is_group { "group of" } else { "single" }}"])
  }

  if @noun(meant.noun, meant.is_group) { @chosen[index].is_called_unit = true }
}

fn Designer.adjectives(edit self, names: [Text]) {
  var adjectives = @game.adjectives.filter(adjective => names.has(adjective.name))
  @rng.shuffle(edit adjectives)
  for each in adjectives { @say(spellings(each.name, each.short, each.synonyms)) }
}

// Returns whether the words call it a unit.
fn Designer.noun(edit self, name: Str, is_plural: Bool) -> Bool {
  noun = @game.noun(name) else panic("no such noun")
  forms = pick(edit @rng, noun.forms())
  @say([if is_plural { forms.plural else forms.name } else { forms.name }])
  forms.name.ends_with("unit")
}

fn Designer.number(edit self, number: Int) -> Text {
  words: List<Text> = ["zero", "one", "two", "three"]
  if @rng.chance(0.5) and words.get(number) is some(word) { word } else { "{number}" }
}

test "every trigger, condition, cost and target reaches the record, in any phrasing" (seed: u32) {
  game = skirmish()
  for round in Int(seed) * 10..Int(seed) * 10 + 10 {
    card = random_card(game.terms, round)
    text = phrase_card(game.terms, card, round).join(" ")
    expect (text, parse(game, text)) == (text, card)
  }
}
