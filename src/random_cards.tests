// Makes valid records at random, straight from a game's terms and without the parser or the writer.

import random
import ./record {
  Ability, Action, Amount, Card, Choice, Clause, Condition, Named, Option, Outcome, Target,
}
import ./samples { skirmish }
import ./terms { Terms }

// Each list of the game's, and each list of what a term applies to, needs at least one entry.
pub fn random_card(game: Terms, seed: Int) -> Card {
  var dealer = Dealer { game, rng: random.new(seed), nouns: [] }
  count = dealer.rng.between(1, 2)
  Card { abilities: List.filled_by(count, _ => dealer.ability()) }
}

// `nouns` has the noun of each selection so far in the current ability, or none if it's out of
// reach.
type Dealer { game: read Terms, rng: random.Rng, nouns: List<Text?> }

pub fn pick<T: Copy>(edit rng: random.Rng, items: [T]) -> T { items[rng.below(items.size)] }

fn Dealer.ability(edit self) -> Ability {
  @nouns.clear()
  var ability = Ability { trigger: @trigger(), clauses: [] }
  for _ in 0..@rng.between(1, 3) {
    start = @nouns.size
    var clause = @clause()

    // Two plain clauses in a row would be one clause.
    if clause.is_plain() and ability.clauses.last()?.is_plain() == true {
      clause.is_optional = true
    }

    if clause.conditions.is_empty() == (clause.is_optional or not clause.costs.is_empty())
        and @rng.chance(0.4) {
      @forget(start, clause.conditions)
      otherwise_start = @nouns.size
      clause.otherwise = @outcome()
      @forget(otherwise_start, [])
    }

    ability.clauses.push(clause)
  }

  ability
}

// Stops using the selections from the index `start` on, unless one of these conditions asks about
// them.
fn Dealer.forget(edit self, start: Size, conditions: [Condition]) {
  for at in start..@nouns.size {
    subject: Target = :earlier(record.Reference { id: at + 1 })
    if not conditions.any(each => each is :state(state) and state.subject == subject) {
      @nouns[at] = none
    }
  }
}

fn Dealer.outcome(edit self) -> Outcome {
  if @rng.chance(0.75) { return Outcome { effects: @actions(@rng.between(1, 4)) } }

  most_effects = pick(edit @rng, [1, 1, 3])
  are_alike = @rng.chance(0.3)
  var options = List<Option>()
  for _ in 0..@rng.between(2, 4) {
    start = @nouns.size
    effects = if are_alike and options.last()?.effects is some([previous]) {
      [@with_other_last_target(previous)]
    } else if options.last()?.effects is some([previous]) and @rng.chance(0.4) {
      [@action_like(previous)]
    } else {
      @actions(@rng.between(1, most_effects))
    }

    options.push(Option { effects })
    @forget(start, [])
  }

  Outcome { choice: Choice { options } }
}

fn Dealer.actions(edit self, count: Int) -> List<Action> { List.filled_by(count, _ => @action()) }

fn Dealer.trigger(edit self) -> record.Trigger? {
  match @rng.below(4) {
    0 => none
    1 => :phase(Named { name: pick(edit @rng, @game.phases).name })
    else => {
      event = pick(edit @rng, @game.events)
      :event(record.Occurrence {
        name: event.name,
        subject: @target(event.subjects, record.just_one),
      })
    }
  }
}

fn Dealer.clause(edit self) -> Clause {
  is_optional = @rng.chance(0.3)
  condition_count = @rng.below(3)

  // These conditions may ask about the effect's own targets.
  if @rng.chance(0.2) {
    effect = @action()
    return Clause {
      conditions: List.filled_by(condition_count, _ => @condition()),
      is_optional,
      effects: [effect],
    }
  }

  cost_count = @rng.below(3)
  conditions = List.filled_by(condition_count, _ => @condition())
  costs = @actions(cost_count)
  outcome = @outcome()
  Clause { conditions, is_optional, costs, effects: outcome.effects, choice: outcome.choice }
}

fn Dealer.condition(edit self) -> Condition {
  adjective = pick(edit @rng, @game.adjectives)
  kind = pick(edit @rng, adjective.describes)
  if @known_target(kind) is some(subject) {
    return :state(record.State { subject, adjective: adjective.name, is_negated: @rng.chance(0.5) })
  }

  relation = pick(edit @rng, @game.relations)
  noun = pick(edit @rng, relation.objects)
  bounds: List<record.Bound> = [:at_least(@amount()), :at_most(@amount()), :no]
  bound = pick(edit @rng, bounds)
  :count(record.Tally {
    relation: relation.name,
    bound,
    is_other: @rng.chance(0.2),
    adjectives: @adjectives(noun),
    noun,
  })
}

fn Dealer.action(edit self) -> Action { @action_with(pick(edit @rng, @game.verbs), none) }

// This has the same verb. If that has a preposition, it has the same words for its object too.
fn Dealer.action_like(edit self, previous: Action) -> Action {
  var object = if previous.complements.is_empty() { none } else { copy previous.object }
  if edit object is some(:chosen(selection)) {
    @nouns.push(selection.noun)
    selection.id = @nouns.size
  }

  @action_with(copy @game.verb(previous.verb) else panic("no such verb"), object)
}

// The targets before the last have the same words, and are chosen afresh.
fn Dealer.with_other_last_target(edit self, previous: Action) -> Action {
  verb = copy @game.verb(previous.verb) else panic("no such verb")
  last = previous.complements.last() else return Action {
    verb: verb.name,
    object: if previous.object is none { none } else { @any_target(verb.objects) },
  }

  var action = copy previous, new_ids = Map<Int, Int>()
  if edit action.object is some(object) { @choose_afresh(edit object, edit new_ids) }
  shared_count = action.complements.size - 1
  for edit complement in action.complements[..shared_count] {
    @choose_afresh(edit complement.target, edit new_ids)
  }

  preposition = verb.prepositions.filter(each => each.name == last.preposition)[0]
  action.complements[shared_count].target = @any_target(preposition.objects)
  action
}

fn Dealer.choose_afresh(edit self, edit target: Target, edit new_ids: Map<Int, Int>) {
  match edit target {
    :chosen(selection) => {
      @nouns.push(selection.noun)
      new_ids[selection.id] = @nouns.size
      selection.id = @nouns.size
    }
    :earlier(reference) => if new_ids.get(reference.id) is some(id) { reference.id = id }
    :this | :place(_) => {}
  }
}

fn Dealer.action_with(edit self, verb: terms.Verb, object: Target?) -> Action {
  var action = Action { verb: verb.name }
  if not verb.objects.is_empty() { action.object = object else @any_target(verb.objects) }
  for preposition in verb.prepositions {
    if preposition.is_optional and @rng.chance(0.5) { continue }
    target = @any_target(preposition.objects)
    action.complements.push(record.Complement { preposition: preposition.name, target })
  }

  action
}

fn Dealer.any_target(edit self, kinds: [Text]) -> Target {
  quantities: List<record.Quantity> = [
    record.just_one,
    :exactly(@amount()),
    :up_to(@amount()),
    :each,
  ]
  quantity = pick(edit @rng, quantities)
  @target(kinds, quantity)
}

fn Dealer.target(edit self, kinds: [Text], quantity: record.Quantity) -> Target {
  kind = pick(edit @rng, kinds)
  if @known_target(kind) is some(known) and (known is not :earlier(_) or @rng.chance(0.5)) {
    return known
  }

  @nouns.push(kind)
  :chosen(record.Selection {
    id: @nouns.size,
    quantity,
    is_other: @rng.chance(0.2),
    adjectives: @adjectives(kind),
    noun: kind,
  })
}

// Returns a target of this kind that needs no new selection.
fn Dealer.known_target(edit self, kind: Str) -> Target? {
  if kind == "this" { return :this }
  if @game.places.any(place => place.name == kind) { return :place(Named { name: kind }) }

  ids = List.filled_by(@nouns.size, index => index + 1).filter(id => @nouns[id - 1] == kind)
  :earlier(record.Reference { id: try @rng.choice(ids) })
}

fn Dealer.amount(edit self) -> Amount {
  Amount { count: pick(edit @rng, [1, 2, 10, 11, Int.max_value()]) }
}

fn Dealer.adjectives(edit self, noun: Str) -> List<Text> {
  names = @game.adjectives
    .filter(adjective => adjective.describes.has(noun))
    .map(adjective => adjective.name)
  names.filter(_ => @rng.chance(0.25))
}

fn kind_of(choice: Choice?) -> Text {
  if choice is none { "effects" } else { "choice" }
}

test "random cards have every kind of branch" {
  game = skirmish()
  var kinds = Set<Text>()
  for seed in 0..300 {
    for clause in random_card(game.terms, seed).abilities[0].clauses {
      answer = clause.otherwise.map(outcome => kind_of(outcome.choice)) else "nothing"
      kinds.add("{kind_of(clause.choice)}, else {answer}")
    }
  }

  expect kinds.keys().sorted() == [
    "choice, else choice",
    "choice, else effects",
    "choice, else nothing",
    "effects, else choice",
    "effects, else effects",
    "effects, else nothing",
  ]
}
