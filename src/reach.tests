// Checks on finished records that no target is used where it may not have been chosen. It follows
// each way that an ability can go, and doesn't ask the parser's notes.

import json
import random
import ./parser { parse }
import ./random_cards { pick, random_card }
import ./record { Action, Card, Choice, Clause, Target }
import ./samples { skirmish }
import ./writer { InvalidRecord, Style, write }

// Adds the ids that these targets choose, and returns whether all that they use was known by then.
fn follow(edit known: Set<Int>, targets: [Target]) -> Bool {
  for target in targets {
    if target is :chosen(selection) { known.add(selection.id) }
    if target is :earlier(reference) and not known.has(reference.id) { return false }
  }

  true
}

fn targets_of(actions: [Action]) -> List<Target> { actions.flat_map(action => action.targets()) }

fn follow_outcome(edit known: Set<Int>, effects: [Action], choice: Choice?) -> Bool {
  for option in choice?.options else [] {
    var inside = copy known
    if not follow(edit inside, targets_of(option.effects)) { return false }
  }

  follow(edit known, targets_of(effects))
}

fn follow_clause(edit known: Set<Int>, clause: Clause) -> Bool {
  var inside = copy known
  if not follow(edit inside, targets_of(clause.costs)) { return false }
  if not follow_outcome(edit inside, clause.effects, clause.choice) { return false }

  for condition in clause.conditions {
    :state(state) = condition else continue
    if not follow(edit inside, [state.subject]) { return false }
    if state.subject is :earlier(asked) { known.add(asked.id) }
  }

  otherwise = clause.otherwise else {
    known = inside
    return true
  }

  inside = copy known
  follow_outcome(edit inside, otherwise.effects, otherwise.choice)
}

fn stays_in_reach(card: Card) -> Bool {
  for ability in card.abilities {
    var known = Set<Int>()
    if ability.trigger is some(:event(event)) { _ = follow(edit known, [event.subject]) }
    for clause in ability.clauses {
      if not follow_clause(edit known, clause) { return false }
    }
  }

  true
}

test "no accepted text points at a target from outside its branch" (seed: u32) {
  game = skirmish()
  pieces: List<Text> = [
    "heal an ally",
    "move an enemy",
    "deal 1 damage to a unit",
    "swap an ally with it",
    "ready it",
    "heal that ally",
    "move that enemy",
    "move the second ally",
    "it",
    "this",
    "an enemy",
    "pass",
  ]
  joins: List<Text> = [
    ". ",
    ". ",
    " or ",
    " or ",
    ", ",
    " to ",
    " and ",
    "; or ",
    ". Choose one: ",
    ". You may ",
    ". Otherwise, ",
    ". If you don't, ",
    " if that enemy is wounded. Otherwise, ",
    ". If it is wounded, ",
  ]

  // Text that's accepted is kept, and added to.
  var rng = random.new(seed), text: Text = pick(edit rng, ["Heal an ally", "Enter: You may pass"])
  for _ in 0..60 {
    var longer = copy text
    for _ in 0..rng.between(1, 2) { longer += pick(edit rng, joins) + pick(edit rng, pieces) }
    card = parse(game, longer) catch _ { continue }
    expect (longer, stays_in_reach(card)) == (longer, true)
    for style in Style.all { expect parse(game, write(game, card, style)) == card }
    text = longer
  }
}

// Points each use of an earlier target at each id in turn.
test "no record is written if it points at a target from outside its branch" {
  game = skirmish()
  marker = `"type":"earlier","id":`
  var refused = 0
  for seed in 0..150 {
    parts = json.encode(random_card(game.terms, seed)).split_text(marker).list()
    for at in 1..parts.size {
      for id in 1..=6 {
        rest = "}{parts[at..].join(marker).cut('}').1 else ""}"
        card = json.decode<Card>("{parts[..at].join(marker)}{marker}{id}{rest}")
        if stays_in_reach(card) { continue }
        for style in Style.all { expect write(game, card, style) fails InvalidRecord { .. } }
        refused += 1
      }
    }
  }

  expect refused > 100
}
