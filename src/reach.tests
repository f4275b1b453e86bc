// A target that a branch chooses can't be used outside that branch.

import json
import random
import ./cursor
import ./parser { parse }
import ./random_cards { pick, random_card }
import ./record { Action, Card, Choice, Clause, Target }
import ./samples { earlier, last_target, phrases, refused_words, skirmish, wordings }
import ./tokens { Span }
import ./writer { InvalidRecord, Style, write }

// Returns whether the text is refused at its last words, because what they fit is out of reach.
fn is_out_of_reach(start: Str, words: Str) -> Bool {
  _ = parse(skirmish(), "{start} {words}") catch cursor.Unreadable(e) {
    return e.span == Span { start: start.size + 1, end: start.size + 1 + words.size }
      and e.message.ends_with("so choose that target in an earlier sentence")
  }

  false
}

test "a target that an option chooses is out of reach everywhere else" {
  (start, words) = each(
    ("When this enters, destroy an enemy or heal", "it"),
    ("Heal an ally or draw a card. Ready", "that ally"),
    ("Heal an ally or ready an ally. Move", "it"),
    ("Heal an ally or draw a card. Move an ally, then ready", "the first ally"),
    ("Pass or heal two allies. If you control an ally, ready", "them"),
  )
  expect is_out_of_reach(start, words)
  expect refused_words("Heal an ally, ready it, or pass") == "it"
  expect refused_words("Heal an ally or pass. If that ally is wounded, pass") == "that ally"
}

test "a target that an otherwise or the sentence before it chooses is out of reach everywhere else" {
  (start, words) = each(
    ("You may exhaust an ally to draw a card. If you don't, heal", "it"),
    ("You may exhaust an ally. If you don't, pass. Heal", "that ally"),
    ("Enter: If you have 3 gold, move an ally. Otherwise, heal", "it"),
    ("If you have 3 or more gold, draw a card. Otherwise, exhaust an enemy. Destroy", "that enemy"),
    ("Swap an ally with an enemy if that enemy is wounded. Otherwise, heal", "that ally"),
  )
  expect is_out_of_reach(start, words)
}

test "a target stays in reach of an otherwise if it's chosen either way" {
  expect last_target(
    each(
      "Destroy an enemy if it is wounded. Otherwise, exhaust it. Move it",
      "Choose an ally, then if this is wounded, move that ally. Otherwise, pass. Heal that ally",
      "You may exhaust an ally. You may pass. If you don't, heal it. Move it",
    )
  ) == earlier(1)
}

test "a target from before a choice stays in reach, as this and places do" {
  expect wordings("Choose an ally. Heal it or move it. Ready it").0
    == "Choose an ally. Heal that ally or move that ally. Ready that ally."
  expect wordings("Exhaust an ally to heal it or move it").0
    == "Exhaust an ally to heal that ally or move that ally."
  expect last_target("You may exhaust an ally. Heal it") == earlier(1)
  expect last_target("Heal this or draw a card. Ready it") == :this
  expect last_target("Search your deck or pass. Shuffle it") is :place(_)
}

test "a target out of reach still fits a pronoun, and keeps its position" {
  expect phrases("Choose an ally. Move an enemy or heal it") == ["that ally", "that enemy"]

  text = "Heal an ally or draw a card. Move an ally, then ready the second ally."
  expect last_target(text) == earlier(3) and wordings(text).0 == text
}

// The rest checks finished records. It follows each way that an ability can go, and doesn't ask the
// parser's notes.

// Adds the ids that these targets choose, and returns whether all that they use was known by then.
fn follow(edit known: Set<Int>, targets: [Target]) -> Bool {
  for target in targets {
    if target is :chosen(selection) { known.add(selection.id) }
    if target is :earlier(reference) and not known.has(reference.id) { return false }
  }

  true
}

fn targets_of(actions: [Action]) -> List<Target> { actions.flat_map(action => action.targets()) }

fn follow_outcome(edit known: Set<Int>, effects: [Action], choice: Choice?) -> Bool {
  for option in choice?.options else [] {
    var inside = copy known
    if not follow(edit inside, targets_of(option.effects)) { return false }
  }

  follow(edit known, targets_of(effects))
}

fn follow_clause(edit known: Set<Int>, clause: Clause) -> Bool {
  var inside = copy known
  if not follow(edit inside, targets_of(clause.costs)) { return false }
  if not follow_outcome(edit inside, clause.effects, clause.choice) { return false }

  for condition in clause.conditions {
    :state(state) = condition else continue
    if not follow(edit inside, [state.subject]) { return false }
    if state.subject is :earlier(asked) { known.add(asked.id) }
  }

  otherwise = clause.otherwise else {
    known = inside
    return true
  }

  inside = copy known
  follow_outcome(edit inside, otherwise.effects, otherwise.choice)
}

fn stays_in_reach(card: Card) -> Bool {
  for ability in card.abilities {
    var known = Set<Int>()
    if ability.trigger is some(:event(event)) { _ = follow(edit known, [event.subject]) }
    for clause in ability.clauses {
      if not follow_clause(edit known, clause) { return false }
    }
  }

  true
}

test "no accepted text points at a target from outside its branch" (seed: u32) {
  game = skirmish()
  pieces: List<Text> = [
    "heal an ally",
    "move an enemy",
    "deal 1 damage to a unit",
    "swap an ally with it",
    "ready it",
    "heal that ally",
    "move that enemy",
    "move the second ally",
    "it",
    "this",
    "an enemy",
    "pass",
  ]
  joins: List<Text> = [
    ". ",
    ". ",
    " or ",
    " or ",
    ", ",
    " to ",
    " and ",
    "; or ",
    ". Choose one: ",
    ". You may ",
    ". Otherwise, ",
    ". If you don't, ",
    " if that enemy is wounded. Otherwise, ",
    ". If it is wounded, ",
  ]

  // Text that's accepted is kept, and added to.
  var rng = random.new(seed), text: Text = pick(edit rng, ["Heal an ally", "Enter: You may pass"])
  for _ in 0..60 {
    var longer = copy text
    for _ in 0..rng.between(1, 2) { longer += pick(edit rng, joins) + pick(edit rng, pieces) }
    card = parse(game, longer) catch _ { continue }
    expect (longer, stays_in_reach(card)) == (longer, true)
    for style in Style.all { expect parse(game, write(game, card, style)) == card }
    text = longer
  }
}

// Points each use of an earlier target at each id in turn.
test "no record is written if it points at a target from outside its branch" {
  game = skirmish()
  marker = `"type":"earlier","id":`
  var refused = 0
  for seed in 0..150 {
    parts = json.encode(random_card(game.terms, seed)).split_text(marker).list()
    for at in 1..parts.size {
      for id in 1..=6 {
        rest = "}{parts[at..].join(marker).cut('}').1 else ""}"
        card = json.decode<Card>("{parts[..at].join(marker)}{marker}{id}{rest}")
        if stays_in_reach(card) { continue }
        for style in Style.all { expect write(game, card, style) fails InvalidRecord { .. } }
        refused += 1
      }
    }
  }

  expect refused > 100
}
