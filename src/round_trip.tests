// `write` refuses wording that doesn't read back. These tests show that it never has to refuse a
// valid record.

import json
import random
import ./parser { parse }
import ./random_cards { pick, random_card }
import ./samples { skirmish, skirmish_with }
import ./terms { Forms, Terms }
import ./tokens
import ./vocabulary { Vocabulary }
import ./writer { Style, write }

test "both wordings of any record read back as that record" (seed: u32) {
  game = skirmish()
  for round in 0..10 {
    card = random_card(game.terms, Int(seed) * 10 + round)
    full = write(game, card, :full)
    compact = write(game, card, :compact)
    expect parse(game, full) == card and parse(game, compact) == card
    expect compact.char_count() <= full.char_count()
    expect not tokens.keys(full).any(word => word is "it" | "them" | "they")
  }
}

// The sample game, with house names that have other nouns in them, in one wording or the other.
fn nested_nouns() -> Vocabulary {
  skirmish_with(game => {
    for edit noun in game.nouns {
      match noun.name {
        "enemy" => noun.short = Forms { name: "foe unit", plural: "foe units" }
        "victory point" => noun.short = Forms { name: "star gold" }
        "item" => noun = terms.Noun { name: "item card", plural: "item cards" }
        else => {}
      }
    }

    for edit place in game.places {
      if place.name == "the discard pile" { place.short = "the last card of yours" }
    }

    for edit adjective in game.adjectives { rename_item(edit adjective.describes) }
    for edit verb in game.verbs { rename_item(edit verb.objects) }
    for edit relation in game.relations { rename_item(edit relation.objects) }
    for edit event in game.events { rename_item(edit event.subjects) }
  })
}

fn rename_item(edit kinds: List<Text>) {
  if kinds.find("item") is some(at) { kinds[at] = "item card" }
}

test "house wording tells apart the targets that it calls by one noun" {
  game = nested_nouns()
  card = parse(game, "When a unit attacks, exhaust an enemy, then heal that unit")
  expect write(game, card, :full) == "When a unit attacks, exhaust an enemy, then heal that unit."
  expect write(game, card, :compact)
    == "When a unit attacks, exhaust 1 foe unit; heal the first unit."
}

test "house wording tells a target from a count that it calls by the same noun" {
  game = nested_nouns()
  card = parse(game, "Draw a card. If you control an item card, discard the first card")
  expect write(game, card, :full)
    == "Draw a card. If you control an item card, discard the first card."
}

test "records read back when house names have other nouns in them" (seed: u32) {
  game = nested_nouns()
  for round in 0..5 {
    card = random_card(game.terms, Int(seed) * 5 + round)
    for style in Style.all { expect parse(game, write(game, card, style)) == card }
  }
}

test "any text that parses can be written in both wordings" (seed: u32) {
  game = skirmish()
  var rng = random.new(seed)
  style = pick(edit rng, Style.all)
  var words = tokens.keys(write(game, random_card(game.terms, seed), style))
  spare = words + tokens.keys(
    "it them the that this then and to if unless you may when at : , . ; no or either otherwise"
  )
  for _ in 0..100 {
    var changed = copy words
    at = rng.below(changed.size + 1)
    changed.remove_range(at, min(at + rng.below(4), changed.size))
    if rng.chance(0.7) { changed.insert(at, pick(edit rng, spare)) }

    card = parse(game, changed.join(" ")) catch _ { continue }
    expect parse(game, write(game, card, :full)) == card
    expect parse(game, write(game, card, :compact)) == card
    words = changed
  }
}

// With so few words, a game's terms often overlap.
fn phrase(edit rng: random.Rng) -> Text {
  pool = ["ox", "Elk", "run", "up", "at", "on", "of", "war", "gem", "sky", "ice", "time", "more"]
  size = rng.between(1, 3)
  List.filled_by(size, _ => pick(edit rng, pool)).join(" ")
}

fn crowded_terms(seed: Int) -> Terms {
  var rng = random.new(seed)
  names = List.filled_by(18, _ => phrase(edit rng))
  nouns: List<Text> = [names[0], names[1]]
  all = nouns + ["this", names[2]]
  prepositions = [names[3], names[4], "to"].map(name => terms.Preposition {
    name,
    objects: all,
    is_optional: true,
  })

  Terms {
    nouns: [
      terms.Noun { name: names[0], plural: names[5], can_be_this: true },
      terms.Noun { name: names[1] },
    ],
    places: [terms.Place { name: names[2] }],
    adjectives: names[6..8].map(name => terms.Adjective { name, describes: all }),
    verbs: [
      terms.Verb { name: names[8], objects: all, prepositions },
      terms.Verb { name: names[9], prepositions },
    ],
    relations: names[10..12].map(name => terms.Relation { name, objects: nouns }),
    events: [
      terms.Event { name: names[12], label: names[13], subjects: all },
      terms.Event { name: names[14], subjects: all },
    ],
    phases: [terms.Phase { name: names[15], label: names[16] }, terms.Phase { name: names[17] }],
  }
}

test "records read back in any vocabulary that is accepted" {
  set_time_limit(120s)
  var accepted = 0
  for seed in 0..1200 {
    game = Vocabulary.from_json(json.encode(crowded_terms(seed))) catch _ { continue }
    accepted += 1
    for round in 0..10 {
      card = random_card(game.terms, seed * 10 + round)
      for style in Style.all { expect parse(game, write(game, card, style)) == card }
    }
  }

  expect 200 < accepted < 1000
}

test "a cost is still a cost before a colon, in any vocabulary that is accepted" (seed: u32) {
  for round in Int(seed) * 10..Int(seed) * 10 + 10 {
    var game_terms = crowded_terms(round)
    (with_object, alone) = (game_terms.verbs[0].name, game_terms.verbs[1].name)
    costs: List<Text> = [alone, "{with_object} this", "{with_object} {game_terms.places[0].name}"]

    // A third of the games have a label that's written like one of these.
    if round % 3 == 0 { game_terms.phases[0].label = costs[round / 3 % 3] }
    game = Vocabulary.from_json(json.encode(game_terms)) catch _ { continue }
    for cost in costs {
      expect parse(game, "{cost}: {alone}") == parse(game, "{cost} → {alone}")
    }
  }
}
