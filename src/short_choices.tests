import json
import ./layout { DoesNotFit, TextBox, fit }
import ./parser { parse }
import ./phrasings { differ_in_last_target }
import ./random_cards { random_card }
import ./record { Action, Card, Choice }
import ./samples {
  game_returning_from_allies, game_with_optional_destination, skirmish, skirmish_with, wordings,
}
import ./tokens
import ./vocabulary { Vocabulary }
import ./writer { InvalidRecord, Style, write }

fn compact(game: Vocabulary, text: Str) -> Text { write(game, parse(game, text), :compact) }

test "compact wording says a choice's shared words once, however it was phrased" {
  (text, short) = each(
    ("Destroy an enemy or an item", "Destroy 1 foe or 1 item."),
    (
      "When this enters, deal 3 damage to an adjacent enemy, an opponent or this",
      "Enter: Deal 3 dmg to 1 adj foe, 1 opponent, or this.",
    ),
    (
      "Discard a card to gain 2 gold or gain a victory point",
      "Discard 1 card → gain 2 gold or 1 VP.",
    ),
    (
      "Return an item from the discard pile to your hand or your deck",
      "Return 1 item from discards to hand or deck.",
    ),
    (
      "You may pay 1 gold. If you don't, exhaust this or exhaust an ally",
      "May pay 1 gold. If you don't, exhaust this or 1 ally.",
    ),
    ("Choose one: Draw a card; or draw up to three cards", "Draw 1 card or up to 3 cards."),
    (
      "If this is wounded, heal this or heal each ally. Otherwise, search deck or search discards",
      "If this is wounded, heal this or each ally. Otherwise, search deck or discards.",
    ),
    ("Draw a card, draw a card, or draw a card", "Draw 1 card, 1 card, or 1 card."),
  )
  expect wordings(text).1 == short
  expect wordings(wordings(text).0).1 == short
}

test "a choice is only shortened to fit if its full wording won't, and a refusal shows that form" {
  game = skirmish()
  card = parse(game, "Destroy an enemy or an item")
  expect fit(game, card, TextBox { columns: 36, lines: 1 }).paragraphs
    == [["Destroy an enemy or destroy an item."]]
  expect fit(game, card, TextBox { columns: 28, lines: 1 }).paragraphs
    == [["Destroy 1 foe or 1 item."]]
  expect fit(game, card, TextBox { columns: 23, lines: 1 }) fails DoesNotFit {
    text: "Destroy 1 foe or 1 item.",
    lines_needed: 2,
    ..,
  }
}

test "a stored record is shortened too" {
  card = json.decode_strict<Card>("""
    \{"abilities": [\{"clauses": [\{"choice": \{"options": [
      \{"effects": [\{"verb": "heal", "object": \{"type": "this"}}]},
      \{"effects": [\{"verb": "heal", "object":
        \{"type": "chosen", "id": 1, "quantity": \{"type": "each"}, "noun": "ally"}}]}]}}]}]}
    """)
  expect write(skirmish(), card, :compact) == "Heal this or each ally."
}

test "a choice stays spelled out unless all its options are alike" {
  text = each(
    "Deal 2 dmg to 1 foe or deal 1 dmg to 1 opponent.",
    "Heal 1 ally, heal this, or draw 1 card.",
    "Return 1 item from discards to hand or return 1 item to deck.",
    "Choose one: draw 1 card; or draw 2 cards, then pass.",
    "Draw 1 card, heal 1 ally, or heal this.",
    "Pass or pass.",
    "Swap 1 ally with this or swap 1 other ally with 1 foe.",
    "Swap 1 ally with this or swap 1 wounded ally with 1 foe.",
    "Swap 1 ally with this or swap up to 1 ally with 1 foe.",
    "Swap 1 ally with this or swap 1 unit with 1 foe.",
    "Swap this with 1 foe or swap 1 ally with 1 foe.",
    "Choose 1 ally; choose 1 ally. Swap the first ally with this or swap the second ally with 1 foe.",
  )
  expect wordings(text).1 == text
}

test "options with different prepositions aren't alike" {
  game = game_with_optional_destination()
  text = "Return 1 item from discards or return 1 item to hand."
  expect compact(game, text) == text
}

test "what a shortened choice leaves out takes no position" {
  expect wordings("Swap an ally with this or an enemy. Move an ally, then heal the second ally").1
    == "Swap 1 ally with this or 1 foe. Move 1 ally; heal the second ally."
}

test "a shortened choice only uses a pronoun that is clear" {
  text = each(
    "Choose 1 ally. Swap it with this or 1 foe.",
    "Choose 1 ally. Heal 2 foes or it.",
    "Choose 1 ally. Heal it or it.",
    "Choose 1 ally. Heal 1 foe or that ally.",
    "Choose 1 ally. Swap 1 ally with this or the first ally.",
    "Choose 1 ally. Swap that ally with this or that ally.",
    "Choose 2 allies. Swap those allies with this, 1 foe, or those allies.",
    "Choose 1 opponent. Attack them or 1 foe.",
    "Choose 1 opponent. Deal 1 dmg to that opponent or 1 foe.",
  )
  expect wordings(text).1 == text
}

test "a later option that ends in a target of its own stays spelled out" {
  text = "Swap 1 ally with this, swap 1 ally with 1 foe, or swap 1 ally with the third ally."
  expect wordings(text).1 == text
  expect wordings("Swap an ally with that ally or swap an ally with this").1
    == "Swap 1 ally with that ally or this."
}

test "options are alike if each points back at its own shared target" {
  game = game_returning_from_allies()
  text = each(
    "Return 1 ally from that ally to hand or deck.",
    "Choose 1 ally. Return 1 ally from the first ally to hand or deck.",
    "Choose 1 ally. Return 1 ally from the first ally to hand or return 1 ally from the third ally "
      + "to deck.",
    "Choose 1 ally. Return 1 ally from the second ally to hand or return 1 ally from the first ally "
      + "to deck.",
  )
  expect compact(game, text) == text
}

test "a place that would be taken for a trigger keeps its verb" {
  game = skirmish_with(terms => {
    edit place =
      terms.places.first_where(each => each.short == "discards") else panic("no such place")
    place.short = "At Rest"
  })

  text = each(
    "Search deck, search At Rest, or search deck.",
    "Search deck or At Rest.",
    "Search At Rest, deck, At Rest, or At Rest.",
  )
  expect compact(game, text) == text
}

test "a record that uses a target which a shortened choice leaves out is refused" {
  game = skirmish()
  var card = parse(game, "Swap an ally with this or an enemy. Heal this")
  id = each(1, 2, 3, Int.max_value())
  card.abilities[0].clauses[1].effects[0].object = :earlier(record.Reference { id })
  expect write(game, card, each(Style.all)) fails InvalidRecord { .. }
}

// Lists the verbs that a sentence's effects or choice should be written with.
fn expected_verbs(effects: [Action], choice: Choice?, style: Style) -> List<Text> {
  options = choice?.options else return effects.map(effect => effect.verb)
  is_short = style is :compact
    and every at in 1..options.size { differ_in_last_target(options[at - 1], options[at]) }

  verbs = options.flat_map(option => option.effects.map(effect => effect.verb))
  if is_short { [verbs[0]] } else { verbs }
}

fn card_verbs(card: Card, style: Style) -> List<Text> {
  card.abilities.flat_map(ability => ability.clauses).flat_map(clause => {
    verbs =
      clause.costs.map(cost => cost.verb) + expected_verbs(clause.effects, clause.choice, style)
    outcome = clause.otherwise else return verbs
    verbs + expected_verbs(outcome.effects, outcome.choice, style)
  })
}

// Picks the sample game's verbs out of a wording, apart from three phrases that only look like one.
fn written_verbs(game: Vocabulary, wording: Str) -> List<Text> {
  words = tokens.keys(wording).join(" ")
  words
    .replace("choose one :", "")
    .replace("attack :", "")
    .replace("discard pile", "")
    .words()
    .filter(word => game.terms.verb(word) is not none)
    .map(word => Text(word))
}

test "a verb is left out just where compact wording has options that are all alike" (seed: u32) {
  game = skirmish()
  for round in Int(seed) * 10..Int(seed) * 10 + 10 {
    card = random_card(game.terms, round)
    for style in Style.all {
      wording = write(game, card, style)
      expect (wording, written_verbs(game, wording)) == (wording, card_verbs(card, style))
    }
  }
}

test "random cards often have a choice to shorten" {
  game = skirmish()
  cards = List.filled_by(300, seed => random_card(game.terms, seed))
  expect cards.count(card => card_verbs(card, :compact) != card_verbs(card, :full)) >= 30
}

// Random cards seldom have several references to one target inside a choice.
test "any mix of new and earlier targets in a choice can be written compactly" {
  set_time_limit(120s)
  game = skirmish()
  targets: List<Text> = [
    "this",
    "an ally",
    "two allies",
    "each enemy",
    "the first single ally",
    "the second single ally",
    "the third single ally",
    "the first group of allies",
  ]
  opening =
    each("Choose an ally.", "When this enters, exhaust two allies to", "If you control an ally,")
  var accepted = 0
  for shared in targets {
    for first in targets {
      for second in targets {
        text = "{opening} swap {shared} with {first} or swap {shared} with {second}. "
          + "Move an enemy, then heal the first single enemy"
        card = parse(game, text) catch _ { continue }
        accepted += 1
        wording = write(game, card, :compact)
        expect (wording, written_verbs(game, wording)) == (wording, card_verbs(card, :compact))
      }
    }
  }

  expect accepted >= 64
}
