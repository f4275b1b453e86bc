// The word "target", which house wording leaves out.

import ./cursor { Unreadable }
import ./parser { parse }
import ./phrasings { phrase_card }
import ./random_cards { random_card }
import ./samples { refusal, refused_words, skirmish, wordings }
import ./tokens { Span }

test "target is refused after each, every or all, as it may mean only the chosen ones" {
  text = each(
    "Choose up to two enemies. Deal 2 damage to each target enemy",
    "Exhaust two target enemies, then destroy all target enemies",
    "Heal every other target ally",
  )
  expect refused_words(text) == "target" and refusal(text).ends_with("or else leave the word out")
  expect wordings("Exhaust two target enemies").0 == "Exhaust two enemies."
}

// House wording leaves "target" out, which is only safe where the player picks some of the things.
test "target makes no difference to a record, and never picks out all of something" (seed: u32) {
  game = skirmish()
  card = random_card(game.terms, seed)
  pieces = phrase_card(game.terms, card, seed)
  for at in 1..pieces.size {
    before = pieces[..at].join(" ")
    text = "{before} target {pieces[at..].join(" ")}"
    quantity = before.lower_ascii().trim_suffix(" other").words().last()
    if quantity is some("each" | "every" | "all") {
      span = Span { start: before.size + 1, end: before.size + " target".size }
      expect parse(game, text) fails Unreadable { span, .. }
    } else {
      expect (text, parse(game, text) catch _ { card }) == (text, card)
    }
  }
}
