// "Another ally" sets aside the ally before it, or else this card, so the order of the two matters.

import ./samples { refused_words, wordings }

test "a condition or a trigger isn't moved in front of an effect if that changes what other means" {
  (effect, ending) = each(
    ("Destroy an ally", "unless you control another ally"),
    ("Destroy another ally", "if you control a wounded ally"),
    ("Heal another ally", "when an ally enters"),
  )
  expect refused_words("{effect} {ending}") == ending
}

test "other is accepted if its noun is only on one side, or nothing is moved" {
  (text, full) = each(
    (
      "Destroy this unless you control another ally",
      "If you control no other allies, destroy this.",
    ),
    (
      "Destroy an enemy unless you control another ally",
      "If you control no other allies, destroy an enemy.",
    ),
    (
      "Destroy an ally if it is wounded and you control another ally",
      "Destroy an ally if that ally is wounded and you control another ally.",
    ),
    ("When an ally enters, heal another ally", "When an ally enters, heal another ally."),
  )
  expect wordings(text).0 == full
}
