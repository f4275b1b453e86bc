// Refuses a condition or a trigger that can't be moved in front of its effect, since "another ally"
// sets aside the ally before it, or else this card.

part of parser

// Words that choose or count a noun. `called` has each noun that they call those things.
data NounUse { noun: Text, called: List<Text>, is_other: Bool }

fn NounUse.of_count(count: NounCount) -> NounUse {
  NounUse { noun: count.noun.name, called: count.called, is_other: count.is_other }
}

// "Another unit" could set aside "a friendly unit", but "another enemy unit" couldn't.
fn NounUse.has_noun_of(self, other: NounUse) -> Bool {
  @noun == other.noun or @called.has(other.noun) or other.called.has(@noun)
}

// The words at `ending` are about to change places with their effect. The lists have what each of
// the two chooses or counts.
fn Parser.check_move(self, ending: Span, in_effect: [NounUse], in_ending: [NounUse]) {
  changes_meaning = in_effect.any(one => {
    in_ending.any(other => (one.is_other or other.is_other) and one.has_noun_of(other))
  })

  if changes_meaning {
    fail @input.reject_span(
      ending,
      "would be printed before its effect, which may change what \"other\" or \"another\" means, so "
        + "write it first if that's meant, or choose the target in an earlier sentence",
    )
  }
}
