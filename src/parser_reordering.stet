// Refuses a condition or a trigger that can't be moved in front of its effect, since "another ally"
// sets aside the ally before it, or else this card.

part of parser

// "Another unit" could set aside "a friendly unit", but "another enemy unit" couldn't.
fn could_set_aside(one: NounUse, other: NounUse) -> Bool {
  (one.is_other or other.is_other) and (one.has_noun(other.kind) or other.has_noun(one.kind))
}

// The words at `ending` are about to change places with their effect. The lists have what each of
// the two chooses or counts.
fn Parser.check_move(self, ending: Span, in_effect: [NounUse], in_ending: [NounUse]) {
  if in_effect.any(one => in_ending.any(other => could_set_aside(one, other))) {
    fail @input.reject_span(
      ending,
      "would be printed before its effect, which may change what \"other\" or \"another\" means, so "
        + "write it first if that's meant, or choose the target in an earlier sentence",
    )
  }
}
