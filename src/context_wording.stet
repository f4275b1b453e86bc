// Words a phrase that points back at just one target, for house wording and for advice.

part of context

// Returns a phrase that can only mean `mention`, such as "that ally" or "the second ally". `word`
// is its noun or place, as it should be written.
pub fn Context.clear_reference(self, mention: Mention, word: Str) -> Text {
  if mention.target is :earlier(_) { @phrase_for(mention, mention.kind, word) } else { word }
}

// Returns a phrase that finds only `mention`, by a noun that the text has called it.
pub fn Context.phrase_for(self, mention: Mention, noun: Str, word: Str) -> Text {
  is_plural = mention.number is :plural
  phrase = NounPhrase { noun, can_be_singular: not is_plural, can_be_plural: is_plural }

  // The phrase has to be clear whatever its verb takes. A reading may name a target out of reach.
  kinds = @mentions.map(each => each.kind) + @counted.map((counted, _) => counted.things.kind)
  anywhere = Slot { word, accepts: kinds }
  pronoun: Pronoun = :description(phrase)
  is_only_fit = @mentions.all(each => each.fits(pronoun, anywhere) == (each == mention))
  if is_only_fit and @doubt(pronoun, anywhere) is none {
    return if is_plural { "those {word}" } else { "that {word}" }
  }

  index = @mentions.find(mention) else panic("only what has been mentioned is referred to")
  ordinal = numbers.ordinal(@mentions[..=index].count(each => each.is_described_by(phrase)))
  if is_plural { return "the {ordinal} group of {word}" }
  if @follows_group(mention, phrase) {
    "the {ordinal} single {word}"
  } else {
    "the {ordinal} {word}"
  }
}
