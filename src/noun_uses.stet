// What an ability's text says of the things that it chooses or counts.

import ./mentions { NounPhrase, Number, Pronoun, Slot, agrees }
import ./record { Bound }
import ./terms { Noun }

// Words that choose or count a noun, such as "another friendly unit". As in a Mention, `kind` is
// the noun's name, and `other_nouns` has what else the words call it.
pub data NounUse { kind: Text, other_nouns: List<Text>, is_other: Bool }

// `called` has every noun that's in the words.
pub fn NounUse.new(noun: Noun, take called: List<Text>, is_other: Bool) -> NounUse {
  called.retain(name => name != noun.name)
  NounUse { kind: noun.name, other_nouns: called, is_other }
}

pub fn NounUse.has_noun(self, noun: Text) -> Bool { noun == @kind or @other_nouns.has(noun) }

// The "an ally" of "if you control an ally", or of "when this heals an ally". It isn't a target,
// since there may be several, but a reader could still take a pronoun to mean it.
pub data Counted {
  things: NounUse,
  number: Number?,  // A count of none has no number, so no pronoun agrees with it.
  is_person: Bool,
  is_in_event: Bool,
}

pub fn Counted.new(
  noun: Noun,
  take called: List<Text>,
  is_other: Bool,
  bound: Bound,
  is_in_event: Bool = false,
) -> Counted {
  // "An ally" and "one or more allies" have the same record, so either pronoun could mean that.
  number: Number? = match bound {
    :at_least(amount) | :at_most(amount) => if amount.count == 1 or noun.plural is none {
      :either
    } else {
      :plural
    }
    :no => none
  }

  Counted {
    things: NounUse(noun, called, is_other),
    number,
    is_person: noun.is_person,
    is_in_event,
  }
}

pub fn Counted.fits(self, pronoun: Pronoun, slot: Slot) -> Bool {
  @number is some(number) and agrees(pronoun, number, @is_person) and slot.accepts.has(@things.kind)
}

// A phrase finds it by its nouns as it would a target, whatever adjectives either of them has.
pub fn Counted.is_described_by(self, phrase: NounPhrase, slot: Slot) -> Bool {
  @number is some(number)
    and (number is :either or phrase.can_be_plural)
    and @things.has_noun(phrase.noun)
    and (phrase.noun == @things.kind or slot.accepts.has(@things.kind))
}
