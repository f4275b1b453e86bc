// What an ability's text says of one target, and which pronouns and phrases fit that.

import ./record { Selection, Target }
import ./terms { Noun }
import ./vocabulary { Vocabulary }

// A mass noun, such as "gold", can be either "it" or "them", since it may be written as "2 coins".
pub type Number = singular | plural | either

pub data Mention {
  target: Target,  // This is how a record refers back to it.
  kind: Text,      // This is the name of a noun or a place, or "this".
  number: Number = :singular,
  adjectives: List<Text> = [],
  is_person: Bool = false,
  says_each: Bool = false,       // It was written as "each enemy", and not as "all enemies".
  other_nouns: List<Text> = [],  // An enemy that was written as "an enemy unit" has "unit" here.
  counts_as: Text? = none,       // This is the "card" of the place "the top card of your deck".
}

pub const this_mention = Mention { target: :this, kind: terms.this_card }

pub fn Mention.of_place(name: Str, vocabulary: Vocabulary) -> Mention {
  Mention {
    target: :place(record.Named { name }),
    kind: name,
    counts_as: vocabulary.place_nouns.get(name),
  }
}

pub fn Mention.of_selection(selection: Selection, noun: Noun, says_each: Bool) -> Mention {
  counted: Number = if selection.quantity.is_plural() { :plural } else { :singular }
  Mention {
    target: :earlier(record.Reference { id: selection.id }),
    kind: noun.name,
    number: if noun.plural is none { :either } else { counted },
    adjectives: selection.adjectives,
    is_person: noun.is_person,
    says_each,
  }
}

// Adds the nouns that the text calls this target by. "That unit" never means "this unit".
pub fn Mention.called(self, nouns: [Text]) -> Mention {
  if @target is :this { return self }

  new = nouns.filter(noun => noun != @kind and not @other_nouns.has(noun))
  Mention { ..self, other_nouns: @other_nouns + new }
}

pub type Pronoun = it | them | description(NounPhrase)

pub fn Pronoun.can_be_plural(self) -> Bool {
  match self {
    :it => false
    :them => true
    :description(phrase) => phrase.can_be_plural
  }
}

// Adjectives and a noun. Some nouns, such as "sheep", can be both singular and plural.
pub data NounPhrase {
  adjectives: List<Text> = [],
  noun: Text,
  can_be_singular: Bool,
  can_be_plural: Bool,
}

// The "second" of "the second ally". With `is_single`, it's "the second single ally".
pub data Rank { ordinal: Int, is_single: Bool = false }

// A position in a sentence that takes a target.
pub data Slot {
  word: Text,  // This is the term that it belongs to.
  accepts: List<Text>,

  // The verb's other targets. In "swap an enemy with it", "it" can't be that enemy.
  taken: List<Target> = [],
}

pub table agrees(pronoun: Pronoun, number: Number, is_person: Bool) -> Bool {
  :it   | :singular or :either | false => true
  :them | :plural or :either   | _     => true
  :them | :singular            | true  => true
  _     | _                    | _     => false
}

pub fn Mention.fits(self, pronoun: Pronoun, slot: Slot) -> Bool {
  // "It" is one thing, "them" is anything else, and a mass noun is both.
  spec is_open = slot.accepts.has(@kind) and not slot.taken.has(@target)
  claim if pronoun is :it {
    result == (is_open and @number is not :plural and not @is_person)
  }

  claim if pronoun is :them {
    result == (is_open and (@number is not :singular or @is_person))
  }

  if pronoun is :description(phrase) {
    // In "attack that unit", a friendly unit is no rival to a unit that can be attacked.
    return @is_described_by(phrase) and (phrase.noun == @kind or slot.accepts.has(@kind))
  }

  agrees(pronoun, @number, @is_person) and @can_fill(slot)
}

// In "destroy each enemy if it is wounded", "it" is each enemy in turn, which a record can't say.
pub fn Mention.fits_in_turn(self, pronoun: Pronoun, slot: Slot) -> Bool {
  @says_each
    and not @fits(pronoun, slot)
    and Mention { ..self, number: :singular }.fits(pronoun, slot)
}

// Whether a plural could mean this target together with others.
pub fn Mention.can_join(self, pronoun: Pronoun, slot: Slot) -> Bool {
  claim if result {
    match pronoun {
      :it => false
      :them => slot.accepts.has(@kind)
      :description(phrase) => phrase.can_be_plural and @has_noun(phrase.noun)
    }
  }

  claim if pronoun is :description(phrase)
      and phrase.noun == @kind
      and phrase.adjectives.is_empty() {
    result == (phrase.can_be_plural and not slot.taken.has(@target))
  }

  match pronoun {
    :it => false
    :them => @can_fill(slot)
    :description(phrase) => phrase.can_be_plural
      and not slot.taken.has(@target)
      and Mention { ..self, number: :plural }.fits(pronoun, slot)
  }
}

pub spec fn Mention.has_noun(self, noun: Text) -> Bool { noun == @kind or @other_nouns.has(noun) }

pub fn Mention.is_described_by(self, phrase: NounPhrase) -> Bool {
  (phrase.noun == @kind or @other_nouns.has(phrase.noun))
    and phrase.adjectives.all(adjective => @adjectives.has(adjective))
    and (@number is not :singular or phrase.can_be_singular)
    and (@number is not :plural or phrase.can_be_plural)
}

pub fn Mention.can_fill(self, slot: Slot) -> Bool {
  slot.accepts.has(@kind) and not slot.taken.has(@target)
}
