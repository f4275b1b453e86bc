// A game's terms, as its designers give them in JSON.
//
// Each term has a `name`, which is its full house wording and also identifies it in records.
// Compact wording uses `short` if there is one, and `synonyms` are read but never written. A list
// of what a term applies to, such as `objects`, holds the names of nouns and places, or "this".

import json { Json }

// The name of the card that the text is printed on.
pub const this_card = "this"

pub data Terms is Json {
  nouns: List<Noun> = [],
  places: List<Place> = [],
  adjectives: List<Adjective> = [],
  verbs: List<Verb> = [],
  relations: List<Relation> = [],
  events: List<Event> = [],
  phases: List<Phase> = [],
}

// A term only needs one if its first letter misleads, as in "a unit" and "an heir".
pub type Article = a | an

pub data Noun {
  name: Text,
  plural: Text? = none,  // A mass noun, such as "gold", has none.
  short: Forms? = none,
  synonyms: List<Forms> = [],
  article: Article? = none,
  is_person: Bool = false,    // One person is "them", and not "it".
  can_be_this: Bool = false,  // If "unit" can, then "this unit" is another way to say "this".
}

pub data Forms { name: Text, plural: Text? = none }

// Something that a game has just one of, such as "your hand".
pub data Place { name: Text, short: Text? = none, synonyms: List<Text> = [] }

pub data Adjective {
  name: Text,
  short: Text? = none,
  synonyms: List<Text> = [],
  article: Article? = none,
  describes: List<Text>,
}

pub data Verb {
  name: Text,
  short: Text? = none,
  synonyms: List<Text> = [],
  objects: List<Text> = [],              // A verb that stands alone, such as "pass", has none.
  prepositions: List<Preposition> = [],  // These are in the order that a sentence has them.
}

// The "to" of "deal 2 damage to an enemy".
pub data Preposition {
  name: Text,
  synonyms: List<Text> = [],
  objects: List<Text>,
  is_optional: Bool = false,
}

// The "control" of "if you control an ally".
pub data Relation {
  name: Text,
  short: Text? = none,
  synonyms: List<Text> = [],
  objects: List<Text>,
}

// The "enters" of "when an ally enters". In compact wording, `label` stands for "when this enters".
pub data Event { name: Text, label: Text? = none, synonyms: List<Text> = [], subjects: List<Text> }

// What follows the "at" of "at the start of your turn". In compact wording, `label` stands for
// both.
pub data Phase { name: Text, label: Text? = none, synonyms: List<Text> = [] }

pub type WordClass =
  | noun
  | place
  | adjective
  | verb
  | preposition
  | relation
  | event
  | phase
  | event_label
  | phase_label

// One way to write a term. `index` is the term's position in its list, or for a preposition, its
// verb's.
pub data Spelling { text: Text, class: WordClass, index: Size }

pub fn Terms.noun(self, name: Str) -> read Noun? { @nouns.first_where(term => term.name == name) }

pub fn Terms.place(self, name: Str) -> read Place? {
  @places.first_where(term => term.name == name)
}

pub fn Terms.adjective(self, name: Str) -> read Adjective? {
  @adjectives.first_where(term => term.name == name)
}

pub fn Terms.verb(self, name: Str) -> read Verb? { @verbs.first_where(term => term.name == name) }

pub fn Terms.relation(self, name: Str) -> read Relation? {
  @relations.first_where(term => term.name == name)
}

pub fn Terms.event(self, name: Str) -> read Event? {
  @events.first_where(term => term.name == name)
}

pub fn Terms.phase(self, name: Str) -> read Phase? {
  @phases.first_where(term => term.name == name)
}

pub fn Verb.preposition(self, name: Str) -> read Preposition? {
  @prepositions.first_where(term => term.name == name)
}

pub fn Noun.full_forms(self) -> Forms { Forms { name: @name, plural: @plural } }

pub fn Noun.forms(self) -> List<Forms> { [@full_forms()] + listed(@short) + @synonyms }

pub fn Place.spellings(self) -> List<Text> { [@name] + listed(@short) + @synonyms }

pub fn Preposition.spellings(self) -> List<Text> { [@name] + @synonyms }

pub fn Terms.spellings(self) -> List<Spelling> {
  spell(@nouns, :noun, noun => noun.forms().flat_map(form => [form.name] + listed(form.plural)))
    + spell(@places, :place, place => place.spellings())
    + spell(@adjectives, :adjective, term => [term.name] + listed(term.short) + term.synonyms)
    + spell(@verbs, :verb, term => [term.name] + listed(term.short) + term.synonyms)
    + spell(@verbs, :preposition, verb => verb.prepositions.flat_map(term => term.spellings()))
    + spell(@relations, :relation, term => [term.name] + listed(term.short) + term.synonyms)
    + spell(@events, :event, term => [term.name] + term.synonyms)
    + spell(@phases, :phase, term => [term.name] + term.synonyms)
    + spell(@events, :event_label, term => listed(term.label))
    + spell(@phases, :phase_label, term => listed(term.label))
}

fn spell<T>(terms: [T], class: WordClass, texts_of: fn(T) -> List<Text>) -> List<Spelling> {
  var spellings = List<Spelling>()
  for index, term in terms {
    for text in texts_of(term) { spellings.push(Spelling { text, class, index }) }
  }

  spellings
}

fn listed<T: Owned + Copy>(optional: T?) -> List<T> {
  if optional is some(value) { [value] } else { [] }
}
