// Refuses a vocabulary in which the same words could be read in two ways. The parser always takes
// the longest term and never backs up, and these checks are what make that safe.

part of vocabulary

const grammar_words = Set.of(tokens.keys("""
  a all an and another are do each every group if is it may no not or other target that the them
  then these they this those to unless when whenever you
  """))

// The grammar has these in the same positions as a game's prepositions and places.
const grammar_phrases: List<Phrase> = [
  Phrase { keys: ["to"], spelling: Spelling { text: "to", class: :preposition, index: 0 } },
  Phrase { keys: ["up", "to"], spelling: Spelling { text: "up to", class: :place, index: 0 } },
]

// Whether terms of these classes can begin at the same position in a sentence.
table are_rivals(one: WordClass, other: WordClass) -> Bool {
  :noun or :adjective          | :noun or :adjective          => true
  :place or :verb              | :place or :verb              => true  // Either can follow "to".
  :place or :phase             | :place or :phase             => true  // Either can follow "at".
  :event_label or :phase_label | :event_label or :phase_label => true
  _                            | _                            => one == other
}

table can_follow(first: WordClass, second: WordClass) -> Bool {
  :adjective      | :adjective or :noun    => true
  :noun or :place | :preposition or :event => true
  :verb           | :place or :preposition => true
  :preposition    | :place or :verb        => true
  _               | _                      => false
}

fn Vocabulary.check(self) {
  check_names(@terms)
  for verb in @terms.verbs { check_prepositions(verb) }
  for first_word, phrases in @phrases {
    for phrase in phrases {
      check_grammar_words(phrase)
      @check_after_this(phrase)
    }

    similar = @beginning_with(first_word)
    for shorter in similar {
      for longer in similar { @check_overlap(shorter, longer) }
    }
  }

  // This is last, as it runs the parser, which relies on the others.
  for spelling in @terms.spellings() {
    if spelling.class is :event_label | :phase_label { @check_label(spelling.text) }
  }
}

// "Rest: Draw a card" has a cost if "rest" is a verb that stands alone.
fn Vocabulary.check_label(self, label: Str) {
  card = parser.parse(self, label) catch _ { return }

  // A choice is never a cost, so "Rest or pass:" can only be a label.
  if card.abilities.any(ability => ability.clauses.any(clause => clause.choice is not none)) {
    return
  }

  fail invalid("before a colon, the label \"{label}\" could be mistaken for a cost")
}

fn check_names(game: Terms) {
  var known = Set<Text>()
  for name in [terms.this_card]
      + game.nouns.map(noun => noun.name)
      + game.places.map(place => place.name) {
    if known.has(name) { fail invalid("the name \"{name}\" is already taken") }
    known.add(name)
  }

  used = game.adjectives.flat_map(adjective => adjective.describes)
    + game.verbs.flat_map(verb => verb.objects + verb.prepositions.flat_map(each => each.objects))
    + game.relations.flat_map(relation => relation.objects)
    + game.events.flat_map(event => event.subjects)

  if used.first_where(name => not known.has(name)) is some(unknown) {
    fail invalid("\"{unknown}\" isn't the name of a noun or a place")
  }
}

fn check_prepositions(verb: terms.Verb) {
  var earlier = List<List<Text>>()
  for preposition in verb.prepositions {
    spellings = preposition.spellings().map(text => tokens.keys(text))
    if spellings.any(keys => earlier.has(keys)) {
      fail invalid("\"{verb.name}\" has two prepositions that are written the same way")
    }

    earlier.append(spellings)
  }
}

fn check_grammar_words(phrase: Phrase) {
  class = phrase.spelling.class

  // These end a trigger, so no grammar is looked for inside them.
  if class is :event | :phase | :event_label | :phase_label { return }

  for at, word in phrase.keys {
    is_allowed = match word {
      "the" => (at > 0 or class is :place) and at < phrase.keys.size - 1
      "to" => class is :preposition
      "at" => at > 0 or class is not :verb
      "single" => at > 0 or class is not (:noun | :adjective)
      else => not grammar_words.has(word) and not numbers.is_number(word)
    }

    if not is_allowed {
      fail invalid("\"{phrase.spelling.text}\" can't be a term, as the grammar uses \"{word}\"")
    }
  }
}

// In "when this attacks", "this attacks" mustn't be taken for a way to say "this".
fn Vocabulary.check_after_this(self, phrase: Phrase) {
  spelling = phrase.spelling
  if spelling.class is not :noun or not @terms.nouns[spelling.index].can_be_this { return }
  if @follower(:noun, phrase.keys) is some(next) {
    fail invalid("after \"this\", the noun \"{spelling.text}\" could be mistaken for \"{next}\"")
  }
}

fn Vocabulary.check_overlap(self, shorter: Phrase, longer: Phrase) {
  short = shorter.spelling
  long = longer.spelling
  if not are_rivals(short.class, long.class) or not is_prefix(shorter.keys, longer.keys) { return }

  rest = longer.keys[shorter.keys.size..]
  if rest.is_empty() {
    is_same_term = short.class == long.class and short.index == long.index

    // Verbs may share a preposition.
    if not is_same_term and short.class is not :preposition {
      fail invalid("\"{long.text}\" has two meanings")
    }
  } else if @follower(short.class, rest) is some(next) {
    fail invalid("\"{long.text}\" could be mistaken for \"{short.text}\" followed by \"{next}\"")
  }
}

// Finds a term that can follow one of this class, and that agrees with `keys` as far as both go.
fn Vocabulary.follower(self, class: WordClass, keys: [Text]) -> Text? {
  @beginning_with(keys[0])
    .first_where(next => {
      can_follow(class, next.spelling.class)
        and (is_prefix(keys, next.keys) or is_prefix(next.keys, keys))
    })?.spelling.text
}

fn Vocabulary.beginning_with(self, word: Str) -> List<Phrase> {
  (@phrases.get(word) else []) + grammar_phrases.filter(phrase => phrase.keys[0] == word)
}

fn is_prefix(prefix: [Text], keys: [Text]) -> Bool { keys.first_items(prefix.size) == prefix }
