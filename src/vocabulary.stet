// Loads a game's terms, and finds them in a run of tokens.

part vocabulary_checks

import json
import ./numbers
import ./parser
import ./terms { Spelling, Terms, WordClass }
import ./tokens { Token }

pub data InvalidVocabulary { message: Text }

pub type Vocabulary {
  pub readonly terms: Terms,
  phrases: Map<Text, List<Phrase>>,  // These are grouped by their first word, longest first.

  // "The top card of your deck" counts as a card. Other places aren't here.
  pub readonly place_nouns: Map<Text, Text> = Map(),
}

data Phrase { keys: List<Text>, spelling: Spelling }

// A term that was found, and how many tokens it covers.
pub data Match { class: WordClass, index: Size, size: Size }

pub fn Vocabulary.from_json(source: [u8]) -> Vocabulary {
  game = json.decode_strict<Terms>(source) catch e { fail invalid("{e}") }
  var phrases = game.spellings().map(spelling => Phrase.new(spelling))
  phrases.sort_by_int(phrase => -phrase.keys.size)
  var vocabulary = Vocabulary { terms: game, phrases: phrases.group_by(phrase => phrase.keys[0]) }
  vocabulary.place_nouns = vocabulary.find_place_nouns()
  vocabulary.check()
  vocabulary
}

fn invalid(take message: Text) -> InvalidVocabulary { InvalidVocabulary { message } }

fn Phrase.new(spelling: Spelling) -> Phrase {
  text = spelling.text
  has_stray_space = text.split(' ').any(word => word.is_empty())
    or text.char_list().any(character => character.is_space() and character != ' ')

  if has_stray_space or tokens.has_punctuation(text) {
    fail invalid("\"{text}\" has to be words with single spaces between them, and no punctuation")
  }

  Phrase { keys: tokens.keys(text), spelling }
}

// Finds the longest term, of one of these classes, that `upcoming` begins with.
pub fn Vocabulary.longest_match(self, upcoming: [Token], classes: [WordClass]) -> Match? {
  candidates = try @phrases.get((try upcoming.first()).key)
  found = try candidates.first_where(phrase => {
    classes.has(phrase.spelling.class) and tokens.begin_with(upcoming, phrase.keys)
  })

  Match { class: found.spelling.class, index: found.spelling.index, size: found.keys.size }
}

pub fn Vocabulary.has_noun(self, words: [Token]) -> Bool {
  any at in 0..words.size { @longest_match(words[at..], [:noun]) is not none }
}

// Lists the nouns that these words call a target by. "An enemy unit" may be both an enemy and a
// unit, and "the top card of your deck" is a card, but isn't a deck.
pub fn Vocabulary.nouns_in(self, keys: [Text]) -> List<Text> {
  for term_start in 0..keys.size {
    term = keys[term_start..]
    if @spelling_of(term, [:noun, :place]) is none { continue }

    head = head_of(term)
    var nouns = List<Text>()
    for start in 0..head.size {
      for end in [head.size, term.size] {
        if @spelling_of(term[start..end], [:noun]) is some(noun) {
          nouns.push_unique(@terms.nouns[noun.index].name)
        }
      }
    }

    return nouns
  }

  []
}

// A place is the same thing however it's written, so any of its spellings can give it a noun.
fn Vocabulary.find_place_nouns(self) -> Map<Text, Text> {
  Map.of_pairs(@terms.places.filter_map(place => {
    nouns = place.spellings().flat_map(text => @nouns_in(tokens.keys(text)))
    (place.name, try nouns.first())
  }))
}

const linking_words = Set.of(tokens.keys("""
  above among at behind below beneath beside between by for from in inside near of on outside under
  with within without
  """))

// Returns a term's words up to its own noun, which is "card" in "card in play" and "in play card".
fn head_of(term: [Text]) -> [Text] {
  for at in 1..term.size {
    if linking_words.has(term[at]) and term[at - 1] is not ("the" | "your") { return term[..at] }
  }

  term
}

// Finds the term, of one of these classes, that is written with just these words.
fn Vocabulary.spelling_of(self, keys: [Text], classes: [WordClass]) -> read Spelling? {
  candidates = try @phrases.get(keys[0])
  found = try candidates.first_where(each => classes.has(each.spelling.class) and each.keys == keys)
  found.spelling
}
