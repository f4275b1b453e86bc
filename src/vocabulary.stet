// Loads a game's terms, and finds them in a run of tokens.

part vocabulary_checks

import json
import ./numbers
import ./terms { Spelling, Terms, WordClass }
import ./tokens { Token }

pub data InvalidVocabulary { message: Text }

pub type Vocabulary {
  pub readonly terms: Terms,
  phrases: Map<Text, List<Phrase>>,  // These are grouped by their first word, longest first.
}

data Phrase { keys: List<Text>, spelling: Spelling }

// A term that was found, and how many tokens it covers.
pub data Match { class: WordClass, index: Size, size: Size }

pub fn Vocabulary.from_json(source: [u8]) -> Vocabulary {
  game = json.decode_strict<Terms>(source) catch e { fail invalid("{e}") }
  var phrases = game.spellings().map(spelling => Phrase.new(spelling))
  phrases.sort_by_int(phrase => -phrase.keys.size)
  vocabulary = Vocabulary { terms: game, phrases: phrases.group_by(phrase => phrase.keys[0]) }
  vocabulary.check()
  vocabulary
}

fn invalid(take message: Text) -> InvalidVocabulary { InvalidVocabulary { message } }

fn Phrase.new(spelling: Spelling) -> Phrase {
  text = spelling.text
  has_stray_space = text.split(' ').any(word => word.is_empty())
    or text.char_list().any(character => character.is_space() and character != ' ')

  if has_stray_space or tokens.has_punctuation(text) {
    fail invalid("\"{text}\" has to be words with single spaces between them, and no punctuation")
  }

  Phrase { keys: tokens.keys(text), spelling }
}

// Finds the longest term, of one of these classes, that `upcoming` begins with.
pub fn Vocabulary.longest_match(self, upcoming: [Token], classes: [WordClass]) -> Match? {
  candidates = try @phrases.get((try upcoming.first()).key)
  found = try candidates.first_where(phrase => {
    classes.has(phrase.spelling.class) and tokens.begin_with(upcoming, phrase.keys)
  })

  Match { class: found.spelling.class, index: found.spelling.index, size: found.keys.size }
}
