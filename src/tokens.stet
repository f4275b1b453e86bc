// Splits text into words and punctuation, and hides differences that carry no meaning, such as
// case, curly apostrophes and contractions.

import unicode

// A part of the caller's text, in bytes from its start. `end` is exclusive.
pub data Span { start: Size, end: Size }

pub spec fn Span.is_within(self, text: Str) -> Bool { @start <= @end <= text.size }

// `key` is the normalized spelling, which is all that the grammar and the vocabulary compare.
pub data Token { key: Text, span: Span }

pub const arrow = "→"

// Anything that isn't punctuation or a space can be in a word, so a vocabulary may have icons and
// names such as "+1/+1 counter".
const punctuation: List<Text> = [".", ",", ";", ":", "&", "->", arrow]

pub fn has_punctuation(text: Str) -> Bool { punctuation.any(mark => text.contains(mark)) }

// Word processors and layout programs end their lines in several ways.
pub fn lines(text: Str) -> List<Span> {
  var spans = List<Span>(), start = 0
  for (at, character) in unicode.char_indices(text) {
    if character is '\n'..='\r' | '\u{85}' | '\u{2028}' | '\u{2029}' {
      spans.push(Span { start, end: at })
      start = at + character.utf8_size()
    }
  }

  spans + [Span { start, end: text.size }]
}

// `offset` is where `text` begins in the caller's text.
pub fn split(text: Str, offset: Size = 0) -> List<Token> {
  var tokens = List<Token>(), word_start = 0
  for (at, character) in unicode.char_indices(text) {
    if at < word_start { continue }  // This is the rest of a mark that has two characters.

    mark = punctuation.first_where(mark => text[at..].starts_with(mark))
    if mark is none and not character.is_space() { continue }

    add_word(edit tokens, text[word_start..at], offset + word_start)
    word_start = at + (mark?.size else character.utf8_size())
    if mark is not none { add_word(edit tokens, text[at..word_start], offset + at) }
  }

  add_word(edit tokens, text[word_start..], offset + word_start)
  tokens
}

pub fn keys(text: Str) -> List<Text> { split(text).map(token => token.key) }

pub fn begin_with(tokens: [Token], prefix: [Text]) -> Bool {
  tokens.size >= prefix.size and every at in 0..prefix.size { tokens[at].key == prefix[at] }
}

fn add_word(edit tokens: List<Token>, word: Str, start: Size) {
  if word.is_empty() { return }

  span = Span { start, end: start + word.size }
  folded = unicode.fold_simple(unicode.nfc(word)).replace("’", "'")
  for key in spelled_out(folded).split(' ') { tokens.push(Token { key, span }) }
}

fn spelled_out(word: Str) -> Str {
  match word {
    "&" => "and"
    "->" => arrow
    "it's" => "it is"
    "they're" => "they are"
    "isn't" => "is not"
    "aren't" => "are not"
    else => word
  }
}
