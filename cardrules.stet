// Reads the restricted English on game cards into records, and writes it back in house wording.
//
// These are the functions that Go calls. Records cross as JSON, which is also how a card database
// can keep them, so the Go side needn't know how C lays out nested lists and unions.

import json { Json }
import ./src/cursor { Unreadable }
import ./src/layout { DoesNotFit, TextBox }
import ./src/parser { Ambiguous }
import ./src/record { Card }
import ./src/tokens { Span }
import ./src/vocabulary { InvalidVocabulary, Vocabulary }
import ./src/writer { InvalidRecord, Style }

// Every export fails with this. It holds a Problem, as JSON.
pub data Refusal { problem: Text }

type Problem =
  | invalid_vocabulary(InvalidVocabulary)
  | unreadable(Unreadable)
  | ambiguous(Ambiguous)
  | invalid_record(InvalidRecord)
  | does_not_fit(DoesNotFit)

Problem is Json { tag = :member("type") }

// Loads a game's vocabulary from JSON. No call changes it, so any number of threads may share it.
export fn load(source: [u8]) -> Vocabulary fails Refusal {
  Vocabulary.from_json(source) catch e { fail refusal(:invalid_vocabulary(e)) }
}

// Reads a card's text, which has one ability on each line, and returns its record as JSON.
export fn parse(game: Vocabulary, source: [u8]) -> Text fails Refusal {
  claim if source.utf8() is some(text) {
    if parser.parse(game, text) returns card { succeeds and result == json.encode(card) }
  }

  claim if source.utf8() is some(text) and parser.parse(game, text) fails Ambiguous(report) {
    fails Refusal(told) and told == refusal(:ambiguous(report))
  }

  claim if source.utf8() is some(text) and parser.parse(game, text) fails Unreadable(report) {
    fails Refusal(told) and told == refusal(:unreadable(report))
  }

  text = source.utf8() else fail refusal(:unreadable(encoding_error(source)))
  card = parser.parse(game, text) catch e {
    fail refusal(match e {
      Unreadable(unreadable) => :unreadable(unreadable)
      Ambiguous(ambiguous) => :ambiguous(ambiguous)
    })
  }

  json.encode(card)
}

// Returns a record's house wording.
export fn write(game: Vocabulary, card_json: [u8], style: Style) -> Text fails Refusal {
  card = decode_card(card_json)
  writer.write(game, card, style) catch e { fail refusal(:invalid_record(e)) }
}

// Returns the fullest wording that fits a text box, and its lines, as JSON.
export fn fit(game: Vocabulary, card_json: [u8], box: TextBox) -> Text fails Refusal {
  card = decode_card(card_json)
  fitted = layout.fit(game, card, box) catch e {
    fail refusal(match e {
      InvalidRecord(invalid) => :invalid_record(invalid)
      DoesNotFit(overflow) => :does_not_fit(overflow)
    })
  }

  json.encode(fitted)
}

fn encoding_error(source: [u8]) -> Unreadable {
  var start = 0
  while source.decode_char(start) is some((_, size)) { start += size }
  Unreadable { span: Span { start, end: start + 1 }, message: "the text isn't valid UTF-8" }
}

// This is strict, as skipping a misspelled field could drop a cost or a condition.
fn decode_card(source: [u8]) -> Card {
  json.decode_strict<Card>(source) catch e {
    fail refusal(:invalid_record(InvalidRecord { message: "{e}" }))
  }
}

fn refusal(problem: Problem) -> Refusal { Refusal { problem: json.encode(problem) } }
