// Fits a card's wording into its text box, or refuses it.

import json { Json }
import unicode
import ./parser
import ./record { Card }
import ./vocabulary { Vocabulary }
import ./writer { Style, write }

// Most characters take one column. A wide one takes two, and a combining accent none.
pub data TextBox { columns: Int, lines: Int }

// One ability, as the lines that it's printed on.
pub type Paragraph = List<Text>

pub data Layout is Json {
  style: Style,
  text: Text,  // This is the wording before it was wrapped, with a line for each ability.
  paragraphs: List<Paragraph>,
}

// Describes the compact wording, which was the last to be tried.
pub data DoesNotFit { message: Text, text: Text, lines_needed: Int, widest_line: Int }

pub fn fit(vocabulary: Vocabulary, card: Card, box: TextBox) -> Layout {
  // What's printed is all of a wording that means the whole card, and it stays inside the box.
  claim if succeeds { result.text == write(vocabulary, card, result.style) }
  claim if succeeds { parser.parse(vocabulary, result.text) == card }
  claim if succeeds { is_wrapping_of(result.paragraphs, result.text) }
  claim if succeeds { is_inside(result.paragraphs, box) }
  claim if succeeds { has_no_hidden_breaks(result.paragraphs) }

  // Wording is only shortened, or refused, if it leaves the box even with every line filled.
  claim if succeeds {
    (result.style is :full) == is_inside(wrapped(vocabulary, card, :full, box).paragraphs, box)
  }

  claim if fails DoesNotFit(_) {
    not is_inside(wrapped(vocabulary, card, :full, box).paragraphs, box)
      and not is_inside(wrapped(vocabulary, card, :compact, box).paragraphs, box)
  }

  claim if fails writer.InvalidRecord(_) {
    write(vocabulary, card, :full) fails _ or write(vocabulary, card, :compact) fails _
  }

  // A refusal for size drops nothing either.
  claim if fails DoesNotFit(refusal) {
    refusal.text == write(vocabulary, card, :compact)
      and parser.parse(vocabulary, refusal.text) == card
      and refusal.lines_needed
        == wrapped(vocabulary, card, :compact, box).paragraphs.sum(lines => lines.size)
  }

  full = wrapped(vocabulary, card, :full, box)
  if full.fits(box) { return full }

  compact = wrapped(vocabulary, card, :compact, box)
  if compact.fits(box) { return compact }

  fail compact.refusal(box)
}

spec fn is_wrapping_of(paragraphs: [Paragraph], text: Str) -> Bool {
  paragraphs.map(lines => lines.join(" ")).join("\n") == text
}

spec fn is_inside(paragraphs: [Paragraph], box: TextBox) -> Bool {
  paragraphs.sum(lines => lines.size) <= box.lines and every lines in paragraphs {
    every line in lines { unicode.display_width(line) <= box.columns }
  }
}

spec fn has_no_hidden_breaks(paragraphs: [Paragraph]) -> Bool {
  every lines in paragraphs { not lines.join(" ").has('\n') }
}

// A line only ends if the next word wouldn't fit on it, and is only too wide if it's one word.
spec fn is_filled(lines: [Text], columns: Int) -> Bool {
  every line in lines { unicode.display_width(line) <= columns or not line.has(' ') }
    and every at in 1..lines.size { is_overfull(lines[at - 1], lines[at], columns) }
}

spec fn is_overfull(line: Text, next: Text, columns: Int) -> Bool {
  any word: Text {
    not word.has(' ') and begins_with_word(next, word) and width_with(line, word) > columns
  }
}

spec fn begins_with_word(line: [u8], word: [u8]) -> Bool {
  line == word or (word + [' ']).is_prefix_of(line)
}

fn width_with(line: Str, word: Str) -> Int { unicode.display_width("{line} {word}") }

// The claims of `fit` measure this layout, so this claim is what makes them mean "it has to be".
fn wrapped(vocabulary: Vocabulary, card: Card, style: Style, box: TextBox) -> Layout {
  claim if succeeds {
    result.text == write(vocabulary, card, style)
      and is_wrapping_of(result.paragraphs, result.text)
      and every lines in result.paragraphs { is_filled(lines, box.columns) }
  }

  Layout(style, write(vocabulary, card, style), box.columns)
}

fn Layout.new(style: Style, text: Str, columns: Int) -> Layout {
  claim result.style == style and result.text == text and is_wrapping_of(result.paragraphs, text)
  claim every lines in result.paragraphs { is_filled(lines, columns) }
  claim has_no_hidden_breaks(result.paragraphs)
  claim if text.is_empty() { result.paragraphs.is_empty() }

  if text.is_empty() { return Layout { style, text, paragraphs: [] } }

  abilities = text.split('\n').list()
  paragraphs = abilities.map(ability => wrap(ability, columns))
  prove abilities.join("\n") == text
  prove every at in 0..abilities.size { paragraphs[at].join(" ") == abilities[at] }
  Layout { style, text, paragraphs }
}

// Fills each line with as many words as fit. A word that's too wide has a line to itself.
fn wrap(ability: Str, columns: Int) -> Paragraph {
  claim result.join(" ") == ability
  claim is_filled(result, columns)

  words = ability.split(' ').list()
  prove words.join(" ") == ability
  var lines = List<Text>(), line: Text = words[0]
  for at in 1..words.size {
    invariant (lines + [line]).join(" ") == words[..at].join(" ")
    invariant is_filled(lines + [line], columns)

    longer = "{line} {words[at]}"
    if unicode.display_width(longer) <= columns {
      line = longer
    } else {
      lines.push(line)
      line = words[at]
    }
  }

  lines + [line]
}

fn Layout.fits(self, box: TextBox) -> Bool {
  claim result == is_inside(@paragraphs, box)

  @line_count() <= box.lines
    and @paragraphs.all(lines => lines.all(line => unicode.display_width(line) <= box.columns))
}

fn Layout.line_count(self) -> Int { @paragraphs.sum(lines => lines.size) }

fn Layout.refusal(self, box: TextBox) -> DoesNotFit {
  widest_line =
    @paragraphs.flat_map(lines => lines.map(line => unicode.display_width(line))).max() else 0
  shortage = if widest_line > box.columns {
    "has a word that needs {widest_line.with_noun("column", "columns")}, and the box has {box.columns}"
  } else {
    "needs {@line_count().with_noun("line", "lines")}, and the box has {box.lines}"
  }

  DoesNotFit {
    message: "even the compact wording {shortage}",
    text: @text,
    lines_needed: @line_count(),
    widest_line,
  }
}
