// Fits a card's wording into its text box, or refuses it.

import json { Json }
import unicode
import ./parser
import ./record { Card }
import ./vocabulary { Vocabulary }
import ./writer { Style, write }

// Most characters take one column. A wide one takes two, and a combining accent none.
pub data TextBox { columns: Int, lines: Int }

// One ability, as the lines that it's printed on.
pub type Paragraph = List<Text>

pub data Layout is Json {
  style: Style,
  text: Text,  // This is the wording before it was wrapped, with a line for each ability.
  paragraphs: List<Paragraph>,
}

// Describes the compact wording, which was the last to be tried.
pub data DoesNotFit { message: Text, text: Text, lines_needed: Int, widest_line: Int }

pub fn fit(vocabulary: Vocabulary, card: Card, box: TextBox) -> Layout {
  // What's printed is all of a wording that means the whole card, and it stays inside the box.
  claim if succeeds { parser.parse(vocabulary, result.text) == card }
  claim if succeeds { is_wrapping_of(result.paragraphs, result.text) }
  claim if succeeds { result.paragraphs.sum(lines => lines.size) <= box.lines }
  claim if succeeds {
    every lines in result.paragraphs {
      every line in lines { unicode.display_width(line) <= box.columns }
    }
  }

  // Wording is only shortened, or refused, if it has to be.
  claim if succeeds {
    (result.style is :full) == Layout(:full, write(vocabulary, card, :full), box.columns).fits(box)
  }

  claim if fails DoesNotFit(_) {
    not Layout(:full, write(vocabulary, card, :full), box.columns).fits(box)
      and not Layout(:compact, write(vocabulary, card, :compact), box.columns).fits(box)
  }

  full = Layout(:full, write(vocabulary, card, :full), box.columns)
  if full.fits(box) { return full }

  compact = Layout(:compact, write(vocabulary, card, :compact), box.columns)
  if compact.fits(box) { return compact }

  fail compact.refusal(box)
}

spec fn is_wrapping_of(paragraphs: [Paragraph], text: Str) -> Bool {
  paragraphs.map(lines => lines.join(" ")).join("\n") == text
}

fn Layout.new(style: Style, text: Str, columns: Int) -> Layout {
  claim result.style == style and result.text == text and is_wrapping_of(result.paragraphs, text)

  if text.is_empty() { return Layout { style, text, paragraphs: [] } }

  abilities = text.split('\n').list()
  paragraphs = abilities.map(ability => wrap(ability, columns))
  prove abilities.join("\n") == text
  prove every at in 0..abilities.size { paragraphs[at].join(" ") == abilities[at] }
  Layout { style, text, paragraphs }
}

// Fills each line with as many words as fit. A word that's too wide has a line to itself.
fn wrap(ability: Str, columns: Int) -> Paragraph {
  claim result.join(" ") == ability

  words = ability.split(' ').list()
  prove words.join(" ") == ability
  var lines = List<Text>(), line: Text = words[0]
  for at in 1..words.size {
    invariant (lines + [line]).join(" ") == words[..at].join(" ")

    longer = "{line} {words[at]}"
    if unicode.display_width(longer) <= columns {
      line = longer
    } else {
      lines.push(line)
      line = words[at]
    }
  }

  lines + [line]
}

fn Layout.fits(self, box: TextBox) -> Bool {
  @line_count() <= box.lines
    and @paragraphs.all(lines => lines.all(line => unicode.display_width(line) <= box.columns))
}

fn Layout.line_count(self) -> Int { @paragraphs.sum(lines => lines.size) }

fn Layout.refusal(self, box: TextBox) -> DoesNotFit {
  widest_line =
    @paragraphs.flat_map(lines => lines.map(line => unicode.display_width(line))).max() else 0
  shortage = if widest_line > box.columns {
    "has a word that needs {widest_line.with_noun("column", "columns")}, and the box has {box.columns}"
  } else {
    "needs {@line_count().with_noun("line", "lines")}, and the box has {box.lines}"
  }

  DoesNotFit {
    message: "even the compact wording {shortage}",
    text: @text,
    lines_needed: @line_count(),
    widest_line,
  }
}
