// Fits a card's wording into its text box, or refuses it.

import json { Json }
import unicode
import ./record { Card }
import ./vocabulary { Vocabulary }
import ./writer { Style, write }

// Most characters take one column. A wide one takes two, and a combining accent none.
pub data TextBox { columns: Int, lines: Int }

// One ability, as the lines that it's printed on.
pub type Paragraph = List<Text>

pub data Layout is Json {
  style: Style,
  text: Text,  // This is the wording before it was wrapped, with a line for each ability.
  paragraphs: List<Paragraph>,
}

// Describes the compact wording, which was the last to be tried.
pub data DoesNotFit { message: Text, text: Text, lines_needed: Int, widest_line: Int }

pub fn fit(vocabulary: Vocabulary, card: Card, box: TextBox) -> Layout {
  full = Layout(:full, write(vocabulary, card, :full), box.columns)
  if full.fits(box) { return full }

  compact = Layout(:compact, write(vocabulary, card, :compact), box.columns)
  if compact.fits(box) { return compact }

  fail compact.refusal(box)
}

fn Layout.new(style: Style, text: Str, columns: Int) -> Layout {
  abilities: List<Str> = if text.is_empty() { [] } else { text.split('\n').list() }
  Layout { style, text, paragraphs: abilities.map(ability => wrap(ability, columns)) }
}

// Fills each line with as many words as fit. A word that's too wide has a line to itself.
fn wrap(ability: Str, columns: Int) -> Paragraph {
  var lines = List<Text>()
  for word in ability.split(' ') {
    if edit lines.last() is some(line) and unicode.display_width("{line} {word}") <= columns {
      line += " {word}"
    } else {
      lines.push(word)
    }
  }

  lines
}

fn Layout.fits(self, box: TextBox) -> Bool {
  @line_count() <= box.lines
    and @paragraphs.all(lines => lines.all(line => unicode.display_width(line) <= box.columns))
}

fn Layout.line_count(self) -> Int { @paragraphs.sum(lines => lines.size) }

fn Layout.refusal(self, box: TextBox) -> DoesNotFit {
  widest_line =
    @paragraphs.flat_map(lines => lines.map(line => unicode.display_width(line))).max() else 0
  shortage = if widest_line > box.columns {
    "has a word that needs {widest_line.with_noun("column", "columns")}, and the box has {box.columns}"
  } else {
    "needs {@line_count().with_noun("line", "lines")}, and the box has {box.lines}"
  }

  DoesNotFit {
    message: "even the compact wording {shortage}",
    text: @text,
    lines_needed: @line_count(),
    widest_line,
  }
}
