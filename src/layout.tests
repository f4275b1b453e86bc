import ./parser { parse }
import ./random_cards { random_card }
import ./samples { skirmish }

const medic = "When this enters, discard a card to move an ally, then heal it"

fn fitted(text: Str, columns: Int, lines: Int) -> Layout {
  game = skirmish()
  fit(game, parse(game, text), TextBox { columns, lines })
}

test "full wording is used until the box is one column too narrow for it" {
  expect fitted(medic, 35, 2).paragraphs
    == [["When this enters, discard a card to", "move an ally, then heal that ally."]]
  expect fitted(medic, 34, 2) == Layout {
    style: :compact,
    text: "Enter: Discard 1 card → move 1 ally; heal it.",
    paragraphs: [["Enter: Discard 1 card → move 1", "ally; heal it."]],
  }
}

test "text that still won't fit is refused whole" {
  expect fitted(medic, 45, 1).style == :compact
  expect fitted(medic, 44, 1) fails DoesNotFit {
    message: "even the compact wording needs 2 lines, and the box has 1",
    text: "Enter: Discard 1 card → move 1 ally; heal it.",
    lines_needed: 2,
    widest_line: 41,
  }
}

test "a word is never split" {
  expect fitted(medic, 6, 99) fails DoesNotFit {
    message: "even the compact wording has a word that needs 7 columns, and the box has 6",
    ..,
  }
}

test "each ability begins a line, and a blank card needs none" {
  expect fitted("Pass\nPass", 80, 2).paragraphs == [["Pass."], ["Pass."]]
  expect fitted("Pass\nPass", 80, 1) fails DoesNotFit { lines_needed: 2, .. }
  expect fitted("", 0, 0).paragraphs.is_empty()
}

test "no text fits a box that has no room" {
  size = each(0, -1, Int.min_value())
  expect fitted("Pass", size, 9) fails DoesNotFit { .. }
  expect fitted("Pass", 9, size) fails DoesNotFit { .. }
}

expect wrap("e\u{301}pe\u{301}e 金 x", 7) == ["e\u{301}pe\u{301}e 金", "x"]

// Tries every way to break the text at spaces. The sample game's characters are all one column
// wide.
fn can_fit(text: Str, box: TextBox) -> Bool {
  var lines = 0
  for ability in text.lines() {
    words = ability.words().list()

    // `fewest[n]` is the fewest lines that hold the first n words.
    var fewest: List<Int> = [0]
    for end in 1..=words.size {
      starts = List
        .filled_by(end, start => start)
        .filter(start => words[start..end].join(" ").char_count() <= box.columns)
      fewest.push(1 + (starts.map(start => fewest[start]).min() else return false))
    }

    lines += fewest[words.size]
  }

  lines <= box.lines
}

test "a box with no column or line to spare is enough" (seed: u32) {
  game = skirmish()
  card = random_card(game.terms, seed)
  full = fit(game, card, TextBox { columns: 25 + Int(seed) % 30, lines: 999 })
  lines = full.paragraphs.flat_map(each => each)
  columns = lines.map(line => line.char_count()).max() else 0
  expect fit(game, card, TextBox { columns, lines: lines.size }) == full
}

test "a card gets the fullest wording that any line breaks would allow" {
  game = skirmish()
  var outcomes = Set<Text>()
  for seed in 0..100 {
    card = random_card(game.terms, seed)
    box = TextBox { columns: 15 + seed % 37, lines: 2 + seed % 11 }
    style = Style.all.first_where(each => can_fit(write(game, card, each), box)) else {
      expect fit(game, card, box) fails DoesNotFit { .. }
      outcomes.add("refused")
      continue
    }

    layout = fit(game, card, box)
    expect layout.style == style
    expect parse(game, layout.paragraphs.map(lines => lines.join(" ")).join("\n")) == card
    outcomes.add(style.name)
  }

  expect outcomes.keys().sorted() == ["compact", "full", "refused"]
}
