// Reads and writes English numbers. They're words up to ten, and digits after that.

const cardinals: List<Text> = [
  "zero", "one", "two", "three", "four", "five", "six", "seven", "eight", "nine", "ten",
]

const ordinals: List<Text> = [
  "first", "second", "third", "fourth", "fifth", "sixth", "seventh", "eighth", "ninth", "tenth",
]

pub fn cardinal(number: Int) -> Text { cardinals.get(number) else "{number}" }

pub fn ordinal(number: Int) -> Text {
  require number >= 1

  ordinals.get(number - 1) else "{number}{ordinal_suffix(number % 100 / 10, number % 10)}"
}

table ordinal_suffix(tens: Int, ones: Int) -> Str {
  1 | _ => "th"
  _ | 1 => "st"
  _ | 2 => "nd"
  _ | 3 => "rd"
  _ | _ => "th"
}

// Reads "two" or "2".
pub fn read_cardinal(word: Str) -> Int? { cardinals.find(word) else read_digits(word) }

// Reads "second" or "2nd".
pub fn read_ordinal(word: Str) -> Int? {
  if ordinals.find(word) is some(index) { return index + 1 }

  suffix = try ["st", "nd", "rd", "th"].first_where(suffix => word.ends_with(suffix))
  read_digits(word.trim_suffix(suffix))
}

// Reads "2+", which means two or more.
pub fn read_minimum(word: Str) -> Int? { read_digits(try word.strip_suffix("+")) }

pub fn is_number(word: Str) -> Bool {
  (read_cardinal(word) else read_ordinal(word) else read_minimum(word)) is not none
}

fn read_digits(word: Str) -> Int? { Int.of(try word.to_u64()) }
