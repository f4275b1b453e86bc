// A position in one line of a card's text, and the errors that point into that line.

import ./tokens { Span, Token }

pub data Unreadable { span: Span, message: Text }

pub type Cursor {
  pub readonly text: Str,  // This is the whole card's text, which spans refer to.
  tokens: List<Token>,
  line_end: Size,
  pub readonly position: Size = 0,
}
  claim @line_end <= @text.size

pub fn Cursor.new(text: Str, line: Span) -> Cursor {
  Cursor { text, tokens: tokens.split(text[line.start..line.end], line.start), line_end: line.end }
}

pub fn Cursor.upcoming(self) -> [Token] { @tokens[@position..] }

pub fn Cursor.is_at_end(self) -> Bool { @position == @tokens.size }

pub fn Cursor.skip(edit self, count: Size) { @position += count }

pub fn Cursor.move_to(edit self, position: Size) { @position = position }

// `phrase` is one key, or several with spaces between them. It's looked for `after` that many
// tokens.
pub fn Cursor.sees(self, phrase: Str, after: Size = 0) -> Bool {
  var at = @position + after
  for key in phrase.split(' ') {
    if not (@tokens.get(at) is some(token) and token.key == key) { return false }
    at += 1
  }

  true
}

pub fn Cursor.sees_any(self, phrases: [Str], after: Size = 0) -> Bool {
  phrases.any(phrase => @sees(phrase, after))
}

pub fn Cursor.eat(edit self, phrase: Str) -> Bool {
  if not @sees(phrase) { return false }
  @skip(phrase.split(' ').count())
  true
}

pub fn Cursor.eat_any(edit self, phrases: [Str]) -> Bool {
  for phrase in phrases {
    if @eat(phrase) { return true }
  }

  false
}

// Consumes the next token if `read_number` finds a number in it.
pub fn Cursor.eat_number(edit self, read_number: fn(Str) -> Int?) -> Int? {
  number = try read_number((try @upcoming().first()).key)
  @skip(1)
  number
}

// Covers the tokens that were consumed since the position `start`.
pub fn Cursor.span_from(self, start: Size) -> Span {
  require start < @position

  Span { start: @tokens[start].span.start, end: @tokens[@position - 1].span.end }
}

pub fn Cursor.keys_from(self, start: Size) -> List<Text> {
  @tokens[start..@position].map(token => token.key)
}

pub fn Cursor.quote(self, span: Span) -> Text { "\"{@text[span.start..span.end]}\"" }

// An error about the next token.
pub fn Cursor.expected(self, what: Str) -> Unreadable {
  claim result.span.is_within(@text)

  next = @upcoming().first() else return Unreadable {
    span: Span { start: @line_end, end: @line_end },
    message: "expected {what}, but the ability ends there",
  }

  Unreadable { span: next.span, message: "expected {what}, but found {@quote(next.span)}" }
}

// An error about the tokens since `start`. They're quoted, and `complaint` ends the sentence.
pub fn Cursor.reject(self, start: Size, complaint: Str) -> Unreadable {
  @reject_span(@span_from(start), complaint)
}

// Fails with an error about the first of these phrases that comes next, if any does.
pub fn Cursor.refuse_any(self, phrases: [Str], complaint: Str) {
  phrase = phrases.first_where(phrase => @sees(phrase)) else return
  words = @upcoming()[..phrase.split(' ').count()]
  fail @reject_span(
    Span { start: words[0].span.start, end: words[words.size - 1].span.end },
    complaint,
  )
}

pub fn Cursor.reject_span(self, span: Span, complaint: Str) -> Unreadable {
  claim result.span == span and span.is_within(@text)

  Unreadable { span, message: "{@quote(span)} {complaint}" }
}
