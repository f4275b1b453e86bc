// What the tests of several modules share.

import ./cursor { Unreadable }
import ./parser
import ./vocabulary { Vocabulary }

pub const skirmish_json: Str = embed "../examples/skirmish.json"

pub fn skirmish() -> Vocabulary { Vocabulary.from_json(skirmish_json) }

// Returns why the text can't be read.
pub fn refusal(text: Str) -> Text {
  _ = parser.parse(skirmish(), text) catch Unreadable(e) { return e.message }
  "accepted"
}
