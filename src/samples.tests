// What the tests of several modules share.

import ./vocabulary { Vocabulary }

pub const skirmish_json: Str = embed "../examples/skirmish.json"

pub fn skirmish() -> Vocabulary { Vocabulary.from_json(skirmish_json) }
