// What a card's text means, apart from how it was phrased. Terms appear under their names in the
// vocabulary, so two phrasings of one ability have equal records.

import json { Json }

pub data Action is Json { verb: Text, object: Target? = none, complements: List<Complement> = [] }

// The "to an enemy" of "deal 2 damage to an enemy".
pub data Complement { preposition: Text, target: Target }

pub type Target = this | place(Named) | chosen(Selection)

pub Target is Json { tag = :member("type") }

pub data Named { name: Text }

// A new target, such as "up to two other wounded allies".
pub data Selection {
  id: Int,  // An ability's selections are numbered from 1, in house wording's order.
  quantity: Quantity,
  is_other: Bool = false,
  adjectives: List<Text> = [],  // These are in the vocabulary's order.
  noun: Text,
}

pub type Quantity = exactly(Amount) | up_to(Amount) | each

pub Quantity is Json { tag = :member("type") }

pub type Count = Int where it >= 1
pub data Amount { count: Count }

pub const just_one: Quantity = :exactly(Amount { count: 1 })

pub fn Quantity.is_plural(self) -> Bool {
  match self {
    :exactly(amount) | :up_to(amount) => amount.count > 1
    :each => true
  }
}
