{
  "nouns": [
    {"name": "card", "plural": "cards", "can_be_this": true},
    {"name": "ally", "plural": "allies",
     "synonyms": [{"name": "friendly unit", "plural": "friendly units"}]},
    {"name": "enemy", "plural": "enemies", "short": {"name": "foe", "plural": "foes"},
     "synonyms": [{"name": "enemy unit", "plural": "enemy units"}]},
    {"name": "unit", "plural": "units", "article": "a", "can_be_this": true},
    {"name": "item", "plural": "items"},
    {"name": "opponent", "plural": "opponents", "is_person": true},
    {"name": "victory point", "plural": "victory points", "short": {"name": "VP"}},
    {"name": "gold", "synonyms": [{"name": "coin", "plural": "coins"}]},
    {"name": "damage", "short": {"name": "dmg"}}
  ],
  "places": [
    {"name": "your hand", "short": "hand"},
    {"name": "your deck", "short": "deck"},
    {"name": "the discard pile", "short": "discards"}
  ],
  "adjectives": [
    {"name": "adjacent", "short": "adj", "describes": ["ally", "enemy", "unit"]},
    {"name": "exhausted", "synonyms": ["tapped"], "describes": ["this", "ally", "enemy", "unit", "item"]},
    {"name": "wounded", "synonyms": ["damaged"], "describes": ["this", "ally", "enemy", "unit"]}
  ],
  "verbs": [
    {"name": "draw", "objects": ["card"]},
    {"name": "discard", "objects": ["this", "card", "item"]},
    {"name": "gain", "synonyms": ["get"], "objects": ["gold", "victory point"]},
    {"name": "pay", "synonyms": ["spend"], "objects": ["gold"]},
    {"name": "choose", "synonyms": ["pick"], "objects": ["ally", "enemy", "unit", "item", "opponent"]},
    {"name": "move", "objects": ["this", "ally", "enemy", "unit"]},
    {"name": "heal", "synonyms": ["mend", "patch up"], "objects": ["this", "ally", "enemy", "unit"]},
    {"name": "attack", "objects": ["enemy", "unit", "opponent"]},
    {"name": "exhaust", "synonyms": ["tap"], "objects": ["this", "ally", "enemy", "unit", "item"]},
    {"name": "ready", "synonyms": ["untap"], "objects": ["this", "ally", "enemy", "unit", "item"]},
    {"name": "destroy", "objects": ["this", "ally", "enemy", "unit", "item"]},
    {"name": "search", "synonyms": ["look through"], "objects": ["your deck", "the discard pile"]},
    {"name": "shuffle", "objects": ["your deck", "the discard pile"]},
    {"name": "pass"},
    {"name": "deal", "synonyms": ["inflict"], "objects": ["damage"], "prepositions": [
      {"name": "to", "synonyms": ["on"], "objects": ["this", "ally", "enemy", "unit", "opponent"]}
    ]},
    {"name": "swap", "objects": ["this", "ally", "enemy", "unit"], "prepositions": [
      {"name": "with", "objects": ["this", "ally", "enemy", "unit"]}
    ]},
    {"name": "return", "objects": ["this", "card", "ally", "item"], "prepositions": [
      {"name": "from", "objects": ["the discard pile"], "is_optional": true},
      {"name": "to", "objects": ["your hand", "your deck"]}
    ]}
  ],
  "relations": [
    {"name": "control", "objects": ["ally", "unit", "item"]},
    {"name": "have", "synonyms": ["hold"], "objects": ["card", "gold", "victory point"]}
  ],
  "events": [
    {"name": "enters", "label": "Enter", "synonyms": ["enters play", "comes into play"],
     "subjects": ["this", "ally", "enemy", "unit", "item"]},
    {"name": "attacks", "label": "Attack", "subjects": ["this", "ally", "enemy", "unit", "opponent"]},
    {"name": "is destroyed", "synonyms": ["dies"], "subjects": ["this", "ally", "enemy", "unit", "item"]}
  ],
  "phases": [
    {"name": "the start of your turn", "label": "Dawn", "synonyms": ["the beginning of your turn"]},
    {"name": "the end of the round"}
  ]
}
