[
  {"name": "Field Medic", "box": {"columns": 36, "lines": 3},
   "text": "When this enters, discard a card to move an ally, then heal it"},
  {"name": "Medic Token", "box": {"columns": 24, "lines": 2},
   "text": "Whenever this unit comes into play, discard one card. If you do, move target friendly unit and mend it."},
  {"name": "Turncoat", "box": {"columns": 36, "lines": 3},
   "text": "Swap an ally with an enemy, then heal it."},
  {"name": "War Chest", "box": {"columns": 24, "lines": 2},
   "text": "At the beginning of your turn, if you hold three coins, you may spend 2 gold and tap this to get a victory point."}
]
