{
  "quests": { "done": ["ferry"], "active": { "rats": { "caught": 4 } } },
  "inventory": { "items": { "gold": 12 } },
  "world": { "flags": ["marsh"], "position": "mill" },
  "preferences": { "volume": 0.8, "language": "en" }
}
