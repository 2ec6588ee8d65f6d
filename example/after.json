{
  "quests": { "done": ["ferry", "rats"], "active": {} },
  "inventory": { "items": { "gold": 42, "iron_key": 1 } },
  "world": { "flags": ["marsh"], "position": "cellar" },
  "preferences": { "volume": 0.3, "language": "en" }
}
