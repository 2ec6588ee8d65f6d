{
  "quests": {
    "rats": {
      "title": "Rats in the Cellar",
      "gives": ["gold", "iron_key"],
      "pays": { "gold": 30, "iron_key": 1 }
    },
    "ferry": { "title": "The Ferryman's Favor", "unlocks": ["marsh"] },
    "dragon": { "title": "The Marsh Dragon", "gives": ["gold", "ember_sword"], "unlocks": ["peak"] }
  },
  "flags": {
    "marsh": { "title": "The marsh" },
    "peak": { "title": "The peak" },
    "mill_chest": { "title": "The chest in the mill", "gives": ["gold"] },
    "vault": { "title": "The vault door", "takes": ["iron_key"], "pays": { "iron_key": -1 } }
  },
  "common_items": ["gold"],
  "item_titles": { "gold": "Gold", "iron_key": "Iron key", "ember_sword": "Ember sword" }
}
