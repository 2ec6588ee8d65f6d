import json
import ./rules_file
import ./samples { save_of }

const rules_json = `{"common_items":["gold"],"quests":{`
  + `"rats":{"gives":["gold","key"],"pays":{"gold":30,"key":1}},`
  + `"hoard":{"gives":["gold"],"pays":{"gold":9223372036854775807}},`
  + `"loot":{"gives":["gold"]},`
  + `"ferry":{}},"flags":{`
  + `"vault":{"takes":["key"],"pays":{"key":-1}},`
  + `"toll":{"takes":["gold"],"pays":{"gold":-40}},`
  + `"ruin":{"takes":["gold"],"pays":{"gold":-9223372036854775808}}}}`

// Pays an inventory that has these items and no receipts.
fn paid_items(items: Str, done: Str, flags: Str) -> Text? {
  var before = save_of()
  before.inventory = json.decode<Inventory>(`{"items":` + items + "}")
  now = save_of(done, flags: flags)
  paid = try pay(rules_file.parse(rules_json), now.quests, before.ledger(), now.world)
  json.encode(paid.inventory.items)
}

test paid_items {
  `{"gold":12}`, "rats", ""             => `{"gold":42,"key":1}`
  `{"gold":12}`, "ferry", ""            => `{"gold":12}`
  // Only the net sum has to be within range.
  `{"gold":12}`, "rats", "toll vault"   => `{"gold":2}`
  `{"gold":12}`, "rats hoard", "ruin"   => `{"gold":41,"key":1}`
  `{"gold":39}`, "", "toll"             => none
  `{}`, "", "vault"                     => none
  `{}`, "hoard", ""                     => `{"gold":9223372036854775807}`
  `{"gold":1}`, "hoard", ""             => none
  // A zero is only dropped if the payment left it, and the other items keep their order.
  `{"gold":40,"a":0,"b":1}`, "", "toll" => `{"a":0,"b":1}`
  // The rules don't say what these pay.
  `{}`, "rats loot", ""                 => none
  `{}`, "unlisted", ""                  => none
  `{}`, "", "unlisted"                  => none
  // The reward is there already.
  `{"key":1}`, "rats", ""               => none
  `{"key":1}`, "rats", "vault"          => none
  `{"key":0}`, "rats", ""               => `{"key":1,"gold":30}`
}

test "a payment adds the receipts that were needed, and takes nothing back" {
  var before = save_of(done: "loot", flags: "toll")
  before.inventory = json.decode<Inventory>(`{"items":{"gold":1},"worn":"hat"}`)
  now = save_of(done: "loot ferry rats", flags: "vault")

  paid = pay(rules_file.parse(rules_json), now.quests, before.ledger(), now.world)
  expect paid == Ledger {
    inventory: json.decode<Inventory>(`{"items":{"gold":31},"worn":"hat"}`),
    settled_quests: Set.of(["loot", "rats"]),
    settled_flags: Set.of(["toll", "vault"]),
  }
}
