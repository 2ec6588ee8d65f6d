test "rules with a misspelled member, or two sources for a unique item, are refused" {
  expect parse(`{"quests":{"a":{"unlock":["x"]}}}`) fails json.Error { .. }

  twice = `"quests":{"a":{"gives":["gem"]}},"flags":{"b":{"gives":["gem"]}}`
  expect parse("\{{twice}}") fails SharedReward { item: "gem" }
  expect parse("\{{twice},\"common_items\":[\"gem\"]}").common_items.has("gem")
}

test "a minimum is refused for a reward that isn't common, whatever else moves it or it pays" {
  event = each(
    `{"a":{"gives":["gem"]}}`,
    `{"a":{"gives":["gem"],"takes":["gem"],"pays":{"gem":-1}}}`,
    `{"a":{"takes":["gem"]},"b":{"gives":["key","gem"]}}`,
  )
  members = `"at_least":{"arrow":1,"gem":1},"quests":` + each("", `{},"flags":`) + event
  expect parse("\{{members}}") fails FreeReward { item: "gem" }
  expect parse("\{{members},\"common_items\":[\"gem\"]}").at_least.has("gem")
}

// The event gives a gem, takes a key, and may do either with gold.
fn pays_mismatch(kind: EventKind, pays: Str) -> (Text, Mismatch)? {
  event = `{"a":{"gives":["gem","gold"],"takes":["key","gold"],"pays":` + pays + "}}"
  events = if kind is :quest { event } else { `{},"flags":` + event }
  _ = parse(`{"quests":` + events + "}") catch WrongPay(e) { return (e.item, e.mismatch) }
  none
}

test pays_mismatch {
  :quest, `{"gem":1,"key":-1,"gold":5}`          => none
  :quest, `{"gem":0,"key":0,"gold":-5}`          => none
  :quest, `{"key":-1,"gold":5}`                  => ("gem", :left_out)
  :flag, `{"gem":1,"gold":5}`                    => ("key", :left_out)
  :flag, `{}`                                    => ("gem", :left_out)
  :quest, `{"gem":1,"key":-1,"gold":5,"pear":0}` => ("pear", :not_moved)
  :quest, `{"gem":1,"key":1,"gold":5}`           => ("key", :not_given)
  :flag, `{"gem":-1,"key":-1,"gold":5}`          => ("gem", :not_taken)
}

test leads_to_amount {
  "quests.rats.pays.gold" => true
  "at_least.arrow"        => true
  "quests.rats.pays"      => false
  "at_least"              => false
  "quests.rats.title"     => false
}
