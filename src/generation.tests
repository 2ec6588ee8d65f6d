import ./samples { noon, save_of }

fn read_back(source: Str) -> Text? {
  file = Generation.of(save.parse(source), noon).encode(3)
  json.encode((try decode(3, file).whole()).save())
}

fn save_with_member(value: Str) -> Text {
  `{"quests":{"done":[],"a":@},"inventory":{"items":{},"a":@},`.replace("@", value)
    + `"world":{"flags":[],"a":@},"preferences":{"a":@}}`.replace("@", value)
}

test "whatever the game may put in a section reads back" (sample: json.Sample) {
  source = save_with_member(sample.tree().json())
  expect read_back(source) == source
}

test "a save that's nested as deeply as is accepted reads back" {
  var accepted = 0
  for depth in 1..300 {
    source = save_with_member("[".repeat(depth) + "]".repeat(depth))
    _ = save.parse(source) catch _ { break }
    expect read_back(source) == source
    accepted = depth
  }

  expect accepted >= 90
}

test "a wiped block costs one section" {
  whole = Generation.of(save_of(done: "rats", items: "gold"), noon)
  var file = whole.encode(3)
  file[frames.block_size..2 * frames.block_size].fill(0)

  remains = decode(3, file)
  expect remains.whole() is none
  expect remains
    == Remains { quests: whole.quests, world: whole.world, preferences: whole.preferences }
}

// Up to 300 lost quests, so that their list can take several blocks.
type QuestCount = Int where 1 <= it <= 300

test "no section of a rebuilt save is read without all its losses" (
  lost: QuestCount,
  wiped_blocks: u32,
  bytes_cut: u16,
) {
  var rebuilt = Generation.of(save_of(items: "gold"), noon)
  rebuilt.losses = List.filled_by(lost, i => Loss.quest(losses.Undone { id: "quest_{i}" }))

  var file = rebuilt.encode(3)
  for block in 0..file.size / frames.block_size {
    if ((wiped_blocks >> block) & 1) == 1 {
      file[block * frames.block_size..][..frames.block_size].fill(0)
    }
  }

  remains = decode(3, file[..file.size - Int(bytes_cut) % file.size])
  expect remains == Remains {} or remains.losses == rebuilt.losses
}

test "a rebuilt save of format 1 or 2, with one copy of its losses, reads back" {
  var rebuilt = Generation.of(save_of(items: "gold"), noon)
  rebuilt.losses = [:quest(losses.Undone { id: "rats" })]
  file = Generation { ..rebuilt, losses: [] }.encode(3)
    + frames.encode(3, [Frame { tag: 'L', payload: `[{"kind":"quest","id":"rats"}]`.bytes }])
  expect decode(3, file).whole() == rebuilt
}

test "sections that disagree with the receipts are damaged, and the others aren't" {
  var mixed = Generation.of(save_of(done: "ferry", flags: "marsh"), noon)
  mixed.ledger.contents.settled_quests.clear()
  expect decode(3, mixed.encode(3))
    == Remains { world: mixed.world, preferences: mixed.preferences }

  // A rebuilt generation of format 1 can be like that, and still has to load.
  mixed.losses = [:damaged(losses.Fallback { section: :inventory, back_to: noon })]
  expect decode(3, mixed.encode(3)).whole() == mixed
}

test "an intact section in an unknown format isn't taken for damage" {
  file = frames.encode(3, [Frame { tag: each(u8('Q'), u8('Z')), payload: "[2]".bytes }])
  expect decode(3, file) fails UnknownFormat { number: 3 }
}
