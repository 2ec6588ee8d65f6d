// Commands that are killed, lose power or run at the same time.
import json
import server/scenarios {
  check_all_or_nothing, check_concurrent, power_loss, run_command, write_file,
}
import ../frames
import ../generation
import ../losses { Undone }
import ../samples { after_json, before_json, save_of }
import ../save { Save }
import ./commands {
  damaged_sections, fill_slot_and_damage, load_command, loaded_losses, loaded_save, play,
  repair_command, save_command, with_tool,
}
import ./slots { damage, number_of, path_of, slot_files, stuck_draft }

fn blocks_read() -> Int {
  Disk.read_at.calls.count(call => call.result is :ok(n) and n == frames.block_size)
}

test "whatever fails during a save, the old one or the new one loads" with scenarios {
  with_tool(() => {
    for volume in 1..=5 { play(save_of(volume: volume)) }
    if each(false, true) { write_file(stuck_draft, "x") }
    check_all_or_nothing(save_command, input: json.encode(save_of(done: "rats")), reads: [
      load_command,
    ])
  })
}

test "whatever fails during a repair, the player is paid once" with scenarios {
  with_tool(() => {
    for _ in 0..2 { play(save.parse(before_json)) }
    for _ in 0..2 { play(save.parse(after_json)) }
    for number in 3..=4 { damage(number, [:inventory]) }
    if each(false, true) { write_file(stuck_draft, "x") }

    _ = simulate(() => run_command(repair_command))
    power_loss()
    expect loaded_save(repair_command) == save.parse(after_json)
  })
}

test "whatever fails during a rebuild, the originals stay as they were" with scenarios {
  with_tool(() => {
    fill_slot_and_damage()
    before = slot_files()

    read_before = blocks_read()
    result = simulate(() => run_command(load_command))
    blocks_missed = 5 * 4 - (blocks_read() - read_before)
    power_loss()

    after = slot_files()
    is_written = after.get(path_of(6)) is some(file)
      and generation.decode(number_of(6), file).whole() is not none
    if result.exit_code == 0 { expect is_written }
    for path, bytes in before { expect after.get(path) == bytes }

    // A block that a fault kept the rebuild from reading is more damage, which has to be reported.
    loaded = loaded_save()
    losses = loaded_losses()
    unread = damaged_sections(losses)
    if not is_written or blocks_missed == 0 { expect unread == [:inventory] }

    expected = save_of(items: "apple", volume: 9)
    expect Save { ..loaded, preferences: expected.preferences } == expected
    expect (loaded.preferences == expected.preferences) == not unread.has(:preferences)
    expect losses.has(:quest(Undone { id: "rats" })) == not unread.has(:quests)
  })
}

test "a rebuild that was interrupted is made durable by the next load" with scenarios {
  with_tool(() => {
    fill_slot_and_damage()
    _ = simulate(() => run_command(load_command))
    expect run_command(load_command).exit_code == 0
    power_loss()
    expect slot_files().has(path_of(6))
  })
}

test "two commands at once act as if one ran after the other" with scenarios {
  with_tool(() => {
    fill_slot_and_damage()
    check_concurrent(
      each(save_command, load_command, repair_command),
      each(save_command, load_command, repair_command),
      reads: [load_command],
      first_input: json.encode(save_of(items: "pear")),
      second_input: json.encode(save_of(items: "plum")),
    )
  })
}
