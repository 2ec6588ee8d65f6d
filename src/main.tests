// The command line, the rules file and the exit codes. The other tests of main are in end_to_end/.
import unix { FileInfo }
import server/scenarios {
  CommandResult, check_all_or_nothing, check_concurrent, main_host, power_loss, read_file,
  run_command, write_file,
}
import ./end_to_end/commands {
  damaged_sections, fill_slot_and_damage, load_command, loaded_losses, loaded_save,
  loaded_with_no_notice, play, repair_command, save_command, stopped, with_tool,
}
import ./end_to_end/slots { Block, bytes_of, damage, number_of, path_of, slot_files, stuck_draft }
import ./faults { Call, Fault, FaultyDisk, ebadmsg, eio, enoent, euclean }
import ./frames { Frame }
import ./generation { Generation }
import ./losses { Undone }
import ./samples { after_json, before_json, rules_json, save_of }
import ./save { Save }

test "each other reason to stop has its exit code" with scenarios {
  with_tool(() => {
    expect run_command("load slot").exit_code == 2
    expect run_command("load slot --rules x")
      == stopped(2, `can't read the rules: "x": no such file or folder`)
    expect run_command("load rules.json --rules rules.json").exit_code == 3

    expect run_command(load_command) == stopped(4, "there's no save yet")
    write_file("slot/notes.txt", "")
    expect run_command(load_command) == stopped(4, "there's no save yet")

    write_file("slot/000001.save", frames.encode(1, [Frame { tag: 'Z', payload: [] }]))
    expect run_command(load_command)
      == stopped(6, "generation 1 needs a newer version of this program")

    write_file("slot/{Int.max_value()}.save", "")
    expect run_command(save_command, input: json.encode(save_of())).exit_code == 3
  })
}

test "unreadable rules are only called wrong if their path is to blame" with scenarios {
  with_tool(() => {
    play(save_of())
    damage(1, [:preferences])
    before = slot_files()

    for reason in system.FsError.all {
      is_path_wrong = reason is :missing | :not_folder | :invalid | :link | :denied | :is_folder
      for command in [save_command, load_command] {
        Fs.read.answer_next(:failed(reason))
        result = run_command(command, input: json.encode(save_of()))
        expect (reason, result.exit_code) == (reason, if is_path_wrong { 2 } else { 3 })
        expect result.stdout == "" and result.stderr.contains("rules.json")
      }
    }

    expect slot_files() == before
  })
}

test "a folder, a forbidden file or a device that can't be opened is a wrong path" with scenarios {
  with_tool(() => {
    write_file("folder/a", "")
    write_file("forbidden", rules_json)
    main_host().edit_disk(disk => { disk.denied = ["forbidden"] })

    path = each("folder", "forbidden", "rules.json/a", "/dev/null")
    if path == "/dev/null" { Fs.read.answer_next(:failed(:not_file)) }
    result = run_command("{each("save", "load")} slot --rules {path}")
    expect result.exit_code == 2 and result.stderr.contains(path)
  })
}

test "both commands refuse rules with a wrong `pays`, and name the item" with scenarios {
  with_tool(() => {
    play(save_of())
    wrong = each("", `,"iron_key":-1`, `,"iron_key":1.5`, `,"iron_key":"1"`, `,"iron_key":1e30`)
    write_file("rules.json", rules_json.replace(`30, "iron_key": 1`, "30{wrong}"))

    result = run_command(each(save_command, load_command), input: json.encode(save_of()))
    expect result.exit_code == 2 and result.stdout == "" and result.stderr.contains("iron_key")
  })
}

test "a block that's left from an interrupted save of the same number isn't loaded" with scenarios {
  with_tool(() => {
    earlier = save_of(items: "apple")
    play(earlier)
    play(save_of(done: "rats", items: "gold gold", flags: "mill_chest"))

    // The checksum and the number are good. With this block, a reward could be had twice, or never.
    interrupted = Generation.of(earlier, samples.noon).encode(number_of(2))
    damage(2, [each(Block.quests, Block.inventory, Block.world)], :stale(interrupted))

    expect loaded_save() == earlier
    expect not loaded_losses().is_empty()
  })
}

test "whatever fails during a save, the old one or the new one loads" with scenarios {
  with_tool(() => {
    for volume in 1..=5 { play(save_of(volume: volume)) }
    if each(false, true) { write_file(stuck_draft, "x") }
    check_all_or_nothing(save_command, input: json.encode(save_of(done: "rats")), reads: [
      load_command,
    ])
  })
}

test "whatever fails during a repair, the player is paid once" with scenarios {
  with_tool(() => {
    for _ in 0..2 { play(save.parse(before_json)) }
    for _ in 0..2 { play(save.parse(after_json)) }
    for number in 3..=4 { damage(number, [:inventory]) }
    if each(false, true) { write_file(stuck_draft, "x") }

    _ = simulate(() => run_command(repair_command))
    power_loss()
    expect loaded_save(repair_command) == save.parse(after_json)
  })
}

test "the next save clears away what an interrupted one left" with scenarios {
  with_tool(() => {
    play(save_of())
    _ = simulate(() => run_command(save_command, input: json.encode(save_of())))
    play(save_of())
    expect slot_files().keys().filter(path => not path.ends_with(".save")) == []
  })
}

test "a draft that can't be removed stops no save or recovery, and is left alone" with scenarios {
  with_tool(() => {
    warning = `salvage: an old draft wasn't removed: "slot/.salvage-draft": the folder isn't empty`
    after = save.parse(after_json)
    write_file(stuck_draft, "x")
    expect run_command(save_command, input: after_json) == CommandResult { stderr: warning + "\n" }
    expect run_command(load_command) == loaded_with_no_notice(after)

    starts_over = each(false, true)
    write_file(path_of(if starts_over { 1 } else { 2 }), "")
    result = run_command(if starts_over { "{load_command} --start-over" } else { load_command })
    notice = json.parse(result.stdout).at("notice").decode<List<Text>>()
    expect result.exit_code == 0 and result.stderr == "{warning}\n{notice.join("\n")}\n"
    expect loaded_save()
      == if starts_over { Save { ..save_of(), preferences: Map() } } else { after }
    expect read_file(stuck_draft) == "x"
  })
}

fn blocks_read() -> Int {
  Disk.read_at.calls.count(call => call.result is :ok(n) and n == frames.block_size)
}

test "whatever fails during a rebuild, the originals stay as they were" with scenarios {
  with_tool(() => {
    fill_slot_and_damage()
    before = slot_files()

    read_before = blocks_read()
    result = simulate(() => run_command(load_command))
    blocks_missed = 5 * 4 - (blocks_read() - read_before)
    power_loss()

    after = slot_files()
    is_written = after.get(path_of(6)) is some(file)
      and generation.decode(number_of(6), file).whole() is not none
    if result.exit_code == 0 { expect is_written }
    for path, bytes in before { expect after.get(path) == bytes }

    // A block that a fault kept the rebuild from reading is more damage, which has to be reported.
    loaded = loaded_save()
    losses = loaded_losses()
    unread = damaged_sections(losses)
    if not is_written or blocks_missed == 0 { expect unread == [:inventory] }

    expected = save_of(items: "apple", volume: 9)
    expect Save { ..loaded, preferences: expected.preferences } == expected
    expect (loaded.preferences == expected.preferences) == not unread.has(:preferences)
    expect losses.has(:quest(Undone { id: "rats" })) == not unread.has(:quests)
  })
}

test "a rebuild that was interrupted is made durable by the next load" with scenarios {
  with_tool(() => {
    fill_slot_and_damage()
    _ = simulate(() => run_command(load_command))
    expect run_command(load_command).exit_code == 0
    power_loss()
    expect slot_files().has(path_of(6))
  })
}

test "three quick read errors don't take progress back" with scenarios {
  with_tool(() => {
    play(save_of())
    play(save_of(done: "rats", items: "gold"))
    for _ in 0..3 { Disk.read_at.answer_next(:failed(:other)) }

    expect loaded_save() == save_of(done: "rats", items: "gold")
    expect slot_files().size == 2
  })
}

// The program named "faulty" is this one, on a disk that has the fault.
fn with_faulty_tool(fault: Fault, scene: fn()) {
  scenarios.run(
    main,
    autostart: false,
    files: [("rules.json", rules_json)],
    other_programs: _ => with Disk, FileInfo = FaultyDisk([fault]) { main() },
    scene,
  )
}

test "no lasting error costs progress, unless it says that the data is bad" with scenarios {
  (errno, call, failing) = (each(1..=133), each(Call.all), each("3", "2"))
  with_faulty_tool(Fault { file: failing, call, errors: :lasting(errno) }, () => {
    for volume in 1..=3 { play(save_of(volume: volume)) }
    if failing == "2" { damage(3, [:preferences]) }  // Only a recovery reads an older generation.
    before = slot_files()

    if errno == eio or errno == ebadmsg or errno == euclean or (errno == enoent and call is :open) {
      expect run_command(load_command, program: "faulty").exit_code == 0
      expect loaded_save() == save_of(volume: if failing == "3" { 2 } else { 1 })
      return
    }

    for options in ["", " --repair", " --start-over", " --repair --start-over"] {
      result = run_command(load_command + options, program: "faulty")
      expect result.exit_code == 3 and result.stdout == "" and slot_files() == before
    }
  })
}

test "a wrong checksum or an empty file isn't waited for" with scenarios {
  with_tool(() => {
    fill_slot_and_damage()
    write_file(path_of(4), "")
    write_file(path_of(3), bytes_of(3).replace("apple", "grape"))

    began = Clock.monotonic()
    expect loaded_save() == save_of(items: "apple", volume: 9)
    expect Clock.monotonic() - began < 1s
  })
}

test "an intact save loads from a disk that has gone read-only" with scenarios {
  with_tool(() => {
    play(save_of(items: "apple"))
    Disk.sync_yielding.answer_next(:failed(:read_only))
    expect loaded_save() == save_of(items: "apple")
  })
}

// `invalid` means that the file system has no way to sync a folder, which io takes for success.
type SyncError = system.FsError where it is not :invalid

test "however the sync fails, an intact save loads as usual, with a warning" (
  reason: SyncError,
  was_rebuilt: Bool,
) with scenarios {
  with_tool(() => {
    for volume in 1..=2 { play(save_of(volume: volume)) }
    if was_rebuilt { damage(2, [:preferences]) }
    usual = run_command(load_command)

    Disk.sync_yielding.answer_next(:failed(reason))
    warning = "salvage: the folder wasn't synced: {io.Error { path: "slot", reason }}\n"
    expect run_command(load_command)
      == CommandResult { stdout: usual.stdout, stderr: warning + usual.stderr }
  })
}

test "a save or a rebuild fails if its file or its name can't be synced" with scenarios {
  with_tool(() => {
    fill_slot_and_damage()
    before = slot_files()
    syncs = each(0..=2)
    main_host().edit_disk(disk => { disk.syncs_before_failure = syncs })

    command = each(save_command, load_command)
    expect run_command(command, input: json.encode(save_of())).exit_code == 3
    expect slot_files().filter((path, _) => before.has(path)) == before
  })
}

test "on a full disk, nothing is removed to make room" with scenarios {
  with_tool(() => {
    fill_slot_and_damage()
    before = slot_files()
    main_host().edit_disk(disk => { disk.free_bytes = 5_000 })
    expect run_command(load_command).exit_code == 3
    expect run_command(save_command, input: json.encode(save_of())).exit_code == 3
    expect slot_files() == before
  })
}

test "two commands at once act as if one ran after the other" with scenarios {
  with_tool(() => {
    fill_slot_and_damage()
    check_concurrent(
      each(save_command, load_command, repair_command),
      each(save_command, load_command, repair_command),
      reads: [load_command],
      first_input: json.encode(save_of(items: "pear")),
      second_input: json.encode(save_of(items: "plum")),
    )
  })
}
