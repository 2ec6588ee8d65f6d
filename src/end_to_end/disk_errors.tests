// A disk that fails to read or to sync, or is full.
import io
import json
import system
import unix { FileInfo }
import server/scenarios { CommandResult, main_host, run_command, write_file }
import ../faults { Call, Fault, FaultyDisk, ebadmsg, eio, enoent, euclean }
import ../main as tool
import ../samples { rules_json, save_of }
import ./commands { fill_slot_and_damage, load_command, loaded_save, play, save_command, with_tool }
import ./slots { bytes_of, damage, path_of, slot_files }

// The program named "faulty" is this one, on a disk that has the fault.
fn with_faulty_tool(fault: Fault, scene: fn()) {
  scenarios.run(
    tool.main,
    autostart: false,
    files: [("rules.json", rules_json)],
    other_programs: _ => with Disk, FileInfo = FaultyDisk([fault]) { tool.main() },
    scene,
  )
}

// `invalid` means that the file system has no way to sync a folder, which io takes for success.
type SyncError = system.FsError where it is not :invalid

test "three quick read errors don't take progress back" with scenarios {
  with_tool(() => {
    play(save_of())
    play(save_of(done: "rats", items: "gold"))
    for _ in 0..3 { Disk.read_at.answer_next(:failed(:other)) }

    expect loaded_save() == save_of(done: "rats", items: "gold")
    expect slot_files().size == 2
  })
}

test "no lasting error costs progress, unless it says that the data is bad" with scenarios {
  (errno, call, failing) = (each(1..=133), each(Call.all), each("3", "2"))
  with_faulty_tool(Fault { file: failing, call, errors: :lasting(errno) }, () => {
    for volume in 1..=3 { play(save_of(volume: volume)) }
    if failing == "2" { damage(3, [:preferences]) }  // Only a recovery reads an older generation.
    before = slot_files()

    if errno == eio or errno == ebadmsg or errno == euclean or (errno == enoent and call is :open) {
      expect run_command(load_command, program: "faulty").exit_code == 0
      expect loaded_save() == save_of(volume: if failing == "3" { 2 } else { 1 })
      return
    }

    for options in ["", " --repair", " --start-over", " --repair --start-over"] {
      result = run_command(load_command + options, program: "faulty")
      expect result.exit_code == 3 and result.stdout == "" and slot_files() == before
    }
  })
}

test "a wrong checksum or an empty file isn't waited for" with scenarios {
  with_tool(() => {
    fill_slot_and_damage()
    write_file(path_of(4), "")
    write_file(path_of(3), bytes_of(3).replace("apple", "grape"))

    began = Clock.monotonic()
    expect loaded_save() == save_of(items: "apple", volume: 9)
    expect Clock.monotonic() - began < 1s
  })
}

test "an intact save loads from a disk that has gone read-only" with scenarios {
  with_tool(() => {
    play(save_of(items: "apple"))
    Disk.sync_yielding.answer_next(:failed(:read_only))
    expect loaded_save() == save_of(items: "apple")
  })
}

test "however the sync fails, an intact save loads as usual, with a warning" (
  reason: SyncError,
  was_rebuilt: Bool,
) with scenarios {
  with_tool(() => {
    for volume in 1..=2 { play(save_of(volume: volume)) }
    if was_rebuilt { damage(2, [:preferences]) }
    usual = run_command(load_command)

    Disk.sync_yielding.answer_next(:failed(reason))
    warning = "salvage: the folder wasn't synced: {io.Error { path: "slot", reason }}\n"
    expect run_command(load_command)
      == CommandResult { stdout: usual.stdout, stderr: warning + usual.stderr }
  })
}

test "a save or a rebuild fails if its file or its name can't be synced" with scenarios {
  with_tool(() => {
    fill_slot_and_damage()
    before = slot_files()
    syncs = each(0..=2)
    main_host().edit_disk(disk => { disk.syncs_before_failure = syncs })

    command = each(save_command, load_command)
    expect run_command(command, input: json.encode(save_of())).exit_code == 3
    expect slot_files().filter((path, _) => before.has(path)) == before
  })
}

test "on a full disk, nothing is removed to make room" with scenarios {
  with_tool(() => {
    fill_slot_and_damage()
    before = slot_files()
    main_host().edit_disk(disk => { disk.free_bytes = 5_000 })
    expect run_command(load_command).exit_code == 3
    expect run_command(save_command, input: json.encode(save_of())).exit_code == 3
    expect slot_files() == before
  })
}
