// The command line, the rules file and the exit codes. The other tests of main are in end_to_end/.
import server/scenarios { main_host, run_command, write_file }
import ./end_to_end/commands { load_command, play, save_command, stopped, with_tool }
import ./end_to_end/slots { damage, slot_files }
import ./frames { Frame }
import ./samples { rules_json, save_of }

test "wrong arguments, no save and a newer format each have their exit code" with scenarios {
  with_tool(() => {
    expect run_command("load slot").exit_code == 2
    expect run_command("load slot --rules x")
      == stopped(2, `can't read the rules: "x": no such file or folder`)
    expect run_command("load rules.json --rules rules.json").exit_code == 3

    expect run_command(load_command) == stopped(4, "there's no save yet")
    write_file("slot/notes.txt", "")
    expect run_command(load_command) == stopped(4, "there's no save yet")

    write_file("slot/000001.save", frames.encode(1, [Frame { tag: 'Z', payload: [] }]))
    expect run_command(load_command)
      == stopped(6, "generation 1 needs a newer version of this program")

    write_file("slot/{Int.max_value()}.save", "")
    expect run_command(save_command, input: json.encode(save_of())).exit_code == 3
  })
}

test "unreadable rules are only called wrong if their path is to blame" with scenarios {
  with_tool(() => {
    play(save_of())
    damage(1, [:preferences])
    before = slot_files()

    for reason in system.FsError.all {
      is_path_wrong = reason is :missing | :not_folder | :invalid | :link | :denied | :is_folder
      for command in [save_command, load_command] {
        Fs.read.answer_next(:failed(reason))
        result = run_command(command, input: json.encode(save_of()))
        expect (reason, result.exit_code) == (reason, if is_path_wrong { 2 } else { 3 })
        expect result.stdout == "" and result.stderr.contains("rules.json")
      }
    }

    expect slot_files() == before
  })
}

test "a folder, a forbidden file or a device that can't be opened is a wrong path" with scenarios {
  with_tool(() => {
    write_file("folder/a", "")
    write_file("forbidden", rules_json)
    main_host().edit_disk(disk => { disk.denied = ["forbidden"] })

    path = each("folder", "forbidden", "rules.json/a", "/dev/null")
    if path == "/dev/null" { Fs.read.answer_next(:failed(:not_file)) }
    result = run_command("{each("save", "load")} slot --rules {path}")
    expect result.exit_code == 2 and result.stderr.contains(path)
  })
}

test "both commands refuse rules with a wrong `pays`, and name the item" with scenarios {
  with_tool(() => {
    play(save_of())
    wrong = each("", `,"iron_key":-1`, `,"iron_key":1.5`, `,"iron_key":"1"`, `,"iron_key":1e30`)
    write_file("rules.json", rules_json.replace(`30, "iron_key": 1`, "30{wrong}"))

    result = run_command(each(save_command, load_command), input: json.encode(save_of()))
    expect result.exit_code == 2 and result.stdout == "" and result.stderr.contains("iron_key")
  })
}

test "a folder with just a draft and other files has no save, even to start over" with scenarios {
  with_tool(() => {
    for name in ["notes.txt", "7.save", ".salvage-draft"] { write_file("slot/{name}", "mine") }
    expect run_command("{load_command} --start-over") == stopped(4, "there's no save yet")
  })
}

test "a file in place of the folder is a failure, and is named" with scenarios {
  with_tool(() => {
    write_file("slot", "not a folder")
    result = run_command(load_command)
    expect result.exit_code == 3 and result.stdout == "" and result.stderr.contains("slot")
  })
}

test "rules that give a unique item twice are refused, even for an undamaged save" with scenarios {
  with_tool(() => {
    play(save_of())
    twice = `{"quests":{"mine":{"gives":["gem"]}},"flags":{"chest":{"gives":["gem"]}}}`
    write_file("rules.json", twice)
    expect run_command(load_command)
      == stopped(2, `can't read the rules: "gem" is given twice, so it has to be in common_items`)
  })
}
