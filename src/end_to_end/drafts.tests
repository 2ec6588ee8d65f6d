// Interrupted writes leave drafts, and any of those may then be stuck. The drawn test doesn't know
// what the drafts are called.
import json
import unix { FileControl }
import server/scenarios { CommandResult, main_host, power_loss, read_file, run_command, write_file }
import ../samples { after_json, save_of }
import ../save { Save }
import ./commands {
  load_command, loaded_save, loaded_with_no_notice, play, save_command, with_tool,
}
import ./slots { path_of, slot_files, stuck_draft }

// What becomes of the draft that an interrupted save leaves.
type Fate = removable | stuck
type Step = save | rebuild | interrupt(Fate) | free_oldest | free_newest
type Steps = List<Step> where it.size <= 10

fn other_files() -> List<Text> {
  main_host()
    .edit_disk(disk => disk.files.keys())
    .filter(path => path.starts_with("slot/") and not path.ends_with(".save"))
}

// Leaves a whole draft, of a game that the player mustn't get, and returns its path.
fn interrupt_save(stuck: [Text]) -> Text {
  FileControl.rename_new_in.answer_next(:failed(:other))
  expect run_command(save_command, input: json.encode(save_of(items: "ghost"))).exit_code == 3

  [draft] = other_files().filter(path => not path.ends_with("/stuck")) else panic("one is left")
  expect not stuck.has(draft)
  draft
}

// A folder with a file in it can't be removed.
fn jam(draft: Str) {
  scenarios.remove_file(draft)
  write_file("{draft}/stuck", "x")
}

// Runs a command that writes a generation.
fn check_write(command: Str, input: Str, stuck: [Text]) {
  result = run_command(command, input)
  expect result.exit_code == 0 and not result.stdout.contains("draft")
  expect result.stderr.lines().count(line => line.contains("draft")) == stuck.size
  for draft in stuck {
    expect result.stderr.contains("\"{draft}\"") and read_file("{draft}/stuck") == "x"
  }

  expect other_files().size == stuck.size
}

test "no draft is loaded or gets in the way, and only stuck ones are left" (steps: Steps)
    with scenarios {
  with_tool(() => {
    var saved = save_of(volume: 0), generations = 1, stuck = List<Text>()
    check_write(save_command, json.encode(saved), stuck)
    for at, step in steps + [Step.save] {
      match step {
        :save => {
          saved = save_of(volume: at + 1)
          check_write(save_command, json.encode(saved), stuck)
          generations += 1
        }
        :rebuild => {
          write_file(path_of(generations + 1), "")
          check_write(load_command, "", stuck)
          generations += 2
        }
        :interrupt(fate) => {
          draft = interrupt_save(stuck)
          if fate is :stuck {
            jam(draft)
            stuck.push(draft)
          }
        }
        :free_oldest | :free_newest => if not stuck.is_empty() {
          draft = stuck.remove(if step is :free_oldest { 0 } else { stuck.size - 1 })
          scenarios.remove_file("{draft}/stuck")
        }
      }

      power_loss()
      expect loaded_save() == saved
    }
  })
}

test "the next save clears away what an interrupted one left" with scenarios {
  with_tool(() => {
    play(save_of())
    _ = simulate(() => run_command(save_command, input: json.encode(save_of())))
    play(save_of())
    expect slot_files().keys().filter(path => not path.ends_with(".save")) == []
  })
}

test "a draft that can't be removed stops no save or recovery, and is left alone" with scenarios {
  with_tool(() => {
    warning = `salvage: an old draft wasn't removed: "slot/.salvage-draft": the folder isn't empty`
    after = save.parse(after_json)
    write_file(stuck_draft, "x")
    expect run_command(save_command, input: after_json) == CommandResult { stderr: warning + "\n" }
    expect run_command(load_command) == loaded_with_no_notice(after)

    starts_over = each(false, true)
    write_file(path_of(if starts_over { 1 } else { 2 }), "")
    result = run_command(if starts_over { "{load_command} --start-over" } else { load_command })
    notice = json.parse(result.stdout).at("notice").decode<List<Text>>()
    expect result.exit_code == 0 and result.stderr == "{warning}\n{notice.join("\n")}\n"
    expect loaded_save()
      == if starts_over { Save { ..save_of(), preferences: Map() } } else { after }
    expect read_file(stuck_draft) == "x"
  })
}
