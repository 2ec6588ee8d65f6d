// Interrupted writes leave drafts, and any of those may then be stuck. These tests don't know what
// the drafts are called.
import json
import unix { FileControl }
import server/scenarios { main_host, power_loss, read_file, run_command, write_file }
import ../samples { save_of }
import ./commands { load_command, loaded_save, save_command, with_tool }
import ./slots { path_of }

// What becomes of the draft that an interrupted save leaves.
type Fate = removable | stuck
type Step = save | rebuild | interrupt(Fate) | free_oldest | free_newest
type Steps = List<Step> where it.size <= 10

fn other_files() -> List<Text> {
  main_host()
    .edit_disk(disk => disk.files.keys())
    .filter(path => path.starts_with("slot/") and not path.ends_with(".save"))
}

// Leaves a whole draft, of a game that the player mustn't get, and returns its path.
fn interrupt_save(stuck: [Text]) -> Text {
  FileControl.rename_new_in.answer_next(:failed(:other))
  expect run_command(save_command, input: json.encode(save_of(items: "ghost"))).exit_code == 3

  [draft] = other_files().filter(path => not path.ends_with("/stuck")) else panic("one is left")
  expect not stuck.has(draft)
  draft
}

// A folder with a file in it can't be removed.
fn jam(draft: Str) {
  scenarios.remove_file(draft)
  write_file("{draft}/stuck", "x")
}

// Runs a command that writes a generation.
fn check_write(command: Str, input: Str, stuck: [Text]) {
  result = run_command(command, input)
  expect result.exit_code == 0 and not result.stdout.contains("draft")
  expect result.stderr.lines().count(line => line.contains("draft")) == stuck.size
  for draft in stuck {
    expect result.stderr.contains("\"{draft}\"") and read_file("{draft}/stuck") == "x"
  }

  expect other_files().size == stuck.size
}

test "no draft is loaded or gets in the way, and only stuck ones are left" (steps: Steps)
    with scenarios {
  with_tool(() => {
    var saved = save_of(volume: 0), generations = 1, stuck = List<Text>()
    check_write(save_command, json.encode(saved), stuck)
    for at, step in steps + [Step.save] {
      match step {
        :save => {
          saved = save_of(volume: at + 1)
          check_write(save_command, json.encode(saved), stuck)
          generations += 1
        }
        :rebuild => {
          write_file(path_of(generations + 1), "")
          check_write(load_command, "", stuck)
          generations += 2
        }
        :interrupt(fate) => {
          draft = interrupt_save(stuck)
          if fate is :stuck {
            jam(draft)
            stuck.push(draft)
          }
        }
        :free_oldest | :free_newest => if not stuck.is_empty() {
          draft = stuck.remove(if step is :free_oldest { 0 } else { stuck.size - 1 })
          scenarios.remove_file("{draft}/stuck")
        }
      }

      power_loss()
      expect loaded_save() == saved
    }
  })
}
