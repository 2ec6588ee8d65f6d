// The command line: reads the arguments and the input, prints the result and picks the exit code.
import cli
import io
import json
import system
import ./consistency
import ./generation { Generation, UnknownFormat }
import ./loader { LoadError }
import ./losses
import ./notice
import ./payments
import ./rebuild
import ./rules { Rules }
import ./rules_file
import ./save
import ./store

must only panic explicitly

// Whatever is written keeps the studio's rules, whether the game saved it or it was rebuilt.
claim before store.Store.write(_, _, added) {
  any read_rules(_) returned studio { rebuild.keeps_rules(studio, added) }
}

// Its receipts list just its own quests and flags, so they can stand in for those sections.
claim before store.Store.write(_, _, added) { generation.has_own_receipts(added) }

// Each loss that's stored with it is true of it, and so stays true each time that it's loaded.
claim before store.Store.write(_, _, added) {
  every loss in added.losses { losses.describes(added, loss) }
}

// A generation is removed only once a later one is durable.
claim before store.Store.remove(_, removed) {
  any store.Store.write(_, written, _) returned _ { removed < written }
}

// With that one, five later generations are left.
claim before store.Store.remove(saves, removed) {
  saves.numbers.count(number => number > removed) >= 4
    and any store.Store.write(_, written, _) returned _ {
      every number in saves.numbers { number < written }
    }
}

// Files aren't changed in any other way.
claim never uses files except [
  files.read,
  io.Folder.open_to_edit,
  io.Folder.open_or_create,
  io.Folder.lock,
  io.Folder.sync,
  store.Store.write,
  store.Store.remove,
]

// Keeps generations of a game's save, and rebuilds a damaged one from their intact sections.
type Command =
  | save(folder: cli.File, SaveOptions)  // add the JSON on standard input as a new generation
  | load(folder: cli.File, LoadOptions)  // print the newest save, rebuilt first if it's damaged

data SaveOptions {
  rules: cli.File,  // the studio's consistency rules
}

data LoadOptions {
  rules: cli.File,   // the studio's consistency rules
  repair: Bool,      // restore a damaged section from the intact ones
  start_over: Bool,  // if no progress can be recovered, begin again with just the preferences
}

Command is cli.Cli
SaveOptions is cli.Cli
LoadOptions is cli.Cli

table Exit     | code: u8 {
  refused      | 1
  bad_rules    | 2
  io_failed    | 3
  no_save      | 4
  unrecovered  | 5
  newer_format | 6
}

data Failure { exit: Exit, message: Text }

fn read_rules(file: cli.File) -> Rules {
  rules_file.parse(io.read(file.path())) catch e {
    is_worth_retrying = e is io.Error(error) and not is_wrong_path(file.path(), error.reason)
    exit: Exit = if is_worth_retrying { :io_failed } else { :bad_rules }
    fail Failure { exit, message: "can't read the rules: {e}" }
  }
}

// Any other reason is a failure of the disk or the system.
fn is_wrong_path(path: Path, reason: system.FsError) -> Bool {
  match reason {
    :missing | :not_folder | :invalid | :link | :denied | :is_folder => true
    // A socket gives the same error as a file whose device has gone.
    :not_file => io.stat(path)?.kind is not some(:file)
    else => false
  }
}

fn run_save(folder: Path, options: SaveOptions) {
  // A save only succeeds once all that the game handed over is durable.
  claim if succeeds {
    any io.read_stdin(_) returned source {
      any store.Store.write(_, _, written) returned _ {
        any save.parse(parsed) returned handed_over {
          parsed == source and identical(written.save(), handed_over) and written.losses.size == 0
        }
      }
    }
  }

  studio = read_rules(options.rules)
  input = io.read_stdin()
  given = save.parse(input) catch e {
    fail Failure { exit: :refused, message: "that isn't a save: {e}" }
  }

  if consistency.violation(studio, given.quests, given.ledger(), given.world) is some(violation) {
    fail Failure { exit: :refused, message: "that save breaks the rules: {violation}" }
  }

  store.open_or_create(folder).add_and_prune(Generation.of(given, Clock.now()))
}

fn run_load(folder: Path, options: LoadOptions) {
  // Progress is only given up if the game asked for that.
  claim if not options.start_over { rebuild.start_over never called }

  // Nor is anything paid.
  claim if not options.repair { payments.pay never called }

  // Loading never removes or changes a generation. A write can only add one.
  claim never uses files except [
    files.read,
    io.Folder.open_to_edit,
    io.Folder.lock,
    io.Folder.sync,
    store.Store.write,
  ]

  studio = read_rules(options.rules)
  loaded = loader.load(folder, studio, options.repair, options.start_over)
  lines = notice.lines(studio, loaded.losses)
  for line in lines { io.print_error(line) }

  output = json.object().put("save", loaded.save()).put("lost", loaded.losses).put("notice", lines)
  io.write_stdout(output.finish() + "\n")
}

fn run(command: Command) {
  match command {
    :save(folder, options) => run_save(folder.path(), options)
    :load(folder, options) => run_load(folder.path(), options)
  }
}

fn report(exit: Exit, message: Str) -> u8 {
  io.report(exit.code, "salvage: {system.unquoted_line(message)}")
}

fn main() -> u8 {
  command = cli.read<Command>("salvage") catch e { return cli.report(e) }
  run(command) catch e {
    return match e {
      Failure(failure) => report(failure.exit, failure.message)
      LoadError(:no_save) => report(:no_save, "there's no save yet")
      LoadError(:unrecoverable) => {
        report(
          :unrecovered,
          "no progress can be recovered, and nothing was changed (see --start-over)",
        )
      }
      io.Error(error) => report(:io_failed, "{error}")
      UnknownFormat(unknown) => {
        report(:newer_format, "generation {unknown.number} needs a newer version of this program")
      }
    }
  }

  0
}
