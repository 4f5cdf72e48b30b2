import cli
import io
import sockets { Signals }
import system
import ./drive { Drive, DriveError, read_block }
import ./dump
import ./engine { Engine }
import ./journal { Journal }
import ./layout { BlockCount, Layout, Room }
import ./outbox { Outbox }
import ./output
import ./recovery { Damage }
import ./session { BadLine }
import ./shutdown { watching_signals }
import ./simulated_drive { CacheSize }
import ./store_folder { NotOurWarning }

// Only recovery forces a flush.
claim never uses Drive.flush except [Engine.open]

// Each of these has its own claims about what it may write, and when.
claim never uses Drive.write except [
  Journal.blank_spare_blocks,
  Journal.send_transaction,
  Journal.begin_checkpoint,
  Journal.send_overwrites,
  Journal.send_next_copy,
]

// The outbox only sends a block once its last write has been announced.
claim never uses Drive.write except [Outbox.send_block]

// A failed read always takes the same form.
claim never uses Drive.read except [read_block]

// A journaled store of pages and records that stays consistent without waiting for its drive to
// flush.
type Command =
  | create(store: cli.File, Sizes)  // make an empty store in the folder STORE
  // recover the store, and carry out requests from standard input
  | run(store: cli.File, Simulation)
  // recover the store, and print the last transaction kept
  | recover(store: cli.File, Recovery)
  | dump(store: cli.File)  // do the same, and then print every page that's in use, and the records

data Sizes {
  pages: BlockCount = 16_384,     // how many pages the store can hold
  log_blocks: BlockCount = 2048,  // the size of the log, in blocks of 4 KiB
  record_bytes: Room = 0,         // the room for records, each of which costs its length plus 8
}

data Simulation {
  cache: CacheSize = 128,  // how many writes the drive may hold without landing them
  seed: Int = 0,           // decides the order in which writes land, and what a crash loses
}

data Recovery {
  accept_loss: Bool,  // drop a durable transaction that's damaged, and all that follow it
}

Command is cli.Cli
Sizes is cli.Cli
Simulation is cli.Cli
Recovery is cli.Cli

const bad_request: u8 = 1
const store_failed: u8 = 3

data AlreadyReported { exit_code: u8 }

fn run(folder: Path, simulation: Simulation) {
  store_folder.with_drive(folder, simulation.cache, simulation.seed, (edit simulated) => {
    ending = with Drive = edit simulated {
      var engine = Engine.open()
      output.report_recovery(engine)
      watching_signals((edit shutdown) => session.run(edit engine, edit shutdown))
    }

    match ending {
      :closed => {}
      :power_cut => simulated.cut_power()
      :signaled(signal) => Signals.exit_with_signal(signal)
    }
  })
}

fn inspect(folder: Path, shows_contents: Bool = false, accepts_loss: Bool = false) {
  defaults = Simulation {}
  store_folder.with_drive(folder, defaults.cache, defaults.seed, accepts_loss, (edit simulated) => {
    with Drive = edit simulated {
      engine = Engine.open(accepts_loss)
      output.report_recovery(engine)
      if shows_contents { show_contents(engine) }
    }
  })
}

fn show_contents(engine: Engine) {
  var exit_code: u8 = 0
  dump.show_every_page(engine, damage => { exit_code = report(store_failed, "{damage}") })
  dump.show_every_record(engine, damage => { exit_code = report(store_failed, "{damage}") })
  if exit_code != 0 { fail AlreadyReported { exit_code } }
}

// A Path uses /./ as a marker, and becomes invalid if joining a name to it would make one. So a
// path that ends in /. gets its slash while it's still a Setting.
fn folder_of(store: cli.File) -> Path {
  if store.text().ends_with("/.") { "{store.setting()}/" } else { store.path() }
}

fn carry_out(command: Command) {
  match command {
    :create(store, Sizes { pages, log_blocks, record_bytes }) =>
      store_folder.create(folder_of(store), Layout { pages, log_blocks, record_bytes })
    :run(store, simulation) => run(folder_of(store), simulation)
    :recover(store, options) => inspect(folder_of(store), accepts_loss: options.accept_loss)
    :dump(store) => inspect(folder_of(store), shows_contents: true)
  }
}

fn report(exit_code: u8, message: Str) -> u8 {
  io.report(exit_code, "cabinet: {system.unquoted_line(message)}")
}

fn main() -> u8 {
  command = cli.read<Command>("cabinet") catch e { return cli.report(e) }
  carry_out(command) catch e {
    return match e {
      AlreadyReported(reported) => reported.exit_code
      BadLine(line) => report(bad_request, "line {line.number}: {line.reason}")
      Damage(damage) => report(store_failed, "{damage}")
      DriveError(error) => report(store_failed, error.message)
      NotOurWarning(found) => report(store_failed, "{found}")
      io.Error(error) => report(store_failed, error.unquoted())
    }
  }

  0
}
