import cli
import io
import system
import ./layout { BlockCount, Layout }
import ./store_folder

// A journaled store of pages that stays consistent without waiting for its drive to flush.
type Command =
  | create(store: cli.File, Sizes)  // make an empty store in the folder STORE

data Sizes {
  pages: BlockCount = 16_384,     // how many pages the store can hold
  log_blocks: BlockCount = 2048,  // the size of the log, in blocks of 4 KiB
}

Command is cli.Cli
Sizes is cli.Cli

const store_failed: u8 = 3

fn report(exit_code: u8, message: Str) -> u8 {
  io.report(exit_code, "cabinet: {system.unquoted_line(message)}")
}

fn main() -> u8 {
  command = cli.read<Command>("cabinet") catch e { return cli.report(e) }
  {
    match command {
      :create(store, Sizes { pages, log_blocks }) =>
        store_folder.create(store.path(), Layout { pages, log_blocks })
    }
  } catch e {
    return report(store_failed, e.unquoted())
  }

  0
}
