// Whether recovery has kept less than it should have, which needs the operator's consent.
part of recovery

// What a pass over the log's blocks has found.
pub data LogSearch {
  durable: Number = 0,  // the last transaction that one of the run's entries says was durable
  unreadable: Set<Address> = Set(),
}

// Why the store has to be refused, unless the operator accepts the loss.
pub fn find_loss(recovered: Recovered, search: LogSearch) -> Damage? {
  // A failed read may have cost a transaction.
  claim if recovered.unreadable is some(at) { result == Damage.unreadable_block(at) }

  // No loss passes that the checkpoint shows.
  claim if result is none { recovered.checkpoint.durable <= recovered.last() }

  if recovered.unreadable is some(at) { return :unreadable_block(at) }
  durable = max(recovered.checkpoint.durable, search.durable)
  if durable > recovered.last() { :lost_transaction(recovered.last() + 1) } else { none }
}

// Tries every block of the log, since it isn't known where a damaged entry ends. It stops early if
// the store is sure to be refused. Once a loss is accepted, the entries don't matter.
pub fn search_log(recovered: Recovered, accepts_loss: Bool = false) -> LogSearch {
  claim never uses Drive except [Drive.read]

  // No loss passes that a whole entry shows.
  claim every image: Image, entry: Entry, position: Size {
    if succeeds
        and not accepts_loss
        and find_loss(recovered, result) is none
        and reads_from(image)
        and position < recovered.layout.log_blocks
        and entry.stands_out(image, recovered.layout, position) {
      not shows_loss(entry, recovered)
    }
  }

  // But for a failed read, a loss is only found if the checkpoint or a whole entry shows it. It's
  // that of the first transaction that wasn't kept.
  claim every image: Image {
    if succeeds
        and reads_from(image)
        and recovered.unreadable is none
        and find_loss(recovered, result) is some(damage) {
      damage is :lost_transaction(number)
        and number == recovered.last() + 1
        and (recovered.checkpoint.durable > recovered.last() or any entry: Entry, position: Size {
          entry.is_read_at(image, recovered.layout, position) and shows_loss(entry, recovered)
        })
    }
  }

  (layout, run) = (recovered.layout, recovered.checkpoint.run)
  var search = LogSearch {}
  for position in 0..layout.log_blocks {
    if not accepts_loss and find_loss(recovered, search) is not none { break }
    {
      if accepts_loss {
        _ = read_block(layout.log_address(position))
      } else if entries.search_at(layout, position, run) is some(entry) {
        search.durable = max(search.durable, entry.durable)
      }
    } catch Unreadable { at } {
      _ = search.unreadable.add(at)
    }
  }

  search
}
