// Prints a store's contents, for `cabinet dump`. It goes on past a damaged page or record, so that
// it doesn't hide the good ones.
import ./engine { Engine }
import ./output { Listing, page_line, print_line }
import ./recovery { Damage }

pub fn show_every_page(engine: Engine, on_damage: fn(Damage)) {
  for page in 0..engine.journal.layout.pages {
    if not engine.has(page) { continue }
    print_line(page_line(engine, page)) catch Damage(damage) { on_damage(damage) }
  }
}

pub fn show_every_record(engine: Engine, on_damage: fn(Damage)) {
  var listing = Listing(engine)
  while listing.advance(engine) is some(interruption) {
    match interruption {
      :full(piece) => print_line(piece)
      :damaged(number) => {
        // The report goes to another stream, and has to follow the records before it.
        if listing.take_piece() is some(piece) { print_line(piece) }
        on_damage(:bad_record(number))
      }
    }
  }

  if listing.take_piece() is some(piece) { print_line(piece) }
}
