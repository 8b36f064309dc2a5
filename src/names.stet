// Small types that the other modules share. The form of a name or a title is part of its type, so
// it's checked once, where it's read from a request or from the disk.

pub type BookId = Text where is_name(it) and it != "DONE"  // That word ends a sweep.
pub type Title = Text where is_title(it)

// A location is a shelf or a place, and no two have the same name.
pub type LocationName = Text where is_name(it)
pub type ShelfName = LocationName
pub type PlaceName = LocationName
pub type Location = shelf(ShelfName) | place(PlaceName)

// A count of the events so far, which puts loans, returns and sweeps in order whatever the clock
// says.
pub type Tick = Int

fn is_name(text: Str) -> Bool {
  1 <= text.size <= 32
    and text.bytes.all(c => c.is_letter() or c.is_digit() or c is '-' | '_' | '.')
}

// A bar separates the fields of a line, so a title can't have one.
fn is_title(text: Str) -> Bool {
  1 <= text.size <= 300 and text.char_list().all(c => c != '|' and not c.is_unsafe_to_print())
}
