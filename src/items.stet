// The identifiable items that documents are built from, and the markers that identify them in text.

// An item keeps its id wherever it's moved, and gets another version when its content is changed.
pub data Item { id: Size, version: Size = first_version }

pub const first_version = 1

const marker_prefix = "item"
const capitals = ascii_set_where(c => c is 'A'..='Z')
const digits = ascii_set_where(c => c is '0'..='9')

// Prints as the id's letters and then the version, as in B1.
pub Item is Shown {
  fn text(self) -> Text { "{letters_for(@id)}{@version}" }
}

// Writes a document's items on one line, as in A1 C2.
pub fn items_text(items: [Item]) -> Text {
  if items.is_empty() { "empty" } else { items.map(item => "{item}").join(" ") }
}

// A word that stays the same when the item changes, such as itemB. It suits a key or a heading.
pub fn Item.name(self) -> Text { "{marker_prefix}{letters_for(@id)}" }

// A word that identifies both the item and its version, such as itemB1.
pub fn Item.marker(self) -> Text { "{@name()}{@version}" }

// Lists the items whose markers are in a text, in order and with any repeats.
pub fn find_items(text: Str) -> List<Item> {
  text.split_text(marker_prefix).list()[1..].filter_map(rest => leading_item(rest.bytes))
}

// Names ids as a spreadsheet names its columns: A to Z, then AA, AB and so on.
pub fn letters_for(id: Size) -> Text {
  var letters = "", rest = id + 1
  while rest > 0 {
    letters.insert(0, "{Char('A' + u8((rest - 1) % 26))}")
    rest = (rest - 1) / 26
  }

  letters
}

// Reads the letters and the version that follow a marker's prefix.
fn leading_item(text: [u8]) -> Item? {
  letters_end = text.skip(0, capitals)
  digits_end = text.skip(letters_end, digits)
  id = try id_for(text[..letters_end])
  version = try Size.of(try text[letters_end..digits_end].to_int())
  Item { id, version }
}

// Returns none if there are no letters, or more than any id has.
fn id_for(letters: [u8]) -> Size? {
  var id: Size? = none
  for letter in letters {
    first_id = if id is some(so_far) { (so_far + 1) * 26 } else { 0 }
    id = try Size.of(first_id + Int(letter) - Int('A'))
  }

  id
}
