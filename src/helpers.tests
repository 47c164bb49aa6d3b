import ./items { Item, find_items }

// Reads a document that's written as it prints, such as "A1 C1 B2".
pub fn document(text: Str) -> List<Item> {
  text.words().list().flat_map(word => find_items("item{word}"))
}
