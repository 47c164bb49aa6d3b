// Grades a three-way merge function on paired edits whose intended combination is known.

pub module

import ./src/items

pub type Item = items.Item

// Lists the items whose markers are in a text, in order and with any repeats.
pub fn find_items(text: Str) -> List<Item> { items.find_items(text) }
