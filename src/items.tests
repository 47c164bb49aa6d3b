test letters_for {
  0   => "A"
  25  => "Z"
  26  => "AA"
  701 => "ZZ"
  702 => "AAA"
}

test "an item's name outlasts a change, and its marker doesn't" {
  changed = Item { id: 1, version: 2 }
  expect "{changed}" == "B2" and changed.name() == "itemB" and changed.marker() == "itemB2"
}

test "markers are found in order, and names and other words are passed over" {
  found = find_items(`{"items": {"itemB": "itemB2", "é": "itemA1itemA1", "x": "item7 item"}}`)
  expect found == [Item { id: 1, version: 2 }, Item { id: 0 }, Item { id: 0 }]
}

test "every marker reads back as its item" (items: List<Item>) {
  expect find_items(items.map(item => item.marker()).join("")) == items
}

expect find_items("").is_empty()
expect find_items("itemAAAAAAAAAAAAAAAAAAAA1 itemA99999999999999999999").is_empty()
expect find_items(Item { id: 1 << 56 }.marker()) == [Item { id: 1 << 56 }]
