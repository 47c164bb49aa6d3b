// Puts a base's gaps and its items on one scale, so that the places of any two edits can be
// compared.

// Gap n is slot 2n and the item after it is slot 2n + 1, so a right merge has its items in order of
// their slots.
internal type Slot = Int

internal fn gap_slot(gap: Size) -> Slot { 2 * gap }
internal fn item_slot(position: Size) -> Slot { 2 * position + 1 }
