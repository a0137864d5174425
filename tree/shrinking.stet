// Decides when to shrink a table. Shrinking visits every entry, so it waits until half have gone,
// which pays for that. The states, their links and the bookmarks all follow this rule.

// The most entries that a removal has found in a table since it was last shrunk.
pub data Peak { size: Size = 0 }

// Notes a table's size before and after a removal. If it returns true, shrink the table.
pub fn Peak.note_removal(edit self, before: Size, after: Size) -> Bool {
  claim @size / 2 <= after

  peak = max(@size, before)
  has_halved = after < peak / 2
  @size = if has_halved { after } else { peak }
  has_halved
}
