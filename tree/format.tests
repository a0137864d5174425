test "any save reads back" (save: Save) { expect decode(encode(save)) == save }

test "a save with no room for its checksum is damaged, though its size is right" {
  size = each(20..24)
  var bytes =
    encode(Save { next_number: 0, visits: 0, current: no_parent, states: [], bookmarks: [] })
  bytes.truncate(size)
  bytes.store_be64(size_at, u64(size))
  expect decode(bytes) fails :damaged
}

test "each refusal says what was wrong" {
  expect "{BadSave.not_a_save}" == "this isn't a saved history"
  expect "{BadSave.unknown_version(2)}"
    == "this history was saved in version 2 of the format, which this program can't read"
  expect "{BadSave.damaged}" == "this saved history is damaged"
}
