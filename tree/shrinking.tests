test "a table is shrunk each time that it falls below half of its peak" {
  var peak = Peak {}, shrunk_at = List<Int>()
  for left in reverse 0..100 {
    if peak.note_removal(left + 1, left) { shrunk_at.push(left) }
  }

  expect shrunk_at == [49, 23, 10, 4, 1]
}

test "a table that gains as many as it loses is never shrunk" {
  var peak = Peak {}
  for _ in 0..1000 { expect not peak.note_removal(101, 100) }
}
