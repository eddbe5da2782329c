test "room is found in the first gap that's long enough" {
  var lane = Lane(2)
  for start in [9, 0, 4] { lane.occupy(start, 2) }
  expect [1, 2, 3, 4].map(length => lane.first_room(0, length)) == [2, 2, 6, 11]
  expect [3, 6, 8, 12].map(from => lane.first_room(from, 2)) == [6, 6, 11, 12]
  expect lane.end == 11
}

type Length = Int where 1 <= it <= 80

// The sections are 32 cells long, so a stretch or a gap may span several.
test "room is found across sections as it is by trying every cell" (wanted: [(u8, Length); 12]) {
  var lane = Lane { section_bits: 5 }, is_taken = List.filled(2000, false)
  for (from, length) in wanted {
    var x = Int(from)
    while is_taken[x..x + length].has(true) { x += 1 }
    expect lane.first_room(from, length) == x

    lane.occupy(x, length)
    for edit cell in is_taken[x..x + length] { cell = true }
    expect is_taken.find_last_where(cell => cell) == lane.end - 1
  }
}
