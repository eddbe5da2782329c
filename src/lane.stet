// One row of cells, all the way along the roll, and which stretches of it are taken.
import ./mask { Side }

type Stretch { start: Int, end: Int }

// The stretches are in order, and don't overlap.
pub type Lane { taken: List<Stretch> }

pub fn Lane.new() -> Lane { Lane { taken: [] } }

// The least x, no less than `from`, at which there are `length` free cells in a row.
pub fn Lane.first_room(self, from: Int, length: Side) -> Int {
  var x = from
  for stretch in @taken[@taken.partition_point(stretch => stretch.end <= from)..] {
    if x + length <= stretch.start { break }
    x = stretch.end
  }

  x
}

// The cells have to be free. If they weren't, the layout's check would find the overlap.
pub fn Lane.occupy(edit self, start: Int, length: Side) {
  at = @taken.partition_point(stretch => stretch.end <= start)
  @taken.insert(at, Stretch { start, end: start + length })
}

// The first x after which the lane is all free.
pub fn Lane.end(self) -> Int { @taken.last()?.end else 0 }

test "room is found in the first gap that's long enough" {
  var lane = Lane()
  for start in [9, 0, 4] { lane.occupy(start, 2) }
  expect [1, 2, 3, 4].map(length => lane.first_room(0, length)) == [2, 2, 6, 11]
  expect [3, 6, 8, 12].map(from => lane.first_room(from, 2)) == [6, 6, 11, 12]
  expect lane.end() == 11
}
