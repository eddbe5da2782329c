// Divides an order into rounds, each of which is cut through one number of plies.
import ./job { Job }
import ./order { Plies }

// `outlines` has each piece's index, as many times as the round draws it.
pub data Round { plies: Plies, outlines: List<Size> }

// Without a table, everything is cut singly.
pub fn of(job: Job) -> List<Round> {
  table = job.order.table else return [Round { plies: 1, outlines: job.copies() }]
  var owed = job.order.pieces.map(piece => Int(piece.quantity)), rounds = List<Round>()
  while commonest(owed) is some(quantity) {
    plies = Plies(min(quantity, table.max_plies))
    var outlines = List<Size>()
    for piece, edit left in owed {
      outlines.grow_by(left / plies, piece)
      left %= plies
    }

    rounds.push(Round { plies, outlines })
  }

  rounds
}

// The quantity, other than 0, that most kinds share. A tie goes to the smallest that's more than a
// tenth of the largest, so that a sample doesn't set the plies for the bulk.
fn commonest(owed: [Int]) -> Int? {
  var kinds = Map<Int, Int>()
  for quantity in owed {
    if quantity > 0 { kinds.increment(quantity) }
  }

  most = try kinds.values().max()
  tied = kinds.keys().filter(quantity => kinds.get(quantity) == most)
  largest = try tied.max()
  tied.filter(quantity => 10 * quantity > largest).min()
}
