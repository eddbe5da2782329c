// Divides an order into rounds, each of which is cut through one number of plies.
import ./job { Job }
import ./order { Plies }

// So many copies of the job's piece at this index.
pub data Copies { piece: Size, count: Size } where count > 0

// `pieces` has one entry for each kind of piece that the round draws.
pub data Round { plies: Plies, pieces: List<Copies> }

pub fn outline_count(pieces: [Copies]) -> Int { pieces.sum(copies => Int(copies.count)) }

// A piece's index for each copy, for laying them one at a time.
pub fn one_by_one(pieces: [Copies]) -> List<Size> {
  pieces.flat_map(copies => List.filled(copies.count, copies.piece))
}

// The whole order, cut through one ply.
pub fn singly(job: Job) -> Round {
  var pieces = List<Copies>()
  for index, piece in job.order.pieces {
    pieces.push(Copies { piece: index, count: piece.quantity })
  }

  Round { plies: 1, pieces }
}

pub fn of(job: Job) -> List<Round> {
  table = job.order.table else return [singly(job)]
  var owed = job.order.pieces.map(piece => Int(piece.quantity)), rounds = List<Round>()
  while commonest(owed) is some(quantity) {
    plies = Plies(min(quantity, table.max_plies))
    var pieces = List<Copies>()
    for piece, edit left in owed {
      if left >= plies { pieces.push(Copies { piece, count: left / plies }) }
      left %= plies
    }

    rounds.push(Round { plies, pieces })
  }

  rounds
}

// The quantity, other than 0, that most kinds share. A tie goes to the smallest that's more than a
// tenth of the largest, so that a sample doesn't set the plies for the bulk.
fn commonest(owed: [Int]) -> Int? {
  var kinds = Map<Int, Int>()
  for quantity in owed {
    if quantity > 0 { kinds.increment(quantity) }
  }

  most = try kinds.values().max()
  tied = kinds.keys().filter(quantity => kinds.get(quantity) == most)
  largest = try tied.max()
  tied.filter(quantity => 10 * quantity > largest).min()
}
