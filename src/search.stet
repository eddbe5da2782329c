// Looks for a good order in which to lay the pieces. It only proposes a layout: plan.stet checks
// it.
import parallel
import random
import ./job { Job }
import ./layout { Layout }
import ./shape { Shape }
import ./slide { Outcome, Step }

pub type Tries = Int where it >= 1

pub data Effort { tries: Tries? = none, seed: u64 = 1 }

// Orders are tried this many at a time. It's fixed, so the result doesn't depend on the machine.
const batch_size = 8

// A try's time grows with the pieces to cut times their kinds, so a large order gets fewer.
fn usual_tries(piece_count: Size) -> Tries { (60_000 / piece_count).clamp(4, 2000) }

type Attempt { steps: List<Step>, outcome: Outcome }

fn Attempt.cost(self) -> (Int, Int) { (@outcome.length, @outcome.reach) }

// Tries a few sorted orders, and then small changes to the best so far.
pub fn nest(job: Job, effort: Effort) -> Layout {
  tries = effort.tries else usual_tries(job.copies().size)
  shapes = List.filled_by(job.masks.size, piece => shape.all_of(job, piece))
  starts = sorted_orders(job, shapes)
  var best = best_of(shapes, job.width(), starts.first_items(tries)), rng = random.new(effort.seed)
  for done in starts.size..tries by batch_size {
    var orders = List<List<Step>>()
    for _ in 0..min(batch_size, tries - done) { orders.push(varied(best.steps, shapes, edit rng)) }

    // Taking ties lets the search drift to orders that can be improved.
    challenger = best_of(shapes, job.width(), orders)
    if challenger.cost() <= best.cost() { best = challenger }
  }

  Layout.of(job, best.outcome.placements)
}

fn best_of(shapes: [List<Shape>], width: Size, orders: [List<Step>]) -> Attempt {
  attempts =
    parallel.map(orders, steps => Attempt { steps, outcome: slide.lay_out(shapes, width, steps) })
  attempts.min_by(attempt => attempt.cost()) else panic("there's always an order to try")
}

// Large pieces go first, so that small ones can fill the gaps. There are several ways to be large.
fn sorted_orders(job: Job, shapes: [List<Shape>]) -> List<List<Step>> {
  measures = [
    shapes.map(own => own[0].area()),
    shapes.map(own => Int(own[0].along)),
    shapes.map(own => Int(own[0].across)),
    shapes.map(own => own[0].along * own[0].across),
  ]

  measures.map(sizes => job.copies().sorted_by(piece => -sizes[piece]).map(piece => Step { piece }))
}

// Swaps two steps, moves one, or changes the shape that one asks for.
fn varied(take steps: List<Step>, shapes: [List<Shape>], edit rng: random.Rng) -> List<Step> {
  (i, j) = (rng.below(steps.size), rng.below(steps.size))
  match rng.below(3) {
    0 => steps.swap(i, j)
    1 => {
      step = steps.remove(i)
      steps.insert(j, step)
    }
    else => {
      count = shapes[steps[i].piece].size
      choice = rng.below(count + 1)
      steps[i].shape = if choice < count { choice } else { none }
    }
  }

  steps
}
