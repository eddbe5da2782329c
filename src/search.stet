// Looks for a good order in which to lay the pieces. It only proposes a layout: plan.stet checks
// it.
import parallel
import random
import ./job { Job }
import ./joining
import ./layout { Layout }
import ./lays { Lay }
import ./rounds { Round }
import ./shape { Shape }
import ./slide { Outcome, Step }

pub type Tries = Int where it >= 1

pub data Effort { tries: Tries? = none, seed: u64 = 1 }

// Orders are tried this many at a time. It's fixed, so the result doesn't depend on the machine.
const batch_size = 8

// A try's time grows with the pieces to cut times their kinds, so a large order gets fewer.
fn usual_tries(piece_count: Size) -> Tries { (60_000 / piece_count).clamp(4, 2000) }

// The room may be less than the table's, since short lays sometimes waste less than full ones.
type Recipe { steps: List<Step>, room: Int }
type Attempt { recipe: Recipe, outcome: Outcome }

// The cloth in one ply of every lay comes first, and then the number of lays. More room is better
// after that, since it leaves more for the next change to use.
fn Attempt.cost(self, job: Job) -> (Int, Int, Int, Int) {
  count = @outcome.lays.size
  cloth_mm = @outcome.lengths.sum() * job.order.cell_mm + count * 2 * job.end_mm()
  (cloth_mm, count, -@recipe.room, @outcome.reach)
}

// The cloth in one ply of every lay, and the number of lays, once those that fit together are
// joined.
fn joined_cost(job: Job, lengths: [Int]) -> (Int, Int) {
  count = joining.lay_count(job, lengths)
  (lengths.sum() * job.order.cell_mm + count * 2 * job.end_mm(), count)
}

// Returns each round's lays.
pub fn nest(job: Job, rounds: [Round], effort: Effort) -> List<List<Lay>> {
  tries = effort.tries else usual_tries(rounds.sum(round => round.outlines.size))
  shapes = List.filled_by(job.masks.size, piece => shape.all_of(job, piece))
  rounds.map(round => {
    found = finalists(job, shapes, round.outlines, tries, effort.seed)
    best = found.min_by(outcome => joined_cost(job, outcome.lengths)) else panic("one was tried")
    layouts = joining.joined(job, best.lays.map(placements => Layout.of(job, placements)))
    layouts.map(layout => Lay { plies: round.plies, layout })
  })
}

// Tries a few sorted orders, and then small changes to the best so far. Each round starts from the
// seed, or more tries in one would change the next, perhaps for the worse.
//
// The best comes first in the result. An earlier outcome may still join into fewer lays, so one is
// kept for each set of lengths that matched or beat the best before it. More tries only add to
// those.
fn finalists(
  job: Job,
  shapes: [List<Shape>],
  outlines: [Size],
  tries: Tries,
  seed: u64,
) -> List<Outcome> {
  starts = sorted_orders(outlines, shapes).map(steps => Recipe { steps, room: job.room() })
  least_room = longest_shape(outlines, shapes)
  var kept = Map<List<Int>, Outcome>(), rng = random.new(seed)
  first = attempted(job, shapes, starts.first_items(tries))
  for attempt in first { kept[attempt.outcome.lengths.sorted()] = attempt.outcome }
  var best = best_of(job, first)
  for done in starts.size..tries by batch_size {
    var recipes = List<Recipe>()
    for _ in 0..min(batch_size, tries - done) {
      recipes.push(
        if best.outcome.lays.size > 1 and rng.below(4) == 0 {
          redivided(best.recipe, least_room, job.room(), edit rng)
        } else {
          Recipe { steps: varied(best.recipe.steps, shapes, edit rng), room: best.recipe.room }
        }
      )
    }

    // Taking ties lets the search drift to orders that can be improved.
    var challengers = attempted(job, shapes, recipes)
    challengers.retain(attempt => attempt.cost(job) <= best.cost(job))
    for attempt in challengers { kept[attempt.outcome.lengths.sorted()] = attempt.outcome }
    if not challengers.is_empty() { best = best_of(job, challengers) }
  }

  [best.outcome] + kept.values()
}

fn longest_shape(outlines: [Size], shapes: [List<Shape>]) -> Int {
  var longest = 0
  for piece in outlines {
    for shape in shapes[piece] { longest = max(longest, shape.along) }
  }

  longest
}

fn attempted(job: Job, shapes: [List<Shape>], recipes: [Recipe]) -> List<Attempt> {
  parallel.map(recipes, recipe => {
    Attempt { recipe, outcome: slide.lay_out(shapes, job.width(), recipe.room, recipe.steps) }
  })
}

fn best_of(job: Job, attempts: [Attempt]) -> Attempt {
  attempts.min_by(attempt => attempt.cost(job)) else panic("there's always an order to try")
}

// Large pieces go first, so that small ones can fill the gaps. There are several ways to be large.
fn sorted_orders(outlines: [Size], shapes: [List<Shape>]) -> List<List<Step>> {
  measures = [
    shapes.map(own => own[0].area()),
    shapes.map(own => Int(own[0].along)),
    shapes.map(own => Int(own[0].across)),
    shapes.map(own => own[0].along * own[0].across),
  ]

  measures.map(sizes => outlines.sorted_by(piece => -sizes[piece]).map(piece => Step { piece }))
}

// Swaps two steps, moves one, or changes the shape that one asks for.
fn varied(take steps: List<Step>, shapes: [List<Shape>], edit rng: random.Rng) -> List<Step> {
  (i, j) = (rng.below(steps.size), rng.below(steps.size))
  match rng.below(3) {
    0 => steps.swap(i, j)
    1 => {
      step = steps.remove(i)
      steps.insert(j, step)
    }
    else => {
      count = shapes[steps[i].piece].size
      choice = rng.below(count + 1)
      steps[i].shape = if choice < count { choice } else { none }
    }
  }

  steps
}

// Changes where the lays end: all of them by their room, or some by a step that closes them.
fn redivided(take recipe: Recipe, least_room: Int, most_room: Int, edit rng: random.Rng) -> Recipe {
  if rng.below(2) == 0 {
    recipe.room = least_room + rng.below(most_room - least_room + 1)
  } else {
    edit step = recipe.steps[rng.below(recipe.steps.size)]
    step.closes_lays = not step.closes_lays
  }

  recipe
}
