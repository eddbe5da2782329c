// Looks for a good order in which to lay the pieces, or a few of them whose layout can be repeated.
// It only proposes a layout: plan.stet checks it.
import parallel
import random
import ./candidate { Candidate, parts_of }
import ./cost { Cost }
import ./job { Job }
import ./layout { Layout }
import ./lays { Lay }
import ./repeats
import ./rounds { Copies, Round, one_by_one, outline_count }
import ./shape { Shape }
import ./slide { SlidLayouts, Step }

pub type Tries = Int where it >= 1

pub data Effort { tries: Tries? = none, seed: u64 = 1 }

// Orders are tried this many at a time. It's fixed, so the result doesn't depend on the machine.
const batch_size = 8

// A try's time grows with the pieces to cut times their kinds, so a large order gets fewer.
fn usual_tries(piece_count: Size) -> Tries { (60_000 / piece_count).clamp(4, 2000) }

// The room may be less than the table's, since short lays sometimes waste less than full ones.
type Recipe { steps: List<Step>, room: Int }
type Attempt { recipe: Recipe, outcome: SlidLayouts }

// Of two that cost the same, the one with more room leaves more for the next change to use.
fn Attempt.score(self, job: Job) -> (Cost, Int, Int) {
  lengths = @outcome.layouts.map(layout => layout.length)
  (Cost.of_one_ply(job, lengths), -@recipe.room, @outcome.reach)
}

// Returns each round's lays.
pub fn nest(job: Job, rounds: [Round], effort: Effort) -> List<List<Lay>> {
  tries = effort.tries else usual_tries(rounds.sum(round => outline_count(round.pieces)))
  shapes = shape.by_piece(job)
  rounds.map(round => {
    slid = finalists(job, shapes, round.pieces, tries, effort.seed)
    candidates = slid.map(outcome => Candidate(job, parts_of(outcome.layouts)))
      + repeating(job, shapes, round.pieces, tries, effort.seed)
    best =
      candidates.min_by(candidate => candidate.cost) else panic("there's always an order to try")
    best.joined(job).map(layout => Lay { plies: round.plies, layout })
  })
}

// Trying each split once may take a quarter of the work of the round's own tries, and searching
// their short layouts takes a half. The rest always gets one try, since a shorter layout might join
// worse.
fn repeating(
  job: Job,
  shapes: [List<Shape>],
  pieces: [Copies],
  tries: Tries,
  seed: u64,
) -> List<Candidate> {
  splits = repeats.splits(pieces, shapes, job.width())
  by_split = parallel.map(repeats.cheapest(splits, pieces, tries.ceil_div(4)), split => {
    var rest = List<candidate.Part>()
    if not split.rest.is_empty() {
      rest = parts_of(finalists(job, shapes, split.rest, 1, seed)[0].layouts)
    }

    // This counts the splits that aren't tried too, so that more tries never make a share smaller.
    share = (tries * split.times).ceil_div(2 * splits.size)
    short = finalists(job, shapes, split.short, share, seed)
    short.map(outcome => Candidate(job, parts_of(outcome.layouts, split.times) + rest))
  })

  by_split.flat_map(candidates => candidates)
}

// Tries a few sorted orders, and then small changes to the best so far. Each round starts from the
// seed, or more tries in one would change the next, perhaps for the worse.
//
// The best comes first in the result. An earlier outcome may still join into fewer lays, so one is
// kept for each set of lengths that matched or beat the best before it. More tries only add to
// those.
fn finalists(
  job: Job,
  shapes: [List<Shape>],
  pieces: [Copies],
  tries: Tries,
  seed: u64,
) -> List<SlidLayouts> {
  starts = sorted_orders(pieces, shapes).map(steps => Recipe { steps, room: job.room() })
  least_room = longest_shape(pieces, shapes)
  var kept = Map<List<Int>, SlidLayouts>(), rng = random.new(seed)
  first = attempted(job, shapes, starts.first_items(tries))
  for attempt in first {
    kept[sorted_lengths(attempt.outcome.layouts)] = attempt.outcome
  }

  var best = best_of(job, first)
  for done in starts.size..tries by batch_size {
    var recipes = List<Recipe>()
    for _ in 0..min(batch_size, tries - done) {
      recipes.push(
        if best.outcome.layouts.size > 1 and rng.below(4) == 0 {
          redivided(best.recipe, least_room, job.room(), edit rng)
        } else {
          Recipe { steps: varied(best.recipe.steps, shapes, edit rng), room: best.recipe.room }
        }
      )
    }

    // Taking ties lets the search drift to orders that can be improved.
    var challengers = attempted(job, shapes, recipes)
    challengers.retain(attempt => attempt.score(job) <= best.score(job))
    for attempt in challengers {
      kept[sorted_lengths(attempt.outcome.layouts)] = attempt.outcome
    }

    if not challengers.is_empty() { best = best_of(job, challengers) }
  }

  [best.outcome] + kept.values()
}

fn sorted_lengths(layouts: [Layout]) -> List<Int> { layouts.map(layout => layout.length).sorted() }

fn longest_shape(pieces: [Copies], shapes: [List<Shape>]) -> Int {
  var longest = 0
  for copies in pieces {
    for shape in shapes[copies.piece] { longest = max(longest, shape.along) }
  }

  longest
}

fn attempted(job: Job, shapes: [List<Shape>], recipes: [Recipe]) -> List<Attempt> {
  parallel.map(recipes, recipe => {
    Attempt { recipe, outcome: slide.lay_out(shapes, job.width(), recipe.room, recipe.steps) }
  })
}

fn best_of(job: Job, attempts: [Attempt]) -> Attempt {
  attempts.min_by(attempt => attempt.score(job)) else panic("there's always an order to try")
}

// Large pieces go first, so that small ones can fill the gaps. There are several ways to be large.
fn sorted_orders(pieces: [Copies], shapes: [List<Shape>]) -> List<List<Step>> {
  measures = [
    shapes.map(own => own[0].area),
    shapes.map(own => Int(own[0].along)),
    shapes.map(own => Int(own[0].across)),
    shapes.map(own => own[0].along * own[0].across),
  ]

  measures.map(sizes => {
    largest_first = pieces.sorted_by(copies => -sizes[copies.piece])
    one_by_one(largest_first).map(piece => Step { piece })
  })
}

// Swaps two steps, moves one, or changes the shape that one asks for.
fn varied(take steps: List<Step>, shapes: [List<Shape>], edit rng: random.Rng) -> List<Step> {
  (i, j) = (rng.below(steps.size), rng.below(steps.size))
  match rng.below(3) {
    0 => steps.swap(i, j)
    1 => {
      step = steps.remove(i)
      steps.insert(j, step)
    }
    else => {
      count = shapes[steps[i].piece].size
      choice = rng.below(count + 1)
      steps[i].shape = if choice < count { choice } else { none }
    }
  }

  steps
}

// Changes where the lays end: all of them by their room, or some by a step that closes them.
fn redivided(take recipe: Recipe, least_room: Int, most_room: Int, edit rng: random.Rng) -> Recipe {
  if rng.below(2) == 0 {
    recipe.room = least_room + rng.below(most_room - least_room + 1)
  } else {
    edit step = recipe.steps[rng.below(recipe.steps.size)]
    step.closes_lays = not step.closes_lays
  }

  recipe
}
