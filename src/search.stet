// Looks for a good order in which to slide some pieces onto the cloth.
import parallel
import random
import ./cost { Cost }
import ./job { Job }
import ./layout { Layout }
import ./rounds { Copies, one_by_one }
import ./shape { Shape }
import ./slide { SlidLayouts, Step }

pub type Tries = Int where it >= 1

// Orders are tried this many at a time. It's fixed, so the result doesn't depend on the machine.
const batch_size = 8

// The room may be less than the table's, since short lays sometimes waste less than full ones.
type Recipe { steps: List<Step>, room: Int }

// The lower score is better. Of two recipes that cost the same, the one with more room leaves more
// for the next change to use. After that, the layouts' reach decides.
type ScoredRecipe { recipe: Recipe, layouts: List<Layout>, score: (Cost, Int, Int) }

// The search scores layouts before they're joined, and one that it passed on its way may join into
// fewer lays than its best. So `others` has one for each other set of lengths that it started from,
// or that matched or beat the best so far. More tries only add to those sets.
pub data Finalists { best: List<Layout>, others: List<List<Layout>> }

pub fn Finalists.best_first(take self) -> List<List<Layout>> { [@best] + @others }

// Tries a few sorted orders, and then small changes to the best so far. Each search starts from the
// seed, or more tries in one would change the next, perhaps for the worse.
pub fn finalists(
  job: Job,
  shapes: [List<Shape>],
  pieces: [Copies],
  tries: Tries,
  seed: u64,
) -> Finalists {
  starts = sorted_orders(pieces, shapes).map(steps => Recipe { steps, room: job.room() })
  least_room = longest_shape(pieces, shapes)
  var kept = Map<List<Int>, List<Layout>>(), rng = random.new(seed)
  first = scored(job, shapes, starts.first_items(tries))
  for tried in first { kept[sorted_lengths(tried.layouts)] = tried.layouts }
  var best = best_of(first)
  for done in starts.size..tries by batch_size {
    var recipes = List<Recipe>()
    for _ in 0..min(batch_size, tries - done) {
      recipes.push(
        if best.layouts.size > 1 and rng.below(4) == 0 {
          redivided(best.recipe, least_room, job.room(), edit rng)
        } else {
          Recipe { steps: varied(best.recipe.steps, shapes, edit rng), room: best.recipe.room }
        }
      )
    }

    // Taking ties lets the search drift to orders that can be improved.
    var challengers = scored(job, shapes, recipes)
    challengers.retain(tried => tried.score <= best.score)
    for tried in challengers { kept[sorted_lengths(tried.layouts)] = tried.layouts }
    if not challengers.is_empty() { best = best_of(challengers) }
  }

  best_lengths = sorted_lengths(best.layouts)
  kept.retain((lengths, _) => lengths != best_lengths)
  Finalists { best: best.layouts, others: kept.values() }
}

fn sorted_lengths(layouts: [Layout]) -> List<Int> { layouts.map(layout => layout.length).sorted() }

fn longest_shape(pieces: [Copies], shapes: [List<Shape>]) -> Int {
  var longest = 0
  for copies in pieces {
    for shape in shapes[copies.piece] { longest = max(longest, shape.along) }
  }

  longest
}

fn scored(job: Job, shapes: [List<Shape>], recipes: [Recipe]) -> List<ScoredRecipe> {
  parallel.map(recipes, recipe => {
    SlidLayouts { layouts, reach } =
      take slide.lay_out(shapes, job.width(), recipe.room, recipe.steps)
    cost = Cost.of_one_ply(job, layouts.map(layout => layout.length))
    ScoredRecipe { recipe, layouts, score: (cost, -recipe.room, reach) }
  })
}

fn best_of(batch: [ScoredRecipe]) -> ScoredRecipe {
  batch.min_by(tried => tried.score) else panic("there's always an order to try")
}

// Large pieces go first, so that small ones can fill the gaps. There are several ways to be large.
fn sorted_orders(pieces: [Copies], shapes: [List<Shape>]) -> List<List<Step>> {
  measures = [
    shapes.map(own => own[0].area),
    shapes.map(own => Int(own[0].along)),
    shapes.map(own => Int(own[0].across)),
    shapes.map(own => own[0].along * own[0].across),
  ]

  measures.map(sizes => {
    largest_first = pieces.sorted_by(copies => -sizes[copies.piece])
    one_by_one(largest_first).map(piece => Step { piece })
  })
}

// Swaps two steps, moves one, or changes the shape that one asks for.
fn varied(take steps: List<Step>, shapes: [List<Shape>], edit rng: random.Rng) -> List<Step> {
  (i, j) = (rng.below(steps.size), rng.below(steps.size))
  match rng.below(3) {
    0 => steps.swap(i, j)
    1 => {
      step = steps.remove(i)
      steps.insert(j, step)
    }
    else => {
      count = shapes[steps[i].piece].size
      choice = rng.below(count + 1)
      steps[i].shape = if choice < count { choice } else { none }
    }
  }

  steps
}

// Changes where the lays end: all of them by their room, or some by a step that closes them.
fn redivided(take recipe: Recipe, least_room: Int, most_room: Int, edit rng: random.Rng) -> Recipe {
  if rng.below(2) == 0 {
    recipe.room = least_room + rng.below(most_room - least_room + 1)
  } else {
    edit step = recipe.steps[rng.below(recipe.steps.size)]
    step.closes_lays = not step.closes_lays
  }

  recipe
}
