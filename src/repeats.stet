// The ways to cut a round as repeats of a short layout. Sliding alone can do far worse, since a
// copy that slides as far back as it can may spoil the place of the next, in any order.
import parallel
import ./candidate { Candidate, Part, parts_of }
import ./job { Job }
import ./rounds { Copies, outline_count }
import ./search { Tries }
import ./shape { Shape }

// The short layout's pieces, cut so many times, and the rest make up the round.
data Split { short: List<Copies>, times: Size, rest: List<Copies> }

// The work grows with the square of this. It's a column of 20 mm strips on the widest cloth.
const most_copies = 500

// A short layout's masks would cover the cloth for at most so many lengths of its longest piece.
const most_lengths = 6

// `pieces` and `tries` are the whole round's. Trying each split once may take a quarter of the work
// of those tries, and searching their short layouts takes a half.
pub fn candidates(
  job: Job,
  shapes: [List<Shape>],
  pieces: [Copies],
  tries: Tries,
  seed: u64,
) -> List<Candidate> {
  all = splits(pieces, shapes, job.width())
  work_budget = tries.ceil_div(4) * work(pieces)
  by_split = parallel.map(affordable(all, work_budget), split => {
    // This counts the splits that aren't tried too, so that more tries never make a share smaller.
    share = (tries * split.times).ceil_div(2 * all.size)
    short = search.finalists(job, shapes, split.short, share, seed)
    rest = split.rest_laid_out(job, shapes, seed)
    short.best_first().map(layouts => Candidate(job, parts_of(layouts, split.times) + rest))
  })

  by_split.flat_map(found => found)
}

// The rest always gets one try. With more, it might get a shorter layout that joins worse.
fn Split.rest_laid_out(self, job: Job, shapes: [List<Shape>], seed: u64) -> List<Part> {
  if @rest.is_empty() { return [] }
  parts_of(search.finalists(job, shapes, @rest, 1, seed).best)
}

// There's at most one split for each number of copies of the round's commonest piece.
fn splits(pieces: [Copies], shapes: [List<Shape>], width: Size) -> List<Split> {
  largest = pieces.map(copies => copies.count).max() else panic("a round has a piece")
  var found = List<Split>()
  for count in 1..=min(largest - 1, most_copies) {
    split = divided(pieces, largest / count, count)
    longest = split.short.map(copies => shapes[copies.piece][0].along).max()
      else panic("the commonest piece is in it")
    is_short = area(split.short, shapes) <= most_lengths * longest * width
    repeats_most = 2 * area(split.rest, shapes) <= area(pieces, shapes)
    if is_short and repeats_most { found.push(split) }
  }

  found
}

// As many splits as can each be laid out once within the budget, least work first.
fn affordable(all: [Split], work_budget: Int) -> List<Split> {
  var chosen = List<Split>(), total = 0
  for split in all.sorted_by(split => split.work()) {
    total += split.work()
    if total > work_budget { break }
    chosen.push(split)
  }

  chosen
}

fn divided(pieces: [Copies], times: Size, most: Size) -> Split {
  var split = Split { short: [], times, rest: [] }
  for Copies { piece, count } in pieces {
    repeated = min(count / times, most)
    left = count - times * repeated
    if repeated > 0 { split.short.push(Copies { piece, count: repeated }) }
    if left > 0 { split.rest.push(Copies { piece, count: left }) }
  }

  split
}

fn area(pieces: [Copies], shapes: [List<Shape>]) -> Int {
  pieces.sum(copies => copies.count * shapes[copies.piece][0].area)
}

fn Split.work(self) -> Int { work(@short) + work(@rest) }

// The work of one try. Every piece has to be placed, and every kind has to pass the gaps that each
// earlier kind left.
fn work(pieces: [Copies]) -> Int { outline_count(pieces) + pieces.size * (pieces.size - 1) / 2 }
