// Chooses what to cut in each round: all of its pieces slid together, or repeats of a short layout.
// It only proposes the lays: plan.stet checks them.
import ./candidate { Candidate, parts_of }
import ./job { Job }
import ./lays { Lay }
import ./repeats
import ./rounds { Round, outline_count }
import ./search { Tries }
import ./shape

pub data Effort { tries: Tries? = none, seed: u64 = 1 }

// A try's time grows with the pieces to cut times their kinds, so a large order gets fewer.
fn usual_tries(piece_count: Size) -> Tries { (60_000 / piece_count).clamp(4, 2000) }

// Returns each round's lays.
pub fn nest(job: Job, rounds: [Round], effort: Effort) -> List<List<Lay>> {
  tries = effort.tries else usual_tries(rounds.sum(round => outline_count(round.pieces)))
  shapes = shape.by_piece(job)
  rounds.map(round => {
    finalists = search.finalists(job, shapes, round.pieces, tries, effort.seed)
    whole = finalists.best_first().map(layouts => Candidate(job, parts_of(layouts)))
    repeated = repeats.candidates(job, shapes, round.pieces, tries, effort.seed)

    // A tie goes to the first, so repeats are cut only if they cost less.
    candidates = whole + repeated
    best = candidates.min_by(candidate => candidate.cost) else panic("a search has a best")
    best.joined(job).map(layout => Lay { plies: round.plies, layout })
  })
}
