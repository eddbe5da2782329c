// Chooses the order in which the pieces are laid. It only proposes a layout: plan.stet checks it.
import ./job { Job }
import ./layout { Layout }
import ./shape
import ./slide { Step }

// Lays the largest pieces first, so that the small ones can fill the gaps.
pub fn nest(job: Job) -> Layout {
  shapes = List.filled_by(job.masks.size, piece => shape.all_of(job, piece))
  areas = shapes.map(own => own[0].area())
  steps = job.copies().sorted_by(piece => -areas[piece]).map(piece => Step { piece })
  Layout.of(job, slide.lay_out(shapes, job.width(), steps).placements)
}
