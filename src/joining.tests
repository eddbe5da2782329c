import ./pose { Pose }
import ./samples { bar, job_of, on_table, order_of }

// So many squares of one cell, one after another.
fn squares(job: Job, count: Size) -> Layout {
  pose = Pose { is_mirrored: false, turn: :zero }
  Layout.of(job, List.filled_by(count, x => Placement { piece: 0, pose, x, y: 0 }))
}

// The table has ten cells between its ends, and most of another.
fn table_job() -> Job { Job(on_table(order_of(10, :one_way, [bar(1, 1)]), 149, 20)) }

test "layouts go longest first, each in the first lay with room" {
  job = table_job()
  parts = [3, 3, 7, 5, 7, 6].map(count => squares(job, count))
  expect joined(job, parts) == [10, 10, 6, 5].map(count => squares(job, count))
}

test "without a table, all the layouts are joined" {
  job = job_of(10, :one_way, [bar(1, 1)])
  expect joined(job, [squares(job, 20), squares(job, 30)]) == [squares(job, 50)]
}

type Length = Int where 1 <= it <= 10

test "joining loses nothing, leaves no two lays that fit together, and is measured rightly" (
  lengths: List<Length>,
) {
  job = table_job()
  layouts = joined(job, lengths.map(length => squares(job, length)))
  expect layouts.sum(layout => layout.length) == lengths.sum(length => Int(length))
  expect layouts.map(layout => layout.length)
    == joined_lengths(job, lengths.map(length => Int(length)))
  for i, layout in layouts {
    expect layout.length <= 10 and layout == squares(job, layout.placements.size)
    expect layouts[..i].all(earlier => earlier.length + layout.length > 10)
  }
}
