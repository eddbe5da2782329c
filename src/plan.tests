import random
import ./legacy { Legacy, Spot }
import ./order { Piece }
import ./outline
import ./samples {
  Sample, SmallTable, bar, block_wall_and_bar, copies_of, fronts, hook, on_table, order_of, piece,
  with_zigzag,
}

test "the old method leaves a piece's whole box to it" {
  expect Plan(order_of(20, :two_way, [hook(2)])).boxed[0].layout.length == 6
  expect Plan(order_of(40, :two_way, [hook(2)])).boxed[0].layout.length == 3
}

test "the old method turns a piece that's on the crosswise grain" {
  plan = Plan(order_of(50, :one_way, [Piece { ..bar(1, 5), grain: :crosswise }]))
  expect plan.boxed[0].layout.placements.map(placement => placement.pose.turn) == [:quarter]
  expect plan.boxed[0].layout.length == 1
}

test "a wrong answer from the old module is refused" {
  (second, fault) = each(
    (Spot { x: 2, y: 0, is_turned: false }, layout.Fault.overlap),
    (Spot { x: 3, y: 1, is_turned: false }, layout.Fault.off_cloth),
    (Spot { x: 3, y: 0, is_turned: true }, layout.Fault.wrong_pose),
    (Spot { x: 4, y: 0, is_turned: false }, layout.Fault.bare_stretch),
    (Spot { x: 1 << 55, y: 0, is_turned: false }, layout.Fault.bare_stretch),
  )

  Legacy.pack_boxes.answer_next([Spot { x: 0, y: 0, is_turned: false }, second])
  order = order_of(20, :two_way, [hook(2)])
  _ = Plan(each(order, on_table(order, 30))) catch BadOldLayout(e) {
    expect e.fault == :in_layout(fault)
    return
  }

  panic("the layout was accepted")
}

test "nesting uses the hollows that boxes waste" {
  plan = Plan(order_of(20, :two_way, [hook(4)]))
  expect (plan.boxed[0].layout.length, plan.nested[0].layout.length) == (12, 8)
}

test "on one-way cloth, every copy of a crosswise piece has the print the same way up" {
  // These would nest more tightly if one had its peak towards the other end of the roll.
  yoke = piece("yoke", 3, [(0, 0), (20, 0), (10, 10)])
  plan = Plan(order_of(420, :one_way, [Piece { ..yoke, hand: :either, grain: :crosswise }]))
  for placement in plan.nested[0].layout.placements {
    corners = outline.on_cloth(plan.job, placement)
    expect corners[2].x - corners[0].x == -100
  }
}

test "the old layout is kept where sliding does worse" {
  plan = Plan(block_wall_and_bar(), Effort { tries: 1 })
  found = nesting.nest(plan.job, rounds.of(plan.job), Effort { tries: 1 })[0]
  expect (found[0].layout.length, plan.boxed[0].layout.length) == (11, 7)
  expect plan.nested == plan.boxed
}

// The claims hold because of a check, so this shows that both methods do pass it.
test "every order whose pieces fit gets a plan" (sample: Sample, seed: u64) {
  order = sample.order()
  plan = Plan(order, Effort { tries: 30, seed })
  expect plan.nested[0].layout.placements.size == order.pieces.sum(piece => Int(piece.quantity))
}

test "every order whose pieces fit its table gets a plan" (
  sample: Sample,
  table: SmallTable,
  seed: u64,
) {
  order = sample.order_on(table)
  plan = Plan(order, Effort { tries: 30, seed })
  expect plan.nested.sum(lay => lay.plies * lay.layout.placements.size)
    == order.pieces.sum(piece => Int(piece.quantity))
}

test "a box that the old module leaves too long for the table is refused" {
  Legacy.pack_boxes.answer_next([Spot { x: 0, y: 0, is_turned: false }])
  order = on_table(order_of(30, :one_way, [Piece { ..hook(1), grain: :free }]), 20)
  expect Plan(order) fails BadOldLayout { fault: :off_table }
}

test "the old lays are kept where sliding needs more lays for the same cloth" {
  // By area the two blocks come first, and leave no room in their lay for a frame. They're
  // ordered singly, so that no layout can be repeated.
  block = piece("block", 1, [(0, 0), (4, 0), (4, 3), (0, 3)])
  frame = piece("frame", 1, [(0, 0), (6, 0), (6, 3), (5, 3), (5, 1), (1, 1), (1, 3), (0, 3)])
  order = order_of(30, :one_way, [block, block, frame, frame])
  plan = Plan(on_table(order, 100), Effort { tries: 1 })
  found = nesting.nest(plan.job, rounds.of(plan.job), Effort { tries: 1 })[0]
  expect Cost.of_lays(plan.job, found) == Cost { cloth_mm: 200, lay_count: 3 }
  expect Cost.of_lays(plan.job, plan.nested) == Cost { cloth_mm: 200, lay_count: 2 }
}

test "asking for zigzag changes no lay of either method" (
  sample: Sample,
  table: SmallTable,
  seed: u64,
) {
  (order, effort) = (sample.order_on(table), Effort { tries: 10, seed })
  (face_up, zigzag) = (Plan(order, effort), Plan(with_zigzag(order), effort))
  expect zigzag.nested == face_up.nested and zigzag.boxed == face_up.boxed
  expect (zigzag.nested_mm(), zigzag.boxed_mm()) == (face_up.nested_mm(), face_up.boxed_mm())
}

fn cloth_and_lays(order: Order) -> (Int, Int) {
  plan = Plan(order)
  (plan.nested_mm(), plan.nested.size)
}

test "short lays that fit the table together are one lay" {
  expect cloth_and_lays(on_table(fronts(160), 6000, 20, 8)) == (37_920, 1)
  expect cloth_and_lays(on_table(fronts(1600), 6000, 20, 8)) == (378_880, 9)
}

test "lays are joined even where that saves no cloth" {
  (_, count) = cloth_and_lays(on_table(copies_of("trouser back, left", 200, 900), 20_000))
  expect count == 7
}

test "many copies of a few garments get a plan on any table" (seed: u64) {
  var rng = random.new(seed)
  order = samples.on_random_table(samples.random_garments(edit rng), edit rng)
  _ = Plan(order, Effort { tries: 60, seed })
}

test "copies of a trouser piece take no more cloth than repeats of its short layout" {
  expect Plan(fronts(8)).nested_mm() <= 1880
  expect Plan(fronts(400)).nested_mm() <= 94_000
  expect Plan(copies_of("trouser back, right", 24)).nested_mm() <= 9600
  expect Plan(on_table(fronts(8), 6000, 20)).nested_mm() <= 1920
}
