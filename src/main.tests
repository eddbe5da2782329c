// These tests run the real main, and the real C module, on a simulated machine.
import sim
import server/scenarios { CommandResult, run_command }
import ./geometry { Point }
import ./legacy { Bounds, CellSize, Corner, Legacy, Margin, Spot }
import ./mask { Mask, Side }

const hooks = """
  \{
    "cloth": \{ "width_mm": 200, "direction": "two_way" }, "margin_mm": 0, "cell_mm": 100,
    "pieces": [\{
      "name": "hook", "quantity": 2, "hand": "left_only", "grain": "lengthwise",
      "outline": [[0, 0], [300, 0], [300, 100], [100, 100], [100, 200], [0, 200]]
    }]
  }
  """

fn with_tool(scene: fn()) {
  scenarios.run(main, autostart: false, files: [("hooks.json", hooks)], scene)
}

test "it prints both lengths and the layout" with scenarios {
  stdout = """
    Bounding boxes  600 mm
    Nested          400 mm
    Saved           200 mm  (33.3%)

    #  Piece  Along (mm)  Across (mm)  Turn  Mirrored
    1  hook        0-300        0-200     0  no
    2  hook      100-400        0-200   180  no

    """

  with_tool(() => {
    expect run_command("hooks.json") == CommandResult { stdout }
    expect run_command("-", input: hooks) == CommandResult { stdout }
  })
}

test "JSON has each outline as it lies on the cloth" with scenarios {
  stdout = `{"cloth_width_mm":200,"bounding_box_length_mm":600,"nested_length_mm":400,"cuts":[`
    + `{"piece":"hook","turn_degrees":0,"is_mirrored":false,`
    + `"outline":[[0,0],[300,0],[300,100],[100,100],[100,200],[0,200]]},`
    + `{"piece":"hook","turn_degrees":180,"is_mirrored":false,`
    + `"outline":[[400,200],[100,200],[100,100],[300,100],[300,0],[400,0]]}]}`
    + "\n"

  with_tool(() => {
    expect run_command("hooks.json --format json") == CommandResult { stdout }
  })
}

test "a bad order exits with 1, and prints no layout" with scenarios {
  (right, wrong, message) = each(
    (`"quantity": 2`, `"quantity": 0`, `"pieces[0].quantity": must be at least 1`),
    ("[300, 0]", "[300, 150]", `the outline of "hook" crosses or touches itself near [0, 0]`),
    ("200,", "199,", `"hook" needs 200 mm across the cloth with its margins, and there are 100 mm`),
  )

  with_tool(() => {
    expect run_command("-", input: hooks.replace(right, wrong))
      == CommandResult { exit_code: 1, stderr: "nest: {message}\n" }
  })
}

test "a missing file or a wrong command line exits with 2" with scenarios {
  with_tool(() => {
    expect run_command("x")
      == CommandResult { exit_code: 2, stderr: "nest: \"x\": no such file or folder\n" }
    expect run_command("").exit_code == 2
    expect run_command("hooks.json --tries 0").exit_code == 2
  })
}

test "a wrong layout from the old module exits with 4, and isn't printed" with scenarios {
  spot = Spot { x: 0, y: 0, is_turned: false }
  Legacy.pack_boxes.answer_next([spot, spot])
  stderr = "nest: the old module's layout has two pieces that overlap\n"
  with_tool(() => {
    expect run_command("hooks.json") == CommandResult { exit_code: 4, stderr }
  })
}

const hook_mask = Mask {
  origin: Point { x: 0, y: 0 },
  length: 3,
  width: 2,
  cells: [1, 1, 1, 1, 0, 0],
}

test "a wrong mask from the old module exits with 4, and no layout is printed" with scenarios {
  wrong_box = "doesn't have the box of its outline and margin"
  (wrong, flaw) = each(
    (Mask { ..hook_mask, origin: Point { x: 0, y: 50 } }, wrong_box),
    // The order isn't to blame for this width.
    (Mask { ..hook_mask, length: 2, width: 3 }, wrong_box),
    (Mask { ..hook_mask, cells: [0, 0, 0, 0, 0, 0] }, "leaves out part of its inside"),
    (Mask { ..hook_mask, cells: [1, 0, 0, 1, 1, 1] }, "leaves out part of its inside"),
  )

  Legacy.make_mask.answer_next(wrong)
  stderr = "nest: the old module's mask of \"hook\" {flaw}\n"
  with_tool(() => {
    expect run_command("hooks.json") == CommandResult { exit_code: 4, stderr }
  })
}

type Breakdown = error | crash_in_mask | crash_in_packing
type BrokenLegacy { breakdown: Breakdown }

BrokenLegacy is Legacy {
  fn make_mask(self, _outline: [Corner], _cell_mm: CellSize, _margin_mm: Margin) -> Mask {
    match @breakdown {
      :error => fail glue.LibraryError { message: "out of memory" }
      :crash_in_mask => panic("the library's process ended")
      :crash_in_packing => hook_mask
    }
  }

  fn pack_boxes(self, _boxes: [Bounds], _cloth_width: Side) -> List<Spot> {
    panic("the library's process ended")
  }
}

test "an error or a crash in the old module exits with 4" with scenarios {
  (breakdown, reason) = each(
    (Breakdown.error, "out of memory"),
    (Breakdown.crash_in_mask, "it crashed, or its answer was malformed"),
    (Breakdown.crash_in_packing, "it crashed, or its answer was malformed"),
  )

  sim.allow_panics(1)
  stderr = "nest: the old module failed: {reason}\n"
  with Legacy = BrokenLegacy { breakdown } {
    with_tool(() => {
      expect run_command("hooks.json") == CommandResult { exit_code: 4, stderr }
    })
  }
}

test "a damaged order is either planned or refused" (position: u16, new_byte: u8?) {
  var source = copy hooks.bytes
  index = Int(position) % source.size
  if new_byte is some(byte) { source[index] = byte } else { source.truncate(index) }
  _ = Plan(order.read(source), Effort { tries: 5 }) catch e {
    expect e is json.Error(_) | order.Mistake(_) | job.TooWide(_)
    return
  }
}
