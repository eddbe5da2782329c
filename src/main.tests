// These tests run the real main, and the real C module, on a simulated machine.
import sim
import server/scenarios { CommandResult, run_command }
import ./geometry { Point }
import ./inputs { Input, Table, gusset, one_way, piece, rectangle, step, two_way }
import ./legacy { Bounds, CellSize, Corner, Legacy, Margin, Spot }
import ./mask { Mask, Side }

const hooks = """
  \{
    "cloth": \{ "width_mm": 200, "direction": "two_way" }, "margin_mm": 0, "cell_mm": 100,
    "pieces": [\{
      "name": "hook", "quantity": 2, "hand": "left_only", "grain": "lengthwise",
      "outline": [[0, 0], [300, 0], [300, 100], [100, 100], [100, 200], [0, 200]]
    }]
  }
  """

// Runs the command on a new machine, where the order above is in hooks.json.
fn run(arguments: Str, stdin: Str = "") -> CommandResult {
  var answer: CommandResult? = none
  scenarios.run(main, autostart: false, files: [("hooks.json", hooks)], () => {
    answer = run_command(arguments, input: stdin)
  })

  answer else panic("the command didn't run")
}

fn answer_to(input: Input, options: Str = "") -> CommandResult { run("- {options}", input.text()) }

fn refusal(message: Str) -> CommandResult {
  CommandResult { exit_code: 1, stderr: "nest: {message}\n" }
}

// The plan on a roll, with no table.

test "it prints both lengths and the layout" with scenarios {
  stdout = """
    Bounding boxes  600 mm
    Nested          400 mm
    Saved           200 mm  (33.3%)

    #  Piece  Along (mm)  Across (mm)  Turn  Mirrored
    1  hook        0-300        0-200     0  no
    2  hook      100-400        0-200   180  no

    """

  expect run("hooks.json") == CommandResult { stdout }
  expect run("-", hooks) == CommandResult { stdout }
}

test "an either piece is mirrored to fit a hollow on one-way cloth" with scenarios {
  input = Input {
    cloth: one_way(100),
    pieces: [
      piece("front", 1, step),
      piece(
        "facing",
        1,
        [(0, 0), (200, 0), (200, 100), (100, 100), (100, 50), (0, 50)],
        hand: "either",
      ),
    ],
  }

  stdout = """
    Bounding boxes  400 mm
    Nested          300 mm
    Saved           100 mm  (25.0%)

    #  Piece   Along (mm)  Across (mm)  Turn  Mirrored
    1  front        0-200        0-100     0  no
    2  facing     100-300        0-100     0  yes

    """

  expect answer_to(input) == CommandResult { stdout }
}

test "the old method turns a free box, though that takes more cloth" with scenarios {
  input = Input {
    cloth: two_way(300),
    pieces: [piece("pocket", 2, rectangle(200, 150), hand: "either", grain: "free")],
  }

  stdout = """
    Bounding boxes  300 mm
    Nested          200 mm
    Saved           100 mm  (33.3%)

    #  Piece   Along (mm)  Across (mm)  Turn  Mirrored
    1  pocket       0-200        0-150     0  no
    2  pocket       0-200      150-300     0  no

    """

  expect answer_to(input) == CommandResult { stdout }
}

test "JSON has each outline as it lies on the cloth" with scenarios {
  stdout = `{"cloth_width_mm":200,"bounding_box_length_mm":600,"nested_length_mm":400,"cuts":[`
    + `{"piece":"hook","turn_degrees":0,"is_mirrored":false,`
    + `"outline":[[0,0],[300,0],[300,100],[100,100],[100,200],[0,200]]},`
    + `{"piece":"hook","turn_degrees":180,"is_mirrored":false,`
    + `"outline":[[400,200],[100,200],[100,100],[300,100],[300,0],[400,0]]}]}`
    + "\n"

  expect run("hooks.json --format json") == CommandResult { stdout }
}

test "JSON leaves out an outline's repeated points" with scenarios {
  input = Input {
    cloth: one_way(100),
    margin_mm: 3,
    pieces: [
      piece("yoke", 1, [(-50, 10), (44, 10), (44, 10), (-50, 54), (-50, 10)], grain: "crosswise"),
    ],
  }

  stdout = `{"cloth_width_mm":100,"bounding_box_length_mm":50,"nested_length_mm":50,"cuts":[`
    + `{"piece":"yoke","turn_degrees":90,"is_mirrored":false,`
    + `"outline":[[47,3],[47,97],[3,3]]}]}`
    + "\n"

  expect answer_to(input, "--format json") == CommandResult { stdout }
}

test "the picture draws both methods, and escapes a name" with scenarios {
  input = Input { cloth: one_way(120), pieces: [piece("cuff & tab", 1, rectangle(200, 100))] }

  stdout = """
    <svg xmlns="http://www.w3.org/2000/svg" viewBox="-10 0 220 270" font-family="sans-serif">
    <g transform="translate(0 10)">
    <text x="0" y="-2" font-size="5">Nested: 200 mm</text>
    <rect width="200" height="120" fill="#ece7dc"/>
    <polygon points="0,120 200,120 200,20 0,20" fill="#8ecae6" stroke="#333"><title>cuff &amp; tab</title></polygon>
    <polyline points="103.33,70.50 105.00,70.50 105.00,71.17 106.67,70.50 105.00,69.83 105.00,70.50" fill="#333" stroke="#333" stroke-width="0.17"/>
    <text x="100.00" y="71.61" font-size="3.33" text-anchor="middle">1</text>
    </g>
    <g transform="translate(0 140)">
    <text x="0" y="-2" font-size="5">Bounding boxes: 200 mm</text>
    <rect width="200" height="120" fill="#ece7dc"/>
    <polygon points="0,120 200,120 200,20 0,20" fill="#8ecae6" stroke="#333"><title>cuff &amp; tab</title></polygon>
    <polyline points="103.33,70.50 105.00,70.50 105.00,71.17 106.67,70.50 105.00,69.83 105.00,70.50" fill="#333" stroke="#333" stroke-width="0.17"/>
    <text x="100.00" y="71.61" font-size="3.33" text-anchor="middle">1</text>
    </g>
    </svg>

    """

  expect answer_to(input, "--format svg") == CommandResult { stdout }
}

// Lays on a table.

test "pieces are nested in a lay that just fits the table" with scenarios {
  input = Input {
    cloth: two_way(100),
    table: Table { length_mm: 340, end_mm: 20, max_plies: 4 },
    pieces: [piece("step", 8, step)],
  }

  stdout = """
    Bounding boxes  1920 mm
    Nested          1360 mm
    Saved            560 mm  (29.1%)

    Lay 1: 340 mm, 4 plies
    #  Piece  Along (mm)  Across (mm)  Turn  Mirrored
    1  step       20-220        0-100     0  no
    2  step      120-320        0-100   180  no

    """

  expect answer_to(input) == CommandResult { stdout }
}

test "a lay is whole cells and its two ends, and positions are from the cut end" with scenarios {
  input = Input {
    cloth: one_way(100),
    margin_mm: 3,
    table: Table { length_mm: 323, end_mm: 12, max_plies: 1 },
    pieces: [piece("cuff", 3, rectangle(94, 94))],
  }

  stdout = """
    Bounding boxes  348 mm
    Nested          348 mm
    Saved             0 mm  (0.0%)

    Lay 1: 224 mm, 1 ply
    #  Piece  Along (mm)  Across (mm)  Turn  Mirrored
    1  cuff       15-109         3-97     0  no
    2  cuff      115-209         3-97     0  no

    Lay 2: 124 mm, 1 ply
    #  Piece  Along (mm)  Across (mm)  Turn  Mirrored
    1  cuff       15-109         3-97     0  no

    """

  expect answer_to(input) == CommandResult { stdout }
}

test "a crosswise piece fits the table once it's turned" with scenarios {
  input = Input {
    cloth: one_way(300),
    table: Table { length_mm: 140, end_mm: 20, max_plies: 8 },
    pieces: [piece("band", 2, rectangle(300, 100), grain: "crosswise")],
  }

  stdout = """
    Bounding boxes  280 mm
    Nested          280 mm
    Saved             0 mm  (0.0%)

    Lay 1: 140 mm, 2 plies
    #  Piece  Along (mm)  Across (mm)  Turn  Mirrored
    1  band       20-120        0-300    90  no

    """

  expect answer_to(input) == CommandResult { stdout }
}

test "lays go by most plies and then by length, each with its own list" with scenarios {
  input = Input {
    cloth: one_way(100),
    table: Table { length_mm: 220, end_mm: 10, max_plies: 8 },
    pieces: [
      piece("front", 10, rectangle(150, 100)),
      piece("back", 10, rectangle(200, 100), hand: "right_only"),
      piece("neck facing", 1, rectangle(120, 100)),
    ],
  }

  stdout = """
    Bounding boxes  4040 mm
    Nested          4040 mm
    Saved              0 mm  (0.0%)

    Lay 1: 220 mm, 8 plies
    #  Piece  Along (mm)  Across (mm)  Turn  Mirrored
    1  back       10-210        0-100     0  no

    Lay 2: 170 mm, 8 plies
    #  Piece  Along (mm)  Across (mm)  Turn  Mirrored
    1  front      10-160        0-100     0  no

    Lay 3: 220 mm, 2 plies
    #  Piece  Along (mm)  Across (mm)  Turn  Mirrored
    1  back       10-210        0-100     0  no

    Lay 4: 170 mm, 2 plies
    #  Piece  Along (mm)  Across (mm)  Turn  Mirrored
    1  front      10-160        0-100     0  no

    Lay 5: 140 mm, 1 ply
    #  Piece        Along (mm)  Across (mm)  Turn  Mirrored
    1  neck facing      10-130        0-100     0  no

    """

  expect answer_to(input) == CommandResult { stdout }
}

test "with a table, JSON has lays in place of cuts" with scenarios {
  input = Input {
    cloth: one_way(100),
    margin_mm: 3,
    table: Table { length_mm: 1000, end_mm: 25, max_plies: 3 },
    pieces: [piece("cuff", 7, rectangle(94, 94))],
  }

  stdout = `{"cloth_width_mm":100,"bounding_box_length_mm":900,"nested_length_mm":900,"lays":[`
    + `{"length_mm":250,"plies":3,"cuts":[`
    + `{"piece":"cuff","turn_degrees":0,"is_mirrored":false,`
    + `"outline":[[28,3],[122,3],[122,97],[28,97]]},`
    + `{"piece":"cuff","turn_degrees":0,"is_mirrored":false,`
    + `"outline":[[128,3],[222,3],[222,97],[128,97]]}]},`
    + `{"length_mm":150,"plies":1,"cuts":[`
    + `{"piece":"cuff","turn_degrees":0,"is_mirrored":false,`
    + `"outline":[[28,3],[122,3],[122,97],[28,97]]}]}]}`
    + "\n"

  expect answer_to(input, "--format json") == CommandResult { stdout }
}

// Rounds and their plies.

test "a round draws a piece as often as its plies go into what's owed" with scenarios {
  input = Input {
    cloth: one_way(100),
    table: Table { length_mm: 200, end_mm: 0, max_plies: 50 },
    pieces: [piece("cuff", 11, rectangle(100, 100)), piece("yoke", 4, rectangle(150, 100))],
  }

  stdout = """
    Bounding boxes  1700 mm
    Nested          1700 mm
    Saved              0 mm  (0.0%)

    Lay 1: 200 mm, 4 plies
    #  Piece  Along (mm)  Across (mm)  Turn  Mirrored
    1  cuff        0-100        0-100     0  no
    2  cuff      100-200        0-100     0  no

    Lay 2: 150 mm, 4 plies
    #  Piece  Along (mm)  Across (mm)  Turn  Mirrored
    1  yoke        0-150        0-100     0  no

    Lay 3: 100 mm, 3 plies
    #  Piece  Along (mm)  Across (mm)  Turn  Mirrored
    1  cuff        0-100        0-100     0  no

    """

  expect answer_to(input) == CommandResult { stdout }
}

test "one sample doesn't take away the other pieces' plies" with scenarios {
  input = Input {
    cloth: one_way(100),
    table: Table { length_mm: 240, end_mm: 20, max_plies: 10 },
    pieces: [piece("cuff", 20, rectangle(100, 100)), piece("sample", 1, rectangle(150, 100))],
  }

  stdout = """
    Bounding boxes  2590 mm
    Nested          2590 mm
    Saved              0 mm  (0.0%)

    Lay 1: 240 mm, 10 plies
    #  Piece  Along (mm)  Across (mm)  Turn  Mirrored
    1  cuff       20-120        0-100     0  no
    2  cuff      120-220        0-100     0  no

    Lay 2: 190 mm, 1 ply
    #  Piece   Along (mm)  Across (mm)  Turn  Mirrored
    1  sample      20-170        0-100     0  no

    """

  expect answer_to(input) == CommandResult { stdout }
}

test "a tied quantity that's just a tenth of the largest is passed over" with scenarios {
  input = Input {
    cloth: one_way(100),
    table: Table { length_mm: 240, end_mm: 20, max_plies: 50 },
    pieces: [
      piece("cuff", 20, rectangle(100, 100)),
      piece("yoke", 10, rectangle(150, 100)),
      piece("sample", 2, rectangle(120, 100)),
    ],
  }

  stdout = """
    Bounding boxes  4620 mm
    Nested          4620 mm
    Saved              0 mm  (0.0%)

    Lay 1: 240 mm, 10 plies
    #  Piece  Along (mm)  Across (mm)  Turn  Mirrored
    1  cuff       20-120        0-100     0  no
    2  cuff      120-220        0-100     0  no

    Lay 2: 190 mm, 10 plies
    #  Piece  Along (mm)  Across (mm)  Turn  Mirrored
    1  yoke       20-170        0-100     0  no

    Lay 3: 160 mm, 2 plies
    #  Piece   Along (mm)  Across (mm)  Turn  Mirrored
    1  sample      20-140        0-100     0  no

    """

  expect answer_to(input) == CommandResult { stdout }
}

test "a tied quantity that's over a tenth of the largest sets the plies" with scenarios {
  input = Input {
    cloth: one_way(100),
    table: Table { length_mm: 940, end_mm: 20, max_plies: 50 },
    pieces: [piece("cuff", 19, rectangle(100, 100)), piece("band", 2, rectangle(850, 100))],
  }

  stdout = """
    Bounding boxes  3800 mm
    Nested          3800 mm
    Saved              0 mm  (0.0%)

    Lay 1: 940 mm, 2 plies
    #  Piece  Along (mm)  Across (mm)  Turn  Mirrored
    1  cuff       20-120        0-100     0  no
    2  cuff      120-220        0-100     0  no
    3  cuff      220-320        0-100     0  no
    4  cuff      320-420        0-100     0  no
    5  cuff      420-520        0-100     0  no
    6  cuff      520-620        0-100     0  no
    7  cuff      620-720        0-100     0  no
    8  cuff      720-820        0-100     0  no
    9  cuff      820-920        0-100     0  no

    Lay 2: 890 mm, 2 plies
    #  Piece  Along (mm)  Across (mm)  Turn  Mirrored
    1  band       20-870        0-100     0  no

    Lay 3: 140 mm, 1 ply
    #  Piece  Along (mm)  Across (mm)  Turn  Mirrored
    1  cuff       20-120        0-100     0  no

    """

  expect answer_to(input) == CommandResult { stdout }
}

// Repeats of a short layout.

test "a short layout is repeated where sliding every copy takes more cloth" with scenarios {
  input = Input { cloth: one_way(250), cell_mm: 50, pieces: [piece("gusset", 4, gusset)] }

  stdout = """
    Bounding boxes  800 mm
    Nested          400 mm
    Saved           400 mm  (50.0%)

    #  Piece   Along (mm)  Across (mm)  Turn  Mirrored
    1  gusset       0-200        0-150     0  no
    2  gusset       0-200      100-250     0  no
    3  gusset     200-400        0-150     0  no
    4  gusset     200-400      100-250     0  no

    """

  expect answer_to(input) == CommandResult { stdout }
}

test "the repeats of a short layout share a lay" with scenarios {
  input = Input {
    cloth: one_way(250),
    cell_mm: 50,
    table: Table { length_mm: 440, end_mm: 20, max_plies: 3 },
    pieces: [piece("gusset", 12, gusset)],
  }

  stdout = """
    Bounding boxes  2640 mm
    Nested          1320 mm
    Saved           1320 mm  (50.0%)

    Lay 1: 440 mm, 3 plies
    #  Piece   Along (mm)  Across (mm)  Turn  Mirrored
    1  gusset      20-220        0-150     0  no
    2  gusset      20-220      100-250     0  no
    3  gusset     220-420        0-150     0  no
    4  gusset     220-420      100-250     0  no

    """

  expect answer_to(input) == CommandResult { stdout }
}

test "a repeat that's a millimetre too long for a lay starts another" with scenarios {
  input = Input {
    cloth: one_way(250),
    cell_mm: 50,
    table: Table { length_mm: 639, end_mm: 20, max_plies: 1 },
    pieces: [piece("gusset", 6, gusset)],
  }

  stdout = """
    Bounding boxes  1320 mm
    Nested           680 mm
    Saved            640 mm  (48.4%)

    Lay 1: 440 mm, 1 ply
    #  Piece   Along (mm)  Across (mm)  Turn  Mirrored
    1  gusset      20-220        0-150     0  no
    2  gusset      20-220      100-250     0  no
    3  gusset     220-420        0-150     0  no
    4  gusset     220-420      100-250     0  no

    Lay 2: 240 mm, 1 ply
    #  Piece   Along (mm)  Across (mm)  Turn  Mirrored
    1  gusset      20-220        0-150     0  no
    2  gusset      20-220      100-250     0  no

    """

  expect answer_to(input) == CommandResult { stdout }
}

// Spreading a lay.

test "a zigzag lay says so in its heading" with scenarios {
  input = Input {
    cloth: two_way(100),
    table: Table { length_mm: 340, end_mm: 20, max_plies: 4, spread: "zigzag" },
    pieces: [piece("band", 8, rectangle(150, 100), hand: "either")],
  }

  stdout = """
    Bounding boxes  1360 mm
    Nested          1360 mm
    Saved              0 mm  (0.0%)

    Lay 1: 340 mm, 4 plies, zigzag
    #  Piece  Along (mm)  Across (mm)  Turn  Mirrored
    1  band       20-170        0-100     0  no
    2  band      170-320        0-100     0  no

    """

  expect answer_to(input) == CommandResult { stdout }
}

test "a lay of one ply is face up on a zigzag table" with scenarios {
  input = Input {
    cloth: two_way(100),
    margin_mm: 3,
    table: Table { length_mm: 200, end_mm: 0, max_plies: 2, spread: "zigzag" },
    pieces: [piece("cuff", 3, rectangle(94, 94), hand: "either")],
  }

  stdout = """
    Bounding boxes  300 mm
    Nested          300 mm
    Saved             0 mm  (0.0%)

    Lay 1: 100 mm, 2 plies, zigzag
    #  Piece  Along (mm)  Across (mm)  Turn  Mirrored
    1  cuff         3-97         3-97     0  no

    Lay 2: 100 mm, 1 ply
    #  Piece  Along (mm)  Across (mm)  Turn  Mirrored
    1  cuff         3-97         3-97     0  no

    """

  expect answer_to(input) == CommandResult { stdout }
}

test "an odd number of plies may be zigzag, with a crosswise piece" with scenarios {
  input = Input {
    cloth: two_way(300),
    table: Table { length_mm: 140, end_mm: 20, max_plies: 8, spread: "zigzag" },
    pieces: [piece("band", 5, rectangle(300, 100), hand: "either", grain: "crosswise")],
  }

  stdout = """
    Bounding boxes  700 mm
    Nested          700 mm
    Saved             0 mm  (0.0%)

    Lay 1: 140 mm, 5 plies, zigzag
    #  Piece  Along (mm)  Across (mm)  Turn  Mirrored
    1  band       20-120        0-300    90  no

    """

  expect answer_to(input) == CommandResult { stdout }
}

test "a left-only piece keeps its own lay face up, and not the rest of its round" with scenarios {
  input = Input {
    cloth: two_way(100),
    table: Table { length_mm: 340, end_mm: 20, max_plies: 4, spread: "zigzag" },
    pieces: [
      piece("band", 8, rectangle(150, 100), hand: "either"),
      piece("front", 4, rectangle(200, 100)),
    ],
  }

  stdout = """
    Bounding boxes  2320 mm
    Nested          2320 mm
    Saved              0 mm  (0.0%)

    Lay 1: 340 mm, 4 plies, zigzag
    #  Piece  Along (mm)  Across (mm)  Turn  Mirrored
    1  band       20-170        0-100     0  no
    2  band      170-320        0-100     0  no

    Lay 2: 240 mm, 4 plies
    #  Piece  Along (mm)  Across (mm)  Turn  Mirrored
    1  front      20-220        0-100     0  no

    """

  expect answer_to(input) == CommandResult { stdout }
}

test "on one-way cloth, only the lay of free pieces is zigzag" with scenarios {
  input = Input {
    cloth: one_way(100),
    table: Table { length_mm: 240, end_mm: 20, max_plies: 2, spread: "zigzag" },
    pieces: [
      piece("band", 2, rectangle(200, 100), hand: "either"),
      piece("stay", 2, rectangle(150, 100), hand: "either", grain: "free"),
    ],
  }

  stdout = """
    Bounding boxes  860 mm
    Nested          860 mm
    Saved             0 mm  (0.0%)

    Lay 1: 240 mm, 2 plies
    #  Piece  Along (mm)  Across (mm)  Turn  Mirrored
    1  band       20-220        0-100     0  no

    Lay 2: 190 mm, 2 plies, zigzag
    #  Piece  Along (mm)  Across (mm)  Turn  Mirrored
    1  stay       20-170        0-100     0  no

    """

  expect answer_to(input) == CommandResult { stdout }
}

test "on a zigzag table, every lay in the JSON has its spread" with scenarios {
  input = Input {
    cloth: two_way(100),
    margin_mm: 3,
    table: Table { length_mm: 1000, end_mm: 25, max_plies: 3, spread: "zigzag" },
    pieces: [piece("cuff", 7, rectangle(94, 94), hand: "either")],
  }

  stdout = `{"cloth_width_mm":100,"bounding_box_length_mm":900,"nested_length_mm":900,"lays":[`
    + `{"length_mm":250,"plies":3,"spread":"zigzag","cuts":[`
    + `{"piece":"cuff","turn_degrees":0,"is_mirrored":false,`
    + `"outline":[[28,3],[122,3],[122,97],[28,97]]},`
    + `{"piece":"cuff","turn_degrees":0,"is_mirrored":false,`
    + `"outline":[[128,3],[222,3],[222,97],[128,97]]}]},`
    + `{"length_mm":150,"plies":1,"spread":"face_up","cuts":[`
    + `{"piece":"cuff","turn_degrees":0,"is_mirrored":false,`
    + `"outline":[[28,3],[122,3],[122,97],[28,97]]}]}]}`
    + "\n"

  expect answer_to(input, "--format json") == CommandResult { stdout }
}

test "a right-only piece is face up in the JSON of a zigzag table" with scenarios {
  input = Input {
    cloth: two_way(100),
    table: Table { length_mm: 500, end_mm: 10, max_plies: 4, spread: "zigzag" },
    pieces: [piece("tab", 4, rectangle(120, 100), hand: "right_only")],
  }

  stdout = `{"cloth_width_mm":100,"bounding_box_length_mm":560,"nested_length_mm":560,"lays":[`
    + `{"length_mm":140,"plies":4,"spread":"face_up","cuts":[`
    + `{"piece":"tab","turn_degrees":0,"is_mirrored":false,`
    + `"outline":[[10,0],[130,0],[130,100],[10,100]]}]}]}`
    + "\n"

  expect answer_to(input, "--format json") == CommandResult { stdout }
}

test "on a table that says face_up, the JSON has no spread" with scenarios {
  input = Input {
    cloth: two_way(100),
    margin_mm: 3,
    table: Table { length_mm: 1000, end_mm: 25, max_plies: 3, spread: "face_up" },
    pieces: [piece("cuff", 3, rectangle(94, 94), hand: "either")],
  }

  stdout = `{"cloth_width_mm":100,"bounding_box_length_mm":450,"nested_length_mm":450,"lays":[`
    + `{"length_mm":150,"plies":3,"cuts":[`
    + `{"piece":"cuff","turn_degrees":0,"is_mirrored":false,`
    + `"outline":[[28,3],[122,3],[122,97],[28,97]]}]}]}`
    + "\n"

  expect answer_to(input, "--format json") == CommandResult { stdout }
}

// Warnings.

fn warning(lay: Int) -> Text {
  "nest: warning: lay {lay} uses under half of its cloth, so a lower max_plies may save some\n"
}

test "a lay of many plies that's mostly waste is kept, with a warning" with scenarios {
  input = Input {
    cloth: one_way(1500),
    table: Table { length_mm: 6000, end_mm: 20, max_plies: 100 },
    pieces: [piece("cuff", 100, rectangle(250, 100))],
  }

  stdout = """
    Bounding boxes  29000 mm
    Nested          29000 mm
    Saved               0 mm  (0.0%)

    Lay 1: 290 mm, 100 plies
    #  Piece  Along (mm)  Across (mm)  Turn  Mirrored
    1  cuff       20-270        0-100     0  no

    """

  expect answer_to(input) == CommandResult { stdout, stderr: warning(1) }
}

test "a lay just under half used is warned of, unless it has one ply" with scenarios {
  input = Input {
    cloth: one_way(100),
    table: Table { length_mm: 1000, end_mm: 20, max_plies: 2 },
    pieces: [piece("godet", 3, [(0, 0), (99, 0), (0, 100)])],
  }

  stdout = `{"cloth_width_mm":100,"bounding_box_length_mm":420,"nested_length_mm":420,"lays":[`
    + `{"length_mm":140,"plies":2,"cuts":[`
    + `{"piece":"godet","turn_degrees":0,"is_mirrored":false,`
    + `"outline":[[20,0],[119,0],[20,100]]}]},`
    + `{"length_mm":140,"plies":1,"cuts":[`
    + `{"piece":"godet","turn_degrees":0,"is_mirrored":false,`
    + `"outline":[[20,0],[119,0],[20,100]]}]}]}`
    + "\n"

  expect answer_to(input, "--format json") == CommandResult { stdout, stderr: warning(1) }
}

// Bad orders and command lines.

test "a bad order exits with 1, and prints no layout" with scenarios {
  (right, wrong, message) = each(
    (`"quantity": 2`, `"quantity": 0`, `"pieces[0].quantity": must be at least 1`),
    ("[300, 0]", "[300, 150]", `the outline of "hook" crosses or touches itself near [0, 0]`),
    ("200,", "199,", `"hook" needs 200 mm across the cloth with its margins, and there are 100 mm`),
  )

  expect run("-", hooks.replace(right, wrong)) == refusal(message)
}

test "an outline that crosses itself is refused" with scenarios {
  input = Input {
    cloth: two_way(500),
    pieces: [piece("bow", 1, [(0, 0), (100, 100), (100, 0), (0, 100)], hand: "either")],
  }

  message = `the outline of "bow" crosses or touches itself near [0, 0]`
  expect answer_to(input) == refusal(message)
}

test "a piece is too wide if its whole cells are" with scenarios {
  input = Input {
    cloth: two_way(104),
    pieces: [piece("band", 1, rectangle(200, 101), hand: "either")],
  }

  message = `"band" needs 105 mm across the cloth with its margins, and there are 100 mm`
  expect answer_to(input) == refusal(message)
}

test "a table of no plies is a bad order" with scenarios {
  input = Input {
    cloth: one_way(100),
    table: Table { length_mm: 1000, end_mm: 20, max_plies: 0 },
    pieces: [piece("cuff", 1, rectangle(100, 100))],
  }

  message = `"table.max_plies": must be 1 to 500`
  expect answer_to(input) == refusal(message)
}

test "an unknown or null spread is a bad order" with scenarios {
  (spread, reason) = each((`"folded"`, "must be face_up or zigzag"), ("null", "is null"))
  input = Input {
    cloth: two_way(100),
    table: Table { length_mm: 1000, end_mm: 20, max_plies: 4, spread: "zigzag" },
    pieces: [piece("cuff", 4, rectangle(100, 100), hand: "either")],
  }

  expect run("-", input.text().replace(`"zigzag"`, spread)) == refusal("\"table.spread\": {reason}")
}

test "a piece that fits the table only where it's too wide is refused" with scenarios {
  input = Input {
    cloth: two_way(200),
    table: Table { length_mm: 339, end_mm: 20, max_plies: 8 },
    pieces: [piece("bag", 1, rectangle(300, 100), hand: "either", grain: "free")],
  }

  message = `"bag" needs a lay of 340 mm with its margins and the ends, and the table is 339 mm`
  expect answer_to(input) == refusal(message)
}

test "a damaged order is either planned or refused" (position: u16, new_byte: u8?) {
  var source = copy hooks.bytes
  index = Int(position) % source.size
  if new_byte is some(byte) { source[index] = byte } else { source.truncate(index) }
  _ = Plan(order.read(source), Effort { tries: 5 }) catch e {
    expect e is json.Error(_) | order.Mistake(_) | job.TooWide(_)
    return
  }
}

test "a missing file or a wrong command line exits with 2" with scenarios {
  expect run("x") == CommandResult { exit_code: 2, stderr: "nest: \"x\": no such file or folder\n" }
  expect run("").exit_code == 2
  expect run("hooks.json --tries 0").exit_code == 2
}

// Faults in the old module.

test "a wrong layout from the old module exits with 4, and isn't printed" with scenarios {
  spot = Spot { x: 0, y: 0, is_turned: false }
  Legacy.pack_boxes.answer_next([spot, spot])
  stderr = "nest: the old module's layout has two pieces that overlap\n"
  expect run("hooks.json") == CommandResult { exit_code: 4, stderr }
}

const hook_mask = Mask {
  origin: Point { x: 0, y: 0 },
  length: 3,
  width: 2,
  cells: [1, 1, 1, 1, 0, 0],
}

test "a wrong mask from the old module exits with 4, and no layout is printed" with scenarios {
  wrong_box = "doesn't have the box of its outline and margin"
  (wrong, flaw) = each(
    (Mask { ..hook_mask, origin: Point { x: 0, y: 50 } }, wrong_box),
    // The order isn't to blame for this width.
    (Mask { ..hook_mask, length: 2, width: 3 }, wrong_box),
    (Mask { ..hook_mask, cells: [0, 0, 0, 0, 0, 0] }, "leaves out part of its inside"),
    (Mask { ..hook_mask, cells: [1, 0, 0, 1, 1, 1] }, "leaves out part of its inside"),
  )

  Legacy.make_mask.answer_next(wrong)
  stderr = "nest: the old module's mask of \"hook\" {flaw}\n"
  expect run("hooks.json") == CommandResult { exit_code: 4, stderr }
}

type Breakdown = error | crash_in_mask | crash_in_packing
type BrokenLegacy { breakdown: Breakdown }

BrokenLegacy is Legacy {
  fn make_mask(self, _outline: [Corner], _cell_mm: CellSize, _margin_mm: Margin) -> Mask {
    match @breakdown {
      :error => fail glue.LibraryError { message: "out of memory" }
      :crash_in_mask => panic("the library's process ended")
      :crash_in_packing => hook_mask
    }
  }

  fn pack_boxes(self, _boxes: [Bounds], _cloth_width: Side) -> List<Spot> {
    panic("the library's process ended")
  }
}

test "an error or a crash in the old module exits with 4" with scenarios {
  (breakdown, reason) = each(
    (Breakdown.error, "out of memory"),
    (Breakdown.crash_in_mask, "it crashed, or its answer was malformed"),
    (Breakdown.crash_in_packing, "it crashed, or its answer was malformed"),
  )

  sim.allow_panics(1)
  stderr = "nest: the old module failed: {reason}\n"
  with Legacy = BrokenLegacy { breakdown } {
    expect run("hooks.json") == CommandResult { exit_code: 4, stderr }
  }
}
