# nest

Lays garment pieces along a roll of cloth by their true outlines. It keeps the grid masks of an old
C module, slides the pieces into one another's hollows in many different orders, and prints a
checked cutting layout. It also says how much cloth the old module's bounding boxes would need.

    stet build
    tmp/main examples/outfits.json
    tmp/main examples/outfits.json --format svg > tmp/layout.svg
    tmp/main examples/outfits.json --format json --tries 10000 --seed 3

Building needs a C compiler, and the program needs the folder main.foreign that's built beside it.
The example is two pairs of trousers for a seated wearer and two shirts that open at one side. It
takes about a second, and its report begins:

    Bounding boxes  5860 mm
    Nested          4395 mm
    Saved           1465 mm  (25.0%)

     #  Piece                  Along (mm)  Across (mm)  Turn  Mirrored
     1  shirt back                  3-773        3-583     0  no

`--format json` gives each outline as it lies on the cloth, and `svg` draws both layouts. `--tries`
sets how many orders of the pieces are tried, and another `--seed` tries different ones. The exit
code is 1 for a bad order, 2 for a wrong option or an unreadable file, 3 if output was lost, and 4
if the C module failed or gave a wrong layout.

## An order

    {
      "cloth": { "width_mm": 200, "direction": "two_way" },
      "margin_mm": 3,
      "cell_mm": 5,
      "pieces": [{
        "name": "hook", "quantity": 2, "hand": "left_only", "grain": "lengthwise",
        "outline": [[0, 0], [300, 0], [300, 80], [80, 80], [80, 180], [0, 180]]
      }]
    }

Lengths are whole millimetres. x runs along the roll and y across it, with y up when x is to the
right. Draw each piece face up, with its grain arrow pointing towards greater x. A mirrored piece is
flipped over its grain line, and then turned counterclockwise.

| Field | Meaning |
|-|-|
| `direction` | `one_way` cloth has a nap or a print. `two_way` cloth also lets a piece turn by 180°. |
| `margin_mm` | The room that each piece keeps all round it for the blade. |
| `cell_mm` | The grid's size, which is 5 if it's left out. A finer one is tighter and slower. |
| `hand` | `left_only` and `right_only` pieces are cut as drawn. An `either` piece may be mirrored. |
| `grain` | `lengthwise` points along the roll, `crosswise` is turned 90°, and `free` takes any quarter turn on any cloth. |

## What's proved, checked and tested

**Checked on every run.** Nothing is proved about the C module or the search. Both of their layouts
go through one check. It's proved that no plan can be made without passing it, and that it passes a
layout that's listed in order along the roll exactly when:

- every piece is there in the ordered quantity, and nothing else is;
- no cell is in two masks, or beyond the cloth's width or the layout's length, which is exact;
- each piece is mirrored and turned only as its hand, its grain and the cloth allow.

**Proved.**

- The nested layout is never longer than the old one. If the search does worse, the old one is used.
- No allowed pose turns a left-only or right-only piece into its mirror image, or points a grain
  arrow the wrong way.
- A point of a drawing that's in a cell of its mask is put in a cell of cloth that the piece covers.

**Only tested.**

- That a mask covers its outline and margin. It's compared with a plain model, and
  test/true_outlines.py measures the gaps between the printed outlines with no grid.
- That both methods pass the check for every valid order, and that the search saves cloth. Sliding
  is compared with trying every cell. The layout needn't be the shortest there is.
- Reading the order, and writing the text, the JSON and the picture.

## The code

legacy/ is the old C module, which runs in a sandbox, behind src/legacy.stet. src/layout.stet has the
rules and their check, src/slide.stet and src/search.stet the nesting, and src/plan.stet joins them.
