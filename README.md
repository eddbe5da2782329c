# nest

Lays garment pieces along a roll of cloth by their true outlines. It keeps the grid masks of an old
C module, slides the pieces into one another's hollows in many different orders, and prints a
checked cutting layout. It also says how much cloth the old module's bounding boxes would need.

    stet build
    tmp/main examples/outfits.json
    tmp/main examples/outfits.json --format svg > tmp/layout.svg
    tmp/main examples/outfits.json --format json --tries 10000 --seed 3

Building needs a C compiler, and the program needs the folder main.foreign that's built beside it.
The example is two pairs of trousers for a seated wearer and two shirts that open at one side. It
takes about a second, and its report begins:

    Bounding boxes  5860 mm
    Nested          4395 mm
    Saved           1465 mm  (25.0%)

     #  Piece                  Along (mm)  Across (mm)  Turn  Mirrored
     1  shirt back                  3-773        3-583     0  no

`--format json` gives each outline as it lies on the cloth, and `svg` draws both layouts. `--tries`
sets how many orders of the pieces are tried, and another `--seed` tries different ones. The exit
code is 1 for a bad order, 2 for a wrong option, an unreadable file or a missing main.foreign, 3 if
the layout couldn't all be written, and 4 if the C module failed, crashed, or gave a wrong mask or
layout.

## An order

    {
      "cloth": { "width_mm": 200, "direction": "two_way" },
      "margin_mm": 3,
      "cell_mm": 5,
      "pieces": [{
        "name": "hook", "quantity": 2, "hand": "left_only", "grain": "lengthwise",
        "outline": [[0, 0], [300, 0], [300, 80], [80, 80], [80, 180], [0, 180]]
      }]
    }

Lengths are whole millimetres. x runs along the roll and y across it, with y up when x is to the
right. Draw each piece face up, with its grain arrow pointing towards greater x. A mirrored piece is
flipped over its grain line, and then turned counterclockwise.

| Field | Meaning |
|-|-|
| `direction` | `one_way` cloth has a nap or a print. `two_way` cloth also lets a piece turn by 180°. |
| `margin_mm` | The room that each piece keeps all round it for the blade. |
| `cell_mm` | The grid's size, which is 5 if it's left out. A finer one is tighter and slower. |
| `hand` | `left_only` and `right_only` pieces are cut as drawn. An `either` piece may be mirrored, unless it's `crosswise` on `one_way` cloth, where that would reverse the nap. |
| `grain` | `lengthwise` points along the roll, `crosswise` is turned 90°, and `free` takes any quarter turn on any cloth. |

## What's proved, checked and tested

**Checked on every run.** Nothing is proved about the C module or the search. Their answers go
through two checks, and it's proved that no plan can be made without passing both.

It's proved that a mask passes only if:

- it takes every cell that has within it any point of the piece, or of the margin round the piece;
- its box is the smallest that holds the outline and its margin.

It's proved that a layout, old or nested, passes exactly when:

- every piece is there in the ordered quantity, and nothing else is;
- no cell is in two masks, or beyond the cloth's width or the layout's length;
- it leaves no stretch of the roll bare, before, between or after its pieces' boxes;
- each piece is mirrored and turned only as its hand, its grain and the cloth allow;
- its pieces are listed in order along the roll.

**Proved of every plan.** Given those checks:

- No two pieces overlap, and nor do their margins, and none of them is off the cloth. That's about
  the true outlines, for points at any fraction of a millimetre. It leaves out the points that are
  exactly on a line of the grid, where pieces may touch.
- Each outline to cut has all of its drawing's corners, in order, with the same shape and size.
- Every corner to cut is at least a margin from the cloth's sides and ends.
- No left-only or right-only piece becomes its mirror image, and no grain arrow points the wrong way.
- On one-way cloth, the nap runs the same way over every copy of a piece, unless its grain is `free`.
- Each length, old or nested, ends exactly where the last mask of its layout does.
- The nested layout is never longer than the old one. If the search does worse, the old one is used.

The proofs start from each piece's corners, once the order is read and its repeated points are
dropped. They stop at the corners on the cloth and the two lengths, before those are printed. They
don't say that a run ends, or that it ends with a plan.

**Only tested.**

- That every valid order's masks and layouts pass the checks.
- That a mask takes no cell that it doesn't need. Masks are compared with plain models, on generated
  outlines, cells and margins of all sizes (in masks of up to 60 cells each way), on the example's
  garments and at the limits.
- That the old module packs its boxes as NOTES.md says. It's compared with a plain model, box by box,
  on generated orders and the example. A run doesn't check that, so there a looser packing with no
  bare stretch would pass, and make the saving look larger.
- That the search saves cloth. Sliding is compared with trying every cell. The layout needn't be the
  shortest there is.
- That a seed repeats its layout, on 1 to 13 cores (test/cores.sh), and that more tries never need
  more cloth.
- Reading the order, refusing a bad one, and the exit codes.
- Writing the text, the JSON and the picture. test/true_outlines.py reads all three back, in all
  eight poses, and measures the gaps between the printed outlines with no grid. It also checks that
  each number and arrow is on its own piece.

## The code

legacy/ is the old C module, which runs in a sandbox, behind src/legacy.stet. src/pattern.stet has
the rules for a mask and their check, and src/layout.stet those for a layout. src/outline.stet
carries both over to the lines that are cut. src/slide.stet and src/search.stet do the nesting, and
src/plan.stet joins them.
