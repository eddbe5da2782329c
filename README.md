# nest

Lays garment pieces along a roll of cloth by their true outlines. It keeps the grid masks of an old
C module, slides the pieces into one another's hollows in many different orders, and prints a
checked cutting layout. It also says how much cloth the old module's bounding boxes would need.
Given a cutting table, it plans lays of several plies that fit it.

    stet build
    tmp/main examples/outfits.json
    tmp/main examples/outfits.json --format svg > tmp/layout.svg
    tmp/main examples/outfits.json --format json --tries 10000 --seed 3

Building needs a C compiler, and the program needs the folder main.foreign that's built beside it.
The example is two pairs of trousers for a seated wearer and two shirts that open at one side. It
takes about a second, and its report begins:

    Bounding boxes  5860 mm
    Nested          4395 mm
    Saved           1465 mm  (25.0%)

     #  Piece                  Along (mm)  Across (mm)  Turn  Mirrored
     1  shirt back                  3-773        3-583     0  no

`--format json` gives each outline as it lies on the cloth, and `svg` draws both layouts. `--tries`
sets how many orders of the pieces are tried, and another `--seed` tries different ones. The exit
code is 1 for a bad order, 2 for a wrong option, an unreadable file or a missing main.foreign, 3 if
the layout couldn't all be written, and 4 if the C module failed, crashed, or gave a wrong mask or
layout.

Many copies of a few pieces can take less cloth as repeats of a short layout, so those are tried too,
with any odd pieces laid out by themselves. Four of the example's left trouser fronts take 940 mm of
one-way cloth that's 1,400 wide, and so 400 take 94,000.

## An order

    {
      "cloth": { "width_mm": 200, "direction": "two_way" },
      "margin_mm": 3,
      "cell_mm": 5,
      "pieces": [{
        "name": "hook", "quantity": 2, "hand": "left_only", "grain": "lengthwise",
        "outline": [[0, 0], [300, 0], [300, 80], [80, 80], [80, 180], [0, 180]]
      }]
    }

Lengths are whole millimetres. x runs along the roll and y across it, with y up when x is to the
right. Draw each piece face up, with its grain arrow pointing towards greater x. A mirrored piece is
flipped over its grain line, and then turned counterclockwise.

| Field | Meaning |
|-|-|
| `direction` | `one_way` cloth has a nap or a print. `two_way` cloth also lets a piece turn by 180°. |
| `margin_mm` | The room that each piece keeps all round it for the blade. |
| `cell_mm` | The grid's size, which is 5 if it's left out. A finer one is tighter and slower. |
| `hand` | `left_only` and `right_only` pieces are cut as drawn. An `either` piece may be mirrored, unless it's `crosswise` on `one_way` cloth, where that would reverse the nap. |
| `grain` | `lengthwise` points along the roll, `crosswise` is turned 90°, and `free` takes any quarter turn on any cloth. |

## A table

An order may also have a table, with all of these fields, though `spread` may be left out:

    "table": { "length_mm": 6000, "end_mm": 20, "max_plies": 8, "spread": "face_up" }

| Field | Meaning |
|-|-|
| `length_mm` | The longest lay, with its ends, from 1 to 100,000. |
| `end_mm` | The cloth at each end of a lay where no piece or margin lies, from 0 to 1,000. |
| `max_plies` | The most plies in a lay, from 1 to 500. |
| `spread` | `face_up`, as it is if it's left out, or `zigzag` for every lay that can have it. |

The order is planned in rounds. A round's plies are the quantity still owed that most kinds of piece
share, and at most `max_plies`. A tie goes to the smallest that's more than a tenth of the largest of
those tied. Small quantities that most kinds share can still take away plies: two samples of one each,
beside 500 of a third piece, make every lay a single ply.

A round draws each piece as many whole times as its plies go into what's owed, and nests those outlines
in lays, aiming for the least cloth and then the fewest lays. Two of them are joined end to end if
their lengths, added, less twice `end_mm`, fit the table. That goes whatever the spread, so a joined
lay may have to be face up.

The old method gets the same rounds, and its columns, longest first, each go into the first lay with
room. Both reported lengths are totals over all plies. On the table above, the example at ten times
its quantities begins:

    Bounding boxes  59600 mm
    Nested          45080 mm
    Saved           14520 mm  (24.3%)

    Lay 1: 4515 mm, 8 plies
     #  Piece                  Along (mm)  Across (mm)  Turn  Mirrored
     1  closed sleeve              23-628        3-443     0  no

Lays go by most plies, and then longest first. The JSON has `lays` in place of `cuts`, each with its
`length_mm`, `plies` and `cuts`, and the picture draws every lay of both methods.

Plies are chosen without weighing cloth, so many plies can leave a lay too few outlines to fill its
width. If a nested lay has several plies, and its outlines cover less than half of the cloth between
its ends, it gets a line on standard error. The plan is the same, and the exit code is still 0:

    nest: warning: lay 1 uses under half of its cloth, so a lower max_plies may save some

## Spreading a lay

The list, the outlines and the picture show the top ply, face up. Positions are measured from its cut
end. Spread each lay as its heading says, and then cut through the stack.

- **Face up,** as in `Lay 1: 340 mm, 4 plies`. Cut each ply off the roll, and carry the roll back to
  the table's start for the next, so that they all lie face up and the same way round.
- **Zigzag,** as in `Lay 1: 340 mm, 4 plies, zigzag`. Run to and fro, fold the cloth back at each end
  of the lay, and cut it off after the last ply. The top ply has to be face up, so start face up for
  an odd number of plies, and face down for an even number. A fold lies within `end_mm`, so allow no
  more cloth for it. The face-down plies give mirror images of the pieces that are listed.

A face-down ply also has its nap reversed. So on a zigzag table, a lay is still face up if it has:

- only one ply;
- a `left_only` or `right_only` piece;
- on `one_way` cloth, a piece whose grain isn't `free`.

Don't fold such a lay, since that would spoil those pieces on every other ply. Pieces aren't regrouped
to make more lays zigzag: the layouts and lengths are the same as on a face-up table. Only on a zigzag
table, each lay in the JSON has a `spread`, which is `zigzag` or `face_up`.

## What's proved, checked and tested

**Checked on every run.** Nothing is proved about the C module or the search. Their answers go
through two checks, and it's proved that no plan can be made without passing both. If either fails,
no layout is printed.

A piece's mask is the cells of the grid that are kept for it. It's proved that a mask passes only if:

- it has every cell that the piece or its margin reaches into;
- its box is the smallest that holds the outline and its margin.

It's proved that a method's lays, old or nested, pass exactly when:

- counting every ply, every piece is there in the ordered quantity, and nothing else is;
- each lay, with its ends, is no longer than the table, and has no more plies than it allows. Without
  a table, there's one lay of one ply, with no ends;
- no two lays with the same plies would fit the table together;
- no two masks share a cell, and each is within the cloth's width and clear of its lay's ends;
- apart from its ends, no lay has a bare stretch before, between or after its pieces' boxes;
- each piece is mirrored and turned only as its hand, its grain and the cloth allow;
- each lay's pieces are listed in order along the roll.

**Proved of every plan.** Given those checks:

- No two pieces overlap, and nor do their margins, and none of them is off the cloth or in a lay's
  ends. That's about the true outlines, for points at any fraction of a millimetre. It leaves out the
  points that are exactly on a line of the grid, where pieces may touch.
- Each outline to cut has all of its drawing's corners, in order, with the same shape and size, though
  an `either` piece may be mirrored.
- Every corner to cut is at least a margin from the cloth's sides and from its lay's ends, and is on
  the table.
- No left-only or right-only piece becomes its mirror image, and no grain arrow points the wrong way.
- On one-way cloth, the nap runs the same way over every copy of a piece, unless its grain is `free`.
- A lay is zigzag exactly when the table asks for it, it has several plies, and all its pieces are
  `either`, and on one-way cloth also `free`. The rules for hand, grain and nap then hold on its
  face-down plies too.
- Each lay's length is exactly the cells up to the end of its last mask, and its two ends. Each total,
  old or nested, is the sum of its lays' lengths times their plies.
- The nested total is never more than the old method's total in the same report. That the old method
  packs as tightly as it should is only tested.

The proofs start from each piece's corners, once the order is read and its repeated points are
dropped. They stop at the corners on the cloth and the lengths, before those are printed. They
don't say that a run ends, or that it ends with a plan.

**Only tested.**

- That every valid order's masks and layouts pass the checks.
- That a mask takes no cell that it doesn't need. Masks are compared with plain models, on generated
  outlines, cells and margins of all sizes (in masks of up to 60 cells each way), on the example's
  garments and at the limits.
- That the old module packs its boxes as NOTES.md says, and that its columns go into lays as above.
  Both are compared with a plain model, box by box, on generated orders and the example. A run doesn't
  check that, so there a looser packing with no bare stretch would pass, and make the saving look
  larger.
- That both methods' plies follow the rule for rounds, and the order in which lays are listed.
- That a round is cut from the old method's lays if the search does worse in it.
- That the search saves cloth: at least 18% on the table above, with 8 plies or with 1. Sliding is
  compared with trying every cell. A plan needn't have the least cloth or the fewest lays there are.
- That an order of 2 to 7 times a few pieces takes no more cloth than repeats of their first layout. A
  short layout gets fewer tries than it would as an order of its own, so repeats made by hand from a
  full search can still be shorter.
- That asking for zigzag changes no layout, length or order of lays, and that no output mentions a
  spread unless the order asks for zigzag.
- That exactly the wasteful lays are warned of, in every format. Their areas are measured again from the
  printed outlines.
- That a table doesn't make large orders much slower (test/large.py).
- That ten times the pieces, of the same kinds, take at most twenty times as long (test/growth.py, and
  slow/huge.py for the example at 10,000 times its quantities).
- That a seed repeats its layout, on 1 to 13 cores (test/cores.sh), and that more tries never need
  more cloth.
- Reading the order, refusing a bad one, and the exit codes.
- Writing the text, the JSON and the picture. test/true_outlines.py reads all three back, in all
  eight poses, and measures the gaps between the printed outlines with no grid. It also checks that
  each number and arrow is on its own piece, and that all three agree on each lay's spread.

## The code

legacy/ is the old C module, which runs in a sandbox, behind src/legacy.stet. src/pattern.stet has
the rules for a mask and their check, src/layout.stet those for a layout, and src/lays.stet those for
all the lays together, and for how each is spread. src/outline.stet carries them over to the lines that
are cut. src/rounds.stet chooses the plies, src/boxes.stet makes the old method's lays, src/slide.stet
and src/search.stet lay pieces out, src/repeats.stet tries repeats, src/nesting.stet chooses what to cut,
src/joining.stet puts layouts end to end, and src/plan.stet makes a plan of it all.
