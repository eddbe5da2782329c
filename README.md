# nest

Trousers for a seated wearer and shirts that open at one side have odd shapes, and waste cloth if each
piece is given a whole rectangle. This command fits the pieces into one another's hollows along a roll,
and prints where to cut each one. It also says how much cloth that saves over the old method, a C module
that packs a rectangle, or bounding box, for each piece. If you describe your cutting table, it plans
stacks of cloth that fit it.

## Running it

Building needs Stet and a C compiler. The program needs the folder main.foreign that's built beside it.

    stet build
    tmp/main examples/outfits.json

That order is for two pairs of trousers and two shirts. It takes about a second, and its report begins:

    Bounding boxes  5860 mm
    Nested          4395 mm
    Saved           1465 mm  (25.0%)

     #  Piece                  Along (mm)  Across (mm)  Turn  Mirrored
     1  shirt back                  3-773        3-583     0  no

So you unroll 4,395 mm, and each row says where a piece lies. To cut from, you'll want a picture of both
methods' layouts, or JSON with each outline as it lies on the cloth:

    tmp/main examples/outfits.json --format svg > tmp/layout.svg
    tmp/main examples/outfits.json --format json --tries 3000 --seed 3

The program slides the pieces onto the cloth in many different orders, and keeps the best. `--tries` sets
how many, and another `--seed` tries different ones. Many copies of a few pieces can take less cloth as
repeats of a short layout, so those are tried too, with any odd pieces laid out by themselves.

The old method packs its boxes in columns across the cloth, longest first, each in the first column with
room. It lays a `free` piece's box with its shorter side along the roll, if it then fits across. That
isn't always the best way round, so it can make the saving look larger.

The exit code is 1 for a bad order, 2 for a wrong option, an unreadable file or a missing main.foreign,
3 if the layout couldn't all be written, and 4 if the C module failed, crashed, or gave a wrong answer.

## An order

An order is a JSON file, or standard input if the file is given as `-`. This one is examples/hooks.json:

    {
      "cloth": { "width_mm": 200, "direction": "two_way" },
      "margin_mm": 3,
      "cell_mm": 5,
      "pieces": [{
        "name": "hook", "quantity": 2, "hand": "left_only", "grain": "lengthwise",
        "outline": [[0, 0], [300, 0], [300, 80], [80, 80], [80, 180], [0, 180]]
      }]
    }

Run it with:

    tmp/main examples/hooks.json

The second hook is turned round to fit into the first:

    Bounding boxes  620 mm
    Nested          400 mm
    Saved           220 mm  (35.4%)

    #  Piece  Along (mm)  Across (mm)  Turn  Mirrored
    1  hook        3-303        3-183     0  no
    2  hook       97-397        7-187   180  no

Every field is required except `cell_mm`, since a wrong guess at a hand, a grain or a direction would
spoil cloth.

Lengths are whole millimetres. x runs along the roll and y across it, with y up when x is to the
right. Draw each piece face up, with its grain arrow pointing towards greater x. A mirrored piece is
flipped over its grain line, and then turned counterclockwise.

| Field | Meaning |
|-|-|
| `direction` | `one_way` cloth has a nap or a print. `two_way` cloth also lets a piece turn by 180°. |
| `margin_mm` | Each piece keeps this much room all round it for the blade, so two outlines are at least two margins apart. |
| `cell_mm` | Pieces are placed on a grid of square cells of this size, which is 5 if it's left out. A finer grid is tighter and slower. The cells that are kept for a piece and its margin are its *mask*. |
| `hand` | `left_only` and `right_only` pieces are cut as drawn. An `either` piece may be mirrored, unless it's `crosswise` on `one_way` cloth, where that would reverse the nap. |
| `grain` | `lengthwise` points along the roll, `crosswise` is turned 90°, and `free` takes any quarter turn on any cloth. |

## A table

A *ply* is one layer of cloth, and a *lay* is a stack of plies that's cut through at once. To have lays
planned, give the order a table with all of these fields, though `spread` may be left out:

    "table": { "length_mm": 6000, "end_mm": 20, "max_plies": 8, "spread": "face_up" }

| Field | Meaning |
|-|-|
| `length_mm` | No lay is longer than this, with its ends. It is from 1 to 100,000. |
| `end_mm` | No piece or margin lies in this much cloth at each end of a lay. It is from 0 to 1,000. |
| `max_plies` | No lay has more plies than this. It is from 1 to 500. |
| `spread` | This is `face_up` if it's left out. `zigzag` asks for zigzag in every lay that can have it. |

examples/twenty_outfits.json is the first example at ten times its quantities, on that table:

    tmp/main examples/twenty_outfits.json

Both lengths are now totals over all plies, and the report begins:

    Bounding boxes  59600 mm
    Nested          45080 mm
    Saved           14520 mm  (24.3%)

    Lay 1: 4515 mm, 8 plies
     #  Piece                  Along (mm)  Across (mm)  Turn  Mirrored
     1  closed sleeve              23-628        3-443     0  no

Lays go by most plies, and then longest first. The JSON has `lays` in place of `cuts`, each with its
`length_mm`, `plies` and `cuts`, and the picture draws every lay of both methods.

### How the lays are chosen

The order is planned in rounds. A round's plies are the quantity still owed that most kinds of piece
share, and at most `max_plies`. A tie goes to the smallest that's more than a tenth of the largest of
those tied. Small quantities that most kinds share can still take away plies: two samples of one each,
beside 500 of a third piece, make every lay a single ply.

A round draws each piece as many whole times as its plies go into what's owed, and nests those outlines
in lays, aiming for the least cloth and then the fewest lays. Two of them are joined end to end if
their lengths, added, less twice `end_mm`, fit the table. That goes whatever the spread, so a joined
lay may have to be face up.

The old method gets the same rounds, and its columns, longest first, each go into the first lay with
room.

Plies are chosen without weighing cloth, so many plies can leave a lay too few outlines to fill its
width. If a nested lay has several plies, and its outlines cover less than half of the cloth between
its ends, it gets a line on standard error. The plan is the same, and the exit code is still 0:

    nest: warning: lay 1 uses under half of its cloth, so a lower max_plies may save some

### Spreading a lay

The list, the outlines and the picture show the top ply, face up. Positions are measured from its cut
end. Spread each lay as its heading says, and then cut through the stack.

- **Face up,** as in `Lay 1: 340 mm, 4 plies`. Cut each ply off the roll, and carry the roll back to
  the table's start for the next, so that they all lie face up and the same way round.
- **Zigzag,** as in `Lay 1: 340 mm, 4 plies, zigzag`. Run to and fro, fold the cloth back at each end
  of the lay, and cut it off after the last ply. The top ply has to be face up, so start face up for
  an odd number of plies, and face down for an even number. A fold lies within `end_mm`, so allow no
  more cloth for it. The face-down plies give mirror images of the pieces that are listed.

A face-down ply also has its nap reversed. So on a zigzag table, a lay is still face up if it has:

- only one ply;
- a `left_only` or `right_only` piece;
- on `one_way` cloth, a piece whose grain isn't `free`.

Don't fold such a lay, since that would spoil those pieces on every other ply. Pieces aren't regrouped
to make more lays zigzag: the layouts and lengths are the same as on a face-up table. Only on a zigzag
table, each lay in the JSON has a `spread`, which is `zigzag` or `face_up`.

## What's proved and what's only tested

**You can rely on these in every plan.** Nothing is proved about the C module or the search, so their
masks and layouts are checked on every run, and no layout is printed if a check fails. It's proved that
no plan can skip the checks, and that in any plan:

- Counting every ply, you get each piece in the quantity that you ordered, and nothing else.
- No two pieces overlap, nor do their margins, and none is off the cloth or in a lay's ends. That holds
  for the true outlines, except exactly on the grid's lines, where pieces may touch.
- Each outline keeps its corners, shape and size, though an `either` piece may be mirrored. Each corner is
  at least a margin from the cloth's sides and the lay's ends.
- No left-only or right-only piece is mirrored, and no grain points the wrong way. On one-way cloth, the
  nap runs the same way over every copy of a piece that isn't `free`.
- A lay is zigzag exactly when "Spreading a lay" says so, and its face-down plies then keep those rules
  for hand, grain and nap.
- Every lay fits the table, in length and in plies, and no two with the same plies would fit it together.
  Without a table, there's one lay of one ply.
- Neither method's length is padded. Each piece's box is the smallest that holds it and its margin. A lay
  is its ends and its boxes, in order along the roll, with no bare stretch. Each total adds up every ply.
- The nested total is never more than the old method's total in the same report.

The proofs start once the order is read and its repeated points are dropped, and stop before anything is
printed. They don't say that a run ends, or that it ends with a plan.

**These are only tested.**

- A valid order gets a plan, and a bad one is refused with the right exit code.
- The text, the JSON and the picture show the plan truly. test/true_outlines.py reads all three back, and
  measures the gaps with no grid.
- A mask takes no cell that it doesn't need. Generated masks of up to 60 cells each way, the example's,
  and some at the limits are compared with plain models.
- The old method packs as described above. A run doesn't check that, so a looser packing with no bare
  stretch would pass, and make the saving look larger.
- Plies, the order of lays and warnings follow the rules above, and asking for zigzag changes only the
  spread. A round is cut from the old method's lays if the search does worse.
- The twenty outfits save at least 18%, with 8 plies or with 1. Sliding is compared with trying every cell,
  but a plan needn't have the least cloth or the fewest lays there are.
- An order of 2 to 7 times a few pieces takes no more cloth than repeats of their first layout. A short
  layout gets fewer tries than an order of its own, so repeats made by hand can still be shorter.
- A seed repeats its layout on 1 to 13 cores, and more tries never need more cloth.
- Ten times the pieces, of the same kinds, take at most twenty times as long, and a table doesn't make a
  large order much slower.

## The code

src/main.stet is the command. Its work goes through these modules in src/, in this order:

| Modules | What they do |
|-|-|
| order, job | They read the order, and get each piece's mask from the old C module. That is in legacy/, and runs in a sandbox behind legacy.stet. |
| rounds | It chooses each round's plies and pieces. |
| boxes | It makes the old method's lays. |
| shape, lane, slide | They slide pieces onto the cloth in a given order. |
| search | It looks for a good order of the pieces. |
| repeats | It splits a round into repeats of a short layout, and shares the tries among those splits. |
| nesting, candidate, cost, joining | They choose the cheapest way to cut each round, and put its layouts end to end in lays. |
| plan | It checks both methods' lays, and makes the plan that everything is printed from. |
| outline, report, export, picture | They turn cells back into millimetres, and write the text, the JSON and the picture. |

The proved list above rests on these claims. The lemmas behind them are in src/proofs/.

| Where | What is claimed |
|-|-|
| `Plan` in plan.stet | Both methods' lays keep the rules, and the nested total is no greater. |
| `is_mask_of` in pattern.stet, and `Job` in job.stet | Every mask holds its piece and margin, in the smallest box. |
| `is_sound` in layout.stet, and `are_sound` in lays.stet | These are the rules for a layout and for all the lays. Each file's `find_fault` passes exactly what keeps them. |
| `Lay.length_mm`, `cloth_mm` and `Lay.spread` in lays.stet | The lengths and the spread are right. |
| The end of pose.stet | An allowed pose keeps the hand, the grain and the nap. |
| outline_claims.stet | The rules for cells hold for the true outlines that are cut. |

`stet prove --thorough` proves the claims, and `stet test --thorough --scripts` runs the tests beside each
module and the scripts in test/. After `stet build`, `PROGRAM=tmp/main slow/huge.py` times the example at
10,000 times its quantities. NOTES.md has the rules that must always hold, and the finer ones that this
page leaves out.
