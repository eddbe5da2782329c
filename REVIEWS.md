# Reviews

## 2027-01-07, at 1d78353 (after zigzag)

**No bug found.**

### What was tried
- About 12,000 random orders on zigzag tables, with slivers, hollows, no margin, odd cells and tight
  tables. A checker written for this review, which uses no masks, measured each printed outline's
  shape, pose and gaps. It also checked quantities, rounds, totals, the order of lays, refusals, and
  each lay's spread in all three outputs. Leaving out `spread` changed no layout, and more tries never
  needed more cloth.
- 100 orders without zigzag, against the build from before it: the same bytes in all three formats.
  The 15 given cases pass.
- Wrong, repeated and deeply nested values of `spread`, numbers that are nearly whole, names that look
  like markup or a heading, and a table that's 1 mm too short or just long enough.
- An order that's empty, cut short, doubled or not in UTF-8, the program's own output as an order, a
  full disk, and running through a link or without main.foreign.
- A 20 m piece on 1 mm cells, 20,000 corners, 500 bias strips, 1,000 kinds and 300,000 pieces.

### For the owner to decide
These follow the tickets or NOTES.md, but could cost a user cloth or time. Sizes are in mm, and a table
is given as length/end/plies. Unless it says otherwise, the cloth is `two_way`, there's no margin, and
the pieces are `either` and `lengthwise` rectangles.

1. **More plies can cost far more cloth, with no warning.** 100 cuffs of 250 × 100, on cloth 1,500 wide,
   take 1,790 on a 6000/20/1 table, 2,900 on 6000/20/10, and 29,000 on 6000/20/100, whose one lay holds
   one cuff. The old method gets the same rounds, so the report doesn't show the waste. Should the
   choice of plies weigh the cloth?
2. **One odd piece can take away all the plies, and zigzag with them.** 500 squares of 500, on cloth
   1,000 wide and a 6000/20/50 table, are one zigzag lay of 10 outlines. Add a single square of 100, and
   they're 23 lays of one ply, with 501 outlines to cut, since a tie goes to the smaller quantity.
3. **Fewer lays are zigzag than the same cloth would allow.** Take two each of four kinds of 100 × 50,
   ordered as `left_only`, `either`, `right_only` and `either`, on cloth 100 wide and a 140/20/2 table.
   Each of the two lays gets a handed piece, so both are face up, though one could be zigzag at no
   cost. The example at 1,000 times its quantities gets 1 zigzag lay in 92, on 6000/20/8. The ticket
   wants as many as can be, but also today's layouts.
4. **`free` pieces can make the saving look larger.** 60 triangles [0,0], [600,0], [0,300], on cloth 900
   wide, nest in 6,100 whether they're `lengthwise` or `free`. The old method's figure goes from 12,000
   to 18,000, since it always lays a `free` box's shorter side along the roll if that fits. Only
   legacy/cutroom.h says so.
5. **A huge order of single plies takes minutes.** On four cores, with no table, the example takes 5 s
   at 1,000 times its quantities, 32 s at 4,000 and 183 s at 10,000. The last was stopped after 100 s
   on 1250/20/1, and takes 8 s on 6000/20/8. That's 20,000 outfits cut singly, so it isn't counted as a
   bug, but NOTES.md warns only of the time for many kinds.
6. **A lay is zigzag even with `end_mm` of 0.** Two squares of 100, on cloth 100 wide and a 100/0/2
   table, are cut at 0-100, so one edge is on the fold. The ticket allows that.

## 2027-01-07, at 0a3c659 (a second look)

**One bug found.** It wastes cloth and work, and spoils no piece.

### Bug: a plan has many short lays that would fit the table together
The piece is the example's left trouser front:

    { "cloth": { "width_mm": 1400, "direction": "one_way" }, "margin_mm": 3,
      "table": { "length_mm": 6000, "end_mm": 20, "max_plies": 8 },
      "pieces": [{ "name": "front", "quantity": 160, "hand": "left_only", "grain": "lengthwise",
        "outline": [[0,0], [120,52], [240,86], [360,104], [480,106], [600,90], [930,30], [900,270],
          [790,280], [761,294], [741,324], [730,370], [620,350], [499,321], [355,285], [189,241],
          [0,190]] }] }

- **The right answer** needs at most 37,920 mm. The program's own five layouts, put end to end, are one
  lay of 5 × 940 + 2 × 20 = 4,740 mm and 8 plies, which fits the table. README.md and the table's ticket
  say that the search aims for the least cloth, and then the fewest lays.
- **The program** prints five lays of `980 mm, 8 plies`, and 39,200 mm. So the cutter spreads 40 plies
  where 8 would do, and loses 1,280 mm in their ends. Seeds 2 and 3 and `--tries 50000` do the same.
- With a quantity of 1,600, it prints 50 such lays and 392,000 mm. Joined, they're 9 lays and
  378,880 mm, which is 13 m less. Even the old method has only 12 lays.
- With `end_mm` of 0, it costs lays alone. 200 of the example's `trouser back, left`, with the same
  margin, on `one_way` cloth 900 wide and a 20000/0/1 table, get 100 lays where 7 would hold them.
- Of 618 random orders of one to five of the example's pieces, 102 had lays that could be joined. With
  all 13 kinds it was 5 of 24, by just one lay each.

README.md says that a plan needn't have the least cloth or the fewest lays. This is counted all the
same, since the plan loses to its own layouts on both aims, with no piece nested anew and nothing gained.

### What else was tried
- 11,600 random orders, with cells of 1 to 1,000 mm, each drawn again at the limits of the coordinates,
  from another corner, often backwards and with repeated points. No report changed, and nothing panicked.
- Names in Persian, Hebrew, Arabic and Japanese, with joiners and emoji, and pairs that look alike.
- Wrong and extreme options, closed streams, a slow writer, a slow reader of a non-blocking pipe, a
  byte-order mark, a file name that isn't UTF-8, an empty environment, a deleted working folder and
  eight runs at once. A run that's paused for 35 s goes on, and killing the C module gives exit code 4.
- Times for up to 60 sizes of the example, with and without tables, for fringes and spirals, for 60,000
  belt loops, and for tents and straps on 1 mm cells. None took 30 s, and no table slowed an order much.
- README.md's figures for the example, and its 18% on a table with six seeds.

### For the owner to decide
7. **Copies of one piece can take half as much cloth again as they need.** Take the order above with no
   table. 4 fronts take 940 mm, but 8 take 2,775 and not 1,880, even with `--tries 50000`. On a
   6000/20/1 table they take 2,815, and on a 1000/20/1 table only 1,960, so a longer table can cost more
   cloth. It's still less than the old method's, which is all that SPEC.md asks.
