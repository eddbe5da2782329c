# Reviews

## 2027-01-07, at 1d78353 (after zigzag)

**No bug found.**

### What was tried
- About 12,000 random orders on zigzag tables, with slivers, hollows, no margin, odd cells and tight
  tables. A checker written for this review, which uses no masks, measured each printed outline's
  shape, pose and gaps. It also checked quantities, rounds, totals, the order of lays, refusals, and
  each lay's spread in all three outputs. Leaving out `spread` changed no layout, and more tries never
  needed more cloth.
- 100 orders without zigzag, against the build from before it: the same bytes in all three formats.
  The 15 given cases pass.
- Wrong, repeated and deeply nested values of `spread`, numbers that are nearly whole, names that look
  like markup or a heading, and a table that's 1 mm too short or just long enough.
- An order that's empty, cut short, doubled or not in UTF-8, the program's own output as an order, a
  full disk, and running through a link or without main.foreign.
- A 20 m piece on 1 mm cells, 20,000 corners, 500 bias strips, 1,000 kinds and 300,000 pieces.

### For the owner to decide
These follow the tickets or NOTES.md, but could cost a user cloth or time. Sizes are in mm, and a table
is given as length/end/plies. Unless it says otherwise, the cloth is `two_way`, there's no margin, and
the pieces are `either` and `lengthwise` rectangles.

1. **More plies can cost far more cloth, with no warning.** 100 cuffs of 250 × 100, on cloth 1,500 wide,
   take 1,790 on a 6000/20/1 table, 2,900 on 6000/20/10, and 29,000 on 6000/20/100, whose one lay holds
   one cuff. The old method gets the same rounds, so the report doesn't show the waste. Should the
   choice of plies weigh the cloth?
2. **One odd piece can take away all the plies, and zigzag with them.** 500 squares of 500, on cloth
   1,000 wide and a 6000/20/50 table, are one zigzag lay of 10 outlines. Add a single square of 100, and
   they're 23 lays of one ply, with 501 outlines to cut, since a tie goes to the smaller quantity.
3. **Fewer lays are zigzag than the same cloth would allow.** Take two each of four kinds of 100 × 50,
   ordered as `left_only`, `either`, `right_only` and `either`, on cloth 100 wide and a 140/20/2 table.
   Each of the two lays gets a handed piece, so both are face up, though one could be zigzag at no
   cost. The example at 1,000 times its quantities gets 1 zigzag lay in 92, on 6000/20/8. The ticket
   wants as many as can be, but also today's layouts.
4. **`free` pieces can make the saving look larger.** 60 triangles [0,0], [600,0], [0,300], on cloth 900
   wide, nest in 6,100 whether they're `lengthwise` or `free`. The old method's figure goes from 12,000
   to 18,000, since it always lays a `free` box's shorter side along the roll if that fits. Only
   legacy/cutroom.h says so.
5. **A huge order of single plies takes minutes.** On four cores, with no table, the example takes 5 s
   at 1,000 times its quantities, 32 s at 4,000 and 183 s at 10,000. The last was stopped after 100 s
   on 1250/20/1, and takes 8 s on 6000/20/8. That's 20,000 outfits cut singly, so it isn't counted as a
   bug, but NOTES.md warns only of the time for many kinds.
6. **A lay is zigzag even with `end_mm` of 0.** Two squares of 100, on cloth 100 wide and a 100/0/2
   table, are cut at 0-100, so one edge is on the fold. The ticket allows that.
