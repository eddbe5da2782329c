# Notes

## Open questions
None.

## What must always hold
1. Counting every ply, I get every piece in the quantity that I ordered, and nothing else.
2. No two pieces overlap, and nor do their cutting margins.
3. No part of a piece or its margin is off the cloth, or past the length that I'm told to unroll.
4. A left-only or right-only piece is never mirrored, on any ply.
5. Every piece lies in the fabric direction that it requires, on every ply. On one-way cloth, the nap
   runs the same way over every copy of a piece that isn't `free`.
6. The plan never uses more cloth in total than the old packing of bounding boxes, on the same table.
7. Every lay fits the table, in length and in plies, and holds its pieces and their margins whole and
   clear of its ends.
8. Asking for zigzag never costs more cloth: the rounds, layouts, lengths and order of lays are the same.
9. The text, the JSON and the picture agree on how each lay is spread.
10. An order that doesn't ask for zigzag has only face-up lays, and its answer doesn't mention a spread.
11. I'm warned of exactly the nested lays that have several plies and whose outlines cover under half of
    the cloth between their ends. A warning never changes the plan or the exit code.
12. No plan has two lays with the same plies that would fit the table together.
13. The same order, tries and seed give the same plan on any number of cores. With the same seed, more
    tries never need more cloth.

## Other rules
- The old module packs its boxes in columns across the cloth, longest first, each in the first column
  with room. The saving that's reported is against that.
- The margin is each piece's own, so two outlines are at least two margins apart, and an outline is
  at least one margin from the cloth's edge.
- An order with a fraction of a millimetre is refused, and never rounded.
- There's no bias grain: draw such a piece at 45° and call it `lengthwise`.
- An order's size has no limit. Four tries take 2 s for 1,000 kinds of piece and 40 s for 4,000. Masks
  are all made before any is found too large, and each 20 m square on 1 mm cells takes 400 MB.
  With hundreds of kinds, a table that's barely longer than the pieces can take over twice as long.
  Time and memory grow in step with the copies: 65,535 of each of the example's pieces take a minute
  and 7 GB on four cores.
- The old module's arithmetic limits a coordinate to ±10,000 mm, and a cell or a margin to 1,000 mm.
  The cloth is at most 10,000 mm wide, and a quantity is from 1 to 65,535.
- An order is refused if it has no pieces, an unknown field, a blank name, a name with control
  characters, or two names that differ only in case or outer spaces. A name is blank if it has only
  spaces and invisible characters.
- Only `cell_mm` and `spread` have defaults. A wrong guess at a hand, a grain or a direction would
  spoil cloth.
- An outline may run either way, and may repeat a point at once or end on its first. It needs three
  corners, has no holes, and is refused if it crosses or touches itself.
- The whole order is refused if one piece doesn't fit across the cloth in any pose that it's allowed.
  That goes by whole cells, as do the message's widths, so a finer grid may fit a tight piece.
- A piece that's too wide for the cloth is named before any that's too long for the table. If the
  table's ends leave no room, the first piece is too long for it. A `table` of `null` is a bad order.
- A table's `spread` is `face_up` or `zigzag`, and anything else, even `null`, is a bad order.
- A zigzag lay's face-down plies give mirror images, with the nap reversed. So by rules 4 and 5, a lay
  on a zigzag table is zigzag exactly when it has several plies and all its pieces are `either`, and on
  one-way cloth also `free`. That goes by the hand and grain as ordered, even for a symmetrical outline.
  An order can't pair a left piece with a right one, and a lay with ends of 0 may be zigzag.
- A round is cut from the old method's lays if they need less cloth than the search's, or the same
  cloth in fewer lays.
- No layout is printed if the old module's mask lacks a cell or has the wrong box, or if its layout
  leaves a stretch of the roll bare. A mask with spare cells inside the right box is used as it is.
- A warning goes by the cloth's whole width. Warnings follow the layout, and there are none if it
  couldn't all be written.
- Lengths are whole cells, and a strip at the cloth's far edge that's narrower than a cell is unused.
- Without `--tries`, it tries 60,000 orders divided by the number of pieces to cut, but from 4 to 2,000.
  With a table, that counts the outlines of all the rounds, and each round gets all of the tries.
- Repeats of a short layout are cut only if they need less cloth than sliding the whole round, or the
  same cloth in fewer lays. They're tried only if they hold at least half of its masks' area. A short
  layout has at most 500 copies of a piece, and masks that would cover the cloth for at most six lengths
  of its longest. Few tries may leave some untried. Two kinds with one outline count as different pieces.
- Pieces are numbered by where their masks start along the roll. The report's ranges are the
  outline's, without its margin, so they may be out of order by less than a cell. Its percentage is
  rounded down.
- In the picture, a piece's number and grain arrow shrink until they fit inside its outline. With a
  table, each method's lays are drawn one below another, under its name and its total.
