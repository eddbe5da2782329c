# Notes

## Open questions
None.

## What must always hold
1. Counting every ply, I get every piece in the quantity that I ordered, and nothing else.
2. No two pieces overlap, and nor do their cutting margins.
3. Every piece and its margin lie whole on the cloth, within the length that I'm told to unroll and
   clear of the lay's ends. Every lay fits the table, in length and in plies.
4. On every ply, a left-only or right-only piece is never mirrored, and every piece lies in the fabric
   direction that it requires. On one-way cloth, the nap runs the same way over every copy of a piece
   that isn't `free`.
5. The plan never uses more cloth in total than the old packing of bounding boxes, on the same table.
6. No plan has two lays with the same plies that would fit the table together.
7. Asking for zigzag changes only how lays are spread, and never the rounds, layouts, lengths or order
   of lays. The text, the JSON and the picture agree on each lay's spread. Unless I ask for zigzag,
   every lay is face up, and none of them mentions a spread.
8. I'm warned of exactly the nested lays that have several plies and whose outlines cover under half of
   the cloth between their ends. A warning never changes the plan or the exit code.
9. The same order, tries and seed give the same plan on any number of cores. With the same seed, more
   tries never need more cloth.

## Other rules
- There's no bias grain: draw such a piece at 45° and call it `lengthwise`.
- An order's size has no limit. Four tries take 2 s for 1,000 kinds of piece and 40 s for 4,000. Masks
  are all made before any is found too large, and each 20 m square on 1 mm cells takes 400 MB.
  With hundreds of kinds, a table that's barely longer than the pieces can take over twice as long.
  Time and memory grow in step with the copies: 65,535 of each of the example's pieces take a minute
  and 7 GB on four cores.
- The old module's arithmetic limits a coordinate to ±10,000 mm, and a cell or a margin to 1,000 mm.
  The cloth is at most 10,000 mm wide, and a quantity is from 1 to 65,535.
- An order is refused if it has no pieces, an unknown field, a `null`, a fraction of a millimetre, a blank
  name, a name with control characters, or two names that differ only in case or outer spaces. A name is
  blank if it has only spaces and invisible characters.
- An outline may run either way, and may repeat a point at once or end on its first. It needs three
  corners, has no holes, and is refused if it crosses or touches itself.
- The whole order is refused if one piece doesn't fit across the cloth in any pose that it's allowed.
  That goes by whole cells, as do the message's widths, so a finer grid may fit a tight piece.
- A piece that's too wide for the cloth is named before any that's too long for the table. If the
  table's ends leave no room, the first piece is too long for it.
- A lay's spread goes by the hand and grain as ordered, even for a symmetrical outline. An order can't
  pair a left piece with a right one, and a lay with ends of 0 may be zigzag.
- If the old module gives a mask with spare cells inside the right box, it's used as it is.
- A warning goes by the cloth's whole width. Warnings follow the layout, and there are none if it
  couldn't all be written.
- Lengths are whole cells, and a strip at the cloth's far edge that's narrower than a cell is unused.
- Without `--tries`, it tries 60,000 orders divided by the number of pieces to cut, but from 4 to 2,000.
  With a table, that counts the outlines of all the rounds, and each round gets all of the tries.
- A round is cut by sliding all its pieces, as repeats of a short layout, or from the old method's lays.
  The least cloth wins, then the fewest lays, and a tie goes to the first of those three.
- Repeats are tried only if they hold at least half of the area of a round's masks. A short layout has at
  most 500 copies of a piece, and masks that would cover the cloth for at most six lengths of its longest.
  Few tries may leave some untried. Two kinds with one outline count as different pieces.
- Pieces are numbered by where their masks start along the roll. The report's ranges are the
  outline's, without its margin, so they may be out of order by less than a cell. Its percentage is
  rounded down.
- In the picture, a piece's number and grain arrow shrink until they fit inside its outline. With a
  table, each method's lays are drawn one below another, under its name and its total.
