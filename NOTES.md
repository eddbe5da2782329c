# Notes

## Open questions
- **What does "before" mean?** The spec doesn't say how the old module packed its boxes. It packs
  them in columns across the cloth, longest first, each in the first column with room. The saving
  that's reported is against that, and would be smaller against a cleverer packer of boxes.
- **Is the margin for each piece, or shared?** It's taken to be each piece's own, so two outlines
  are at least two margins apart, and an outline is at least one margin from the cloth's edge.
- **Are whole millimetres fine enough?** An order with a fraction is refused, and never rounded.
- **Should `free` pieces follow the nap?** They're taken to be hidden ones, such as pocket bags, so
  they may take any quarter turn even on one-way cloth. There's no bias grain: draw such a piece at
  45° and call it `lengthwise`.
- **May a crosswise piece be mirrored on one-way cloth?** It never is, since flipping it over its
  grain line reverses the nap. Mirroring it and turning it by 270° would keep the nap, and might
  save cloth, but its grain arrow would point at the other side of the cloth.
- **How large can an order be?** There's no limit. Every kind of piece looks in every gap along the
  roll, so four tries take 2 s for 1,000 kinds and 40 s for 4,000. Looking only near the roll's end
  would be quicker, and leave some gaps empty. Masks take a byte for each cell, and are all made
  before any is found too wide, so each 20 m square on 1 mm cells takes 400 MB.

## What must always hold
1. I get every piece in the quantity that I ordered, and nothing else.
2. No two pieces overlap, and nor do their cutting margins.
3. No part of a piece or its margin is off the cloth, or past the length that I'm told to unroll.
4. A left-only or right-only piece is never mirrored.
5. Every piece lies in the fabric direction that it requires. On one-way cloth, the nap runs the same
   way over every copy of a piece that isn't `free`.
6. The layout never uses more cloth than the old packing of bounding boxes.

## Other rules
- The old module's arithmetic limits a coordinate to ±10,000 mm, and a cell or a margin to 1,000 mm.
  The cloth is at most 10,000 mm wide, and a quantity is from 1 to 65,535.
- An order is refused if it has no pieces, an unknown field, a blank name, a name with control
  characters, or two names that differ only in case or outer spaces. A name is blank if it has only
  spaces and invisible characters.
- Only `cell_mm` has a default. A wrong guess at a hand, a grain or a direction would spoil cloth.
- An outline may run either way, and may repeat a point at once or end on its first. It needs three
  corners, has no holes, and is refused if it crosses or touches itself.
- The whole order is refused if one piece doesn't fit across the cloth in any pose that it's allowed.
  That goes by whole cells, as do the message's widths, so a finer grid may fit a tight piece.
- No layout is printed if the old module's mask lacks a cell or has the wrong box, or if its layout
  leaves a stretch of the roll bare. A mask with spare cells inside the right box is used as it is.
- Lengths are whole cells, and a strip at the cloth's far edge that's narrower than a cell is unused.
- The same order, tries and seed give the same layout on any number of cores. With the same seed,
  more tries never need more cloth.
- Without `--tries`, it tries 60,000 orders divided by the number of pieces to cut, but from 4 to 2,000.
- Pieces are numbered by where their masks start along the roll. The report's ranges are the
  outline's, without its margin, so they may be out of order by less than a cell. Its percentage is
  rounded down.
- In the picture, a piece's number and grain arrow shrink until they fit inside its outline.
