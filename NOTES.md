# Notes

## Open questions
- **What does "before" mean?** The spec doesn't say how the old module packed its boxes. It packs
  them in columns across the cloth, longest first, each in the first column with room. The saving
  that's reported is against that, and would be smaller against a cleverer packer of boxes.
- **Is the margin for each piece, or shared?** It's taken to be each piece's own, so two outlines
  are at least two margins apart, and an outline is at least one margin from the cloth's edge.
- **Are whole millimetres fine enough?** An order with a fraction is refused, and never rounded.

## What must always hold
1. I get every piece in the quantity that I ordered, and nothing else.
2. No two pieces overlap, and nor do their cutting margins.
3. No part of a piece or its margin is off the cloth, or past the length that I'm told to unroll.
4. A left-only or right-only piece is never mirrored.
5. Every piece lies in the fabric direction that it requires.
6. The layout never uses more cloth than the old packing of bounding boxes.
