#!/bin/sh
# The same order, tries and seed have to give the same layout on any number of cores.
set -eu

example="$(dirname "$0")/../examples/outfits.json"

# Every order of these squares needs the same cloth, so their layout shows how ties are broken.
square() {
  printf '{"name": "%s", "quantity": 3, "hand": "either", "grain": "free", "outline": %s}' \
    "$1" '[[0, 0], [40, 0], [40, 40], [0, 40]]'
}

cat > squares.json <<END
{
  "cloth": {"width_mm": 120, "direction": "two_way"}, "margin_mm": 0,
  "pieces": [$(square a), $(square b), $(square c), $(square d)]
}
END

# This has two rounds, each of several lays.
sed -e 's/"quantity": 2/"quantity": 3/' \
  -e 's/"pieces"/"table": {"length_mm": 2000, "end_mm": 20, "max_plies": 2}, &/' "$example" > table.json

# This is cut as repeats of a short layout, with an odd piece left over.
cat > gussets.json <<END
{
  "cloth": {"width_mm": 250, "direction": "one_way"}, "margin_mm": 0,
  "pieces": [$(square a), {
    "name": "gusset", "quantity": 13, "hand": "left_only", "grain": "lengthwise",
    "outline": [
      [0, 0], [100, 0], [100, 50], [200, 50], [200, 150], [100, 150], [100, 100], [50, 100], [50, 50], [0, 50]
    ]
  }]
}
END

# The tries are fewer than a batch, whole batches, and batches with some left over.
for order in "$example" squares.json table.json gussets.json; do
  for tries in 3 20 101; do
    for cores in 1 2 3 8 13; do
      STET_CORES=$cores "$PROGRAM" "$order" --format json --tries $tries --seed $tries > "on_$cores"
      cmp on_1 "on_$cores" || { echo "$order, $tries tries: $cores cores gave another layout"; exit 1; }
    done
  done
done

# The usual number of tries mustn't depend on the cores either.
STET_CORES=1 "$PROGRAM" squares.json > on_1
STET_CORES=8 "$PROGRAM" squares.json > on_8
cmp on_1 on_8

# The layout does depend on the search, so those comparisons could have failed.
for option in '--seed 2' '--tries 3'; do
  "$PROGRAM" squares.json $option > other
  if cmp -s on_1 other; then echo "$option made no difference"; exit 1; fi
done
