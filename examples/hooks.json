{
  "cloth": { "width_mm": 200, "direction": "two_way" },
  "margin_mm": 3,
  "cell_mm": 5,
  "pieces": [{
    "name": "hook", "quantity": 2, "hand": "left_only", "grain": "lengthwise",
    "outline": [[0, 0], [300, 0], [300, 80], [80, 80], [80, 180], [0, 180]]
  }]
}
