// x runs along the roll and y runs across it. With x to the right, y is up.
pub data Point { x: Int, y: Int }
