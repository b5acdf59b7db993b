type Coordinate = Int where -40 <= it <= 40

test "a line crosses a box if any point of it is inside, and not if all are well clear" (
  from: (Coordinate, Coordinate),
  to: (Coordinate, Coordinate),
) {
  if from == to { return }
  tie = Tie { from: Point { x: from.0, y: from.1 }, to: Point { x: to.0, y: to.1 } }
  box = Rectangle { centre: Point { x: 5, y: -3 }, width: 30, height: 12 }
  nearest = List
      .filled_by(101, step => {
        (x, y) = (100 * from.0 + step * (to.0 - from.0), 100 * from.1 + step * (to.1 - from.1))
        max((x - 500).abs() - 1500, (y + 300).abs() - 600)
      })
      .min()
    else panic("a line has points")
  if nearest <= 200 { expect tie.crosses(box) }
  if nearest >= 400 { expect not tie.crosses(box) }
}
