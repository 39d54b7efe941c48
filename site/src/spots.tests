test "a click becomes a share of the photo's width and height, and stays on the photo" {
  expect spot_at(PointerEvent { x: 100.0, y: 140.0, width: 400.0, height: 200.0 })
    == Spot { across: 25, down: 70 }
  expect spot_at(PointerEvent { x: -9.0, y: 209.0, width: 400.0, height: 200.0 })
    == Spot { across: 0, down: 100 }
}
