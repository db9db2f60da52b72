test "a flash fades as the flake turns away from the light, and then stops" {
  catch_lean = Lean { x: 1000, y: -1200 }
  flashes =
    [0, 400, 799, 800, 3000].map(by => flash(Lean { x: i32(1000 + by), y: -1200 }, catch_lean))
  expect flashes == [1000, 750, 3, 0, 0]
}

test "a flake that leans the opposite way is dark" {
  expect flash(Lean { x: -1000, y: 1200 }, Lean { x: 1000, y: -1200 }) == 0
}
