test "a reach includes its edges" {
  reach = Reach { min_x: 0, max_x: 100, min_y: 0, max_y: 100 }
  expect reach.has(Point { x: each(0, 100), y: each(0, 100) })
  outside = each(-1, 101)
  expect not reach.has(Point { x: outside, y: 0 }) and not reach.has(Point { x: 0, y: outside })
}
