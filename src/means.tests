test "a mean is rounded to the nearest billionth, and equal ones that are halfway round alike" {
  expect mean(full_points, 3) == 0.333_333_333 and mean(2 * full_points, 3) == 0.666_666_667
  expect mean(full_points + each(-2048, 0, 2048), 1024) == 0.000_976_563
}
