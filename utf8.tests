test "a character that's split is taken in, where last_bytes leaves it out" {
  (size, at_least, at_most) =
    each((0, "", ""), (1, "s", "s"), (2, "és", "s"), (9, "cafés", "cafés"))
  expect at_least_last("cafés", size) == at_least and "cafés".last_bytes(size) == at_most
}
