test "joins follow the end of the text" {
  var joins = Joins.new()
  for part in ["pre", "plan", "e"] {
    joins.mark()
    joins.grow(part.size)
  }

  expect joins.words_in("unpreplane") == ["e", "plane", "preplane"]
  expect joins.words_in("plane") == ["e", "plane"]
  joins.shrink(1)
  joins.grow(3)
  expect joins.words_in("unpreplaning") == ["planing", "preplaning"]
}

test "a join is kept until it's out of reach" {
  size = each(1..100)
  var joins = Joins.new()
  joins.mark()
  joins.grow(size)
  expect joins.words_in("a".repeat(200)).any(word => word.size == size) == (size < 32)
}
