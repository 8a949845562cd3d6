import scrubheap { Problem }

test "each problem has a text that says what's wrong" {
  expect Problem.all.map(problem => "{problem}") == [
    "the handle has been released",
    "the handle belongs to another collector",
    "the position is outside the object",
    "the object is sensitive, so only `expose` gives its bytes",
    "the live ordinary objects don't fit in ordinary_capacity",
    "the live secrets don't fit in sensitive_capacity",
    "the object has been erased",
    "the object is gone",
  ]
}
