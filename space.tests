fn bytes_at(space: Space, address: Int, size: Int) -> List<u8> {
  List.filled_by(size, at => space.byte_at(address + at) else panic("outside the space"))
}

test "a flip moves what was kept, and leaves nothing behind" {
  var space = Space(16)
  for id, word in ["dead", "live"] { space.write(u32(id), space.allocate(u32(id), 4), word) }
  for _ in 0..3 {
    offset = space.used - 4
    before = space.address(offset)
    after = space.keep(1, offset, 4)
    space.flip()
    expect bytes_at(space, before, 4) == [0, 0, 0, 0]
    expect bytes_at(space, space.address(after), 4) == "live".bytes
    expect space.count_copies("live") == 1 and space.count_copies("dead") == 0
    expect space.room() == 12
  }
}

test "a space has addresses for both halves, and no others" {
  space = Space(16)
  expect space.byte_at(each(0, 15, 16, 31)) == 0
  expect space.byte_at(each(-1, 32, Int.min_value(), Int.max_value())) is none
}
