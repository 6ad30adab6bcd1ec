fn Pacer.succeed(edit self, times: Size, room: Size = 1000) {
  for _ in 0..times { @note_success(min(@size, room), room) }
}

test "the size grows after every four clean packets, up to the room" {
  var pacer = Pacer.new()
  pacer.succeed(3)
  expect pacer.size == 64
  pacer.succeed(1)
  expect pacer.size == 80
  pacer.succeed(100)
  expect pacer.size == 1000
}

test "each error halves the size, down to the smallest" {
  var pacer = Pacer.new()
  pacer.succeed(100)
  for size in [500, 250, 125, 62, 31, 16, 16] {
    pacer.note_error(1000)
    expect pacer.size == size
  }
}

test "an error shrinks packets even where the terms were what limited them" {
  var pacer = Pacer.new()
  pacer.note_error(37)
  expect pacer.size == 18
}

test "an error starts the count of clean packets again" {
  var pacer = Pacer.new()
  pacer.succeed(3)
  pacer.note_error(1000)
  pacer.succeed(3)
  expect pacer.size == 32
}

test "small packets don't earn large ones" {
  var pacer = Pacer.new()
  for _ in 0..100 { pacer.note_success(10, 1000) }
  expect pacer.size == 64
}

test "a packet counts toward growth once it's half of the size" {
  (sent, size) = each((31, 64), (32, 80))
  var pacer = Pacer.new()
  for _ in 0..4 { pacer.note_success(sent, 1000) }
  expect pacer.size == size
}
