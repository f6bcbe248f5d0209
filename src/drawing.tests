import ./lesson { stamp }

const terms = Terms { sample_size: 3, failure_limit: 2, points: ["Exits"] }
const ten: List<Text> = ["a", "b", "c", "d", "e", "f", "g", "h", "i", "j"]

test "those who failed before are called on top of the sample, and nobody twice" (seed: u64) {
  drawn = draw(ten, ["x", "y"], terms, seed, stamp) else panic("there were attendees")
  expect drawn.called.size == 5 and Set.of(drawn.called).size == 5
  expect drawn.called[3..] == ["x", "y"] and drawn.rechecks == ["x", "y"]
  expect drawn.failure_limit == 2 and drawn.points == ["Exits"]
}

test "a class that's smaller than the sample is all checked, and can't all fail" (seed: u64) {
  drawn = draw(ten[..2], [], terms, seed, stamp) else panic("there were attendees")
  expect drawn.called.sorted() == ["a", "b"] and drawn.limit_among(drawn.sample()) == 1
  expect draw([], ["x"], terms, seed, stamp) is some(alone)
    and alone.limit_among(alone.sample()) is none
  expect draw([], [], terms, seed, stamp) is none
}

// Each of ten should be drawn 3,000 times. Chance alone moves that by about 46.
test "everyone is about as likely to be drawn, wherever they are on the list" {
  var times = Map<Text, Int>()
  for seed in 0..10_000 {
    drawn = draw(ten, [], terms, u64(seed), stamp) else panic("there were attendees")
    for id in drawn.called { times.get_or_insert(id, 0) += 1 }
  }

  expect times.size == 10 and times.all((_, count) => 2_800 < count < 3_200)
}
