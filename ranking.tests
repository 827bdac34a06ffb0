import ./tests/helpers { on }

fn entry_at(time: Int, id: Int = 0) -> Entry { Entry { id, contact: on(:m15, 4, 3, "K1A", time) } }

test "the earliest entry comes first, and then the one with the lowest id" {
  expect outranks(entry_at(Int.min_value(), 2), entry_at(Int.max_value(), 1))
  expect outranks(entry_at(60, Int.min_value()), entry_at(60, Int.max_value()))
  expect not outranks(entry_at(60), entry_at(60))
}

type Time = Int where 0 <= it < 12

// Each time is added if it isn't there, and removed if it is.
test "a ranking's first entry is the earliest that's still in it" (toggled: List<Time>) {
  var ranking = Ranking.new(), times = Set<Int>()
  for time in toggled {
    if times.swap_remove(time) {
      ranking.remove(entry_at(time))
    } else {
      times.add(time)
      ranking.add(entry_at(time))
    }

    expect ranking.first == times.keys().min().map(earliest => entry_at(earliest))
  }

  for time in times.keys().sorted() {
    expect ranking.first == entry_at(time)
    ranking.remove(entry_at(time))
  }

  expect ranking.first is none
}

test "a dupe that was removed doesn't take over, and one that was put back does so once" {
  var ranking = Ranking.new()
  for time in 1..=6 { ranking.add(entry_at(time)) }
  ranking.remove(entry_at(2))
  ranking.remove(entry_at(3))
  ranking.add(entry_at(3))
  for time in [1, 3, 4, 5, 6] {
    expect ranking.first == entry_at(time)
    ranking.remove(entry_at(time))
  }

  expect ranking.first is none
}

test "dupes that come and go don't pile up" {
  var ranking = Ranking.new()
  for time in 0..3 { ranking.add(entry_at(time)) }
  for time in 3..100 {
    ranking.add(entry_at(time))
    ranking.remove(entry_at(time))
    expect ranking.queue.size <= 4
  }
}
