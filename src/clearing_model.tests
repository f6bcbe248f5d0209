// Plays out one crew's random lessons, and compares who is cleared with a plain model of the spec.
import server/scenarios
import ../share/stages { Outcome }
import ./hotel { everyone, open_hotel, Setting }
import ./main { play }

// For each of the five workers: whether they attend, and how they'd do if they were called.
data Day { attends: [Bool; 5], would: [Outcome; 5], is_good_day: Bool }

test "who is cleared always follows from the results" (days: [Day; 4]) with scenarios {
  set_time_limit(2m)
  play(() => {
    hotel = open_hotel()
    var cleared = Set<Text>(), failed = Set<Text>()
    for day in days {
      present = everyone.filter(name => day.attends[place(name)] and not cleared.has(name))
      if present.is_empty() { continue }
      id = hotel.drawn(present)
      called = hotel.called(id)
      owing = present.filter(name => failed.has(name))
      expect called.all(name => present.has(name)) and owing.all(name => called.has(name))
      expect Set.of(called).size == min(3, present.size - owing.size) + owing.size

      outcomes =
        called.map(name => if day.is_good_day { Outcome.passed } else { day.would[place(name)] })
      hotel.record(id, outcomes)
      hotel.sign_off(id)
      for i, name in called {
        if outcomes[i] is :passed { failed.swap_remove(name) } else { failed.add(name) }
      }

      at_random = called.filter(name => not owing.has(name))
      failures = at_random.count(name => failed.has(name))
      is_cleared = failures <= 1 and failures < at_random.size
      for name in present {
        if (is_cleared or at_random.is_empty()) and not failed.has(name) { cleared.add(name) }
      }

      expect (hotel.page(id).stage is :cleared) == is_cleared
      expect (hotel.page(id).stage is :sent_back) == (not is_cleared and not at_random.is_empty())
      expect hotel.cleared() == everyone.filter(name => cleared.has(name))
    }
  })
}

fn place(name: Text) -> Int { everyone.find(name) else panic("not in the crew") }
