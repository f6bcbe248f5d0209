// What a recheck does to the worker who takes it, and doesn't do to their crew.
import calls { Edit }
import test_tabs { css }
import server/scenarios
import ../share/stages { Outcome, Status }
import ./failures
import ./hotel { board, everyone, fire_details, Hotel, open_hotel, Setting }
import ./main { play }
import ./progress
import ./state { FailureLimit, SampleSize }
import ./topics

with scenarios

fn hotel_that_draws(sample_size: SampleSize, failure_limit: FailureLimit) -> Hotel {
  hotel = open_hotel()
  plan = topics.Details { ..fire_details, sample_size, failure_limit }
  _ = hotel.manager.send(Server.topics.update(hotel.fire, Edit.of(fire_details, plan)))
  hotel
}

// Brings Tower up to thirty workers, and returns their names.
fn fill_crew(hotel: Hotel) -> List<Text> {
  numbers = List.filled_by(25, i => i + 6)
  rows = numbers.map(number => "{number}, Worker {number}")
  _ = hotel.paste(hotel.tower, rows.join("\n"))
  everyone + numbers.map(number => "Worker {number}")
}

fn names_with(hotel: Hotel, status: Status) -> List<Text> {
  members = copy hotel.manager.send(Server.progress.of_crew(hotel.tower)).members
  members.filter(it => it.statuses[0] == status).map(it => it.name)
}

// The newest comes first.
fn lesson_badges(hotel: Hotel) -> List<Text> {
  hotel.manager.open_tab("/crews/{hotel.tower}").texts(css(".lessons .badge"))
}

test "a failed recheck needs its result, but doesn't send the crew back" {
  play(() => {
    hotel = hotel_that_draws(3, 0)
    thirty = fill_crew(hotel)
    _ = hotel.checked(["Bilal"], [:failed])
    id = hotel.drawn(thirty)
    expect hotel.called(id)[3..] == ["Bilal"]
    hotel.record(id, [:passed, :passed, :passed])
    expect hotel.sign_off(id) fails e and e.message.contains("needs a result")

    hotel.record(id, [:passed, :passed, :passed, each(:failed, :no_show)])
    hotel.sign_off(id)
    expect hotel.page(id).stage is :cleared
    expect hotel.cleared().size == 29 and names_with(hotel, :failed) == ["Bilal"]
  })
}

test "a passed recheck ends that failure, but clears nobody if the crew is sent back" {
  play(() => {
    hotel = hotel_that_draws(3, 0)
    thirty = fill_crew(hotel)
    _ = hotel.checked(["Bilal"], [:failed])
    id = hotel.checked(thirty, [:passed, :failed, :passed, :passed])
    expect hotel.page(id).stage is :sent_back
    expect names_with(hotel, :failed) == [hotel.called(id)[1]]
    waiting = names_with(hotel, :needs_lesson)
    expect waiting.size == 29 and waiting.has("Bilal")
  })
}

test "one worker's missed rechecks don't send a crew back, or flag the topic" with test_tabs {
  play(() => {
    hotel = hotel_that_draws(5, 1)
    first = hotel.checked(fill_crew(hotel), [:failed, :passed, :passed, :passed, :passed])
    for _ in 0..2 { _ = hotel.checked(hotel.called(first)[..1], [:no_show]) }
    expect board(hotel.overview()) == ["1 to catch up"]
    expect lesson_badges(hotel) == ["Rechecks done", "Rechecks done", "Cleared"]

    report = hotel.manager.open_tab("/failures")
    expect report.texts(css(".report dd")) == ["0 of 1", "1 of 5", "2"]
    expect report.count(css(".checks li")) == 1 and not report.is_visible("Keeps failing")
  })
}

test "a lesson with only rechecks clears those who pass, and has no verdict" with test_tabs {
  play(() => {
    hotel = hotel_that_draws(3, 0)
    for name in everyone[3..] { hotel.move(name, none) }
    three = everyone[..3]
    _ = hotel.checked(three, [:failed, :failed, :failed])

    second = hotel.drawn(three)
    hotel.record(second, [:failed, :failed])
    expect hotel.sign_off(second) fails e and e.message.contains("needs a result")
    hotel.record(second, [:failed, :failed, :failed])
    hotel.sign_off(second)
    expect board(hotel.overview()) == ["3 to catch up"] and names_with(hotel, :failed) == three
    expect not hotel.manager.open_tab("/lessons/{second}").screen().lower_ascii().contains("clear")

    _ = hotel.checked(three, [:passed, :failed, :passed])
    expect hotel.cleared() == ["Ali", "Citra"] and names_with(hotel, :failed) == ["Bilal"]
    expect board(hotel.overview()) == ["1 to catch up"]

    _ = hotel.checked(["Bilal"], [:passed])
    expect board(hotel.overview()) == ["Cleared"]
    expect lesson_badges(hotel)
      == ["Rechecks done", "Rechecks done", "Rechecks done", "Teach again"]

    // The rechecks aren't checks of the crew, but their results and missed points count.
    report = copy hotel.manager.send(Server.failures.report())[0]
    expect (report.checks.size, report.sent_back, report.tested, report.failed) == (1, 1, 3, 3)
    expect report.missed.map(it => it.times) == [7] and not report.keeps_failing
  })
}

test "the limit is lowered if all of those drawn at random could fail" {
  play(() => {
    hotel = hotel_that_draws(5, 2)
    _ = hotel.checked(["Bilal"], [:failed])
    id = hotel.drawn(everyone[..3])
    expect hotel.called(id)[2..] == ["Bilal"] and hotel.check(id).failure_limit == 1

    hotel.record(id, [:failed, :failed])
    if each(true, false) { hotel.record(id, [:failed, :failed, each(Outcome.all)]) }
    hotel.sign_off(id)
    expect hotel.page(id).stage is :sent_back and hotel.cleared().is_empty()
    report = copy hotel.manager.send(Server.failures.report())[0]
    expect report.checks.any(it => it.lesson_id == id and it.is_sent_back)
  })
}

// ## Through the page

test "the check's screen shows which failures count" with test_tabs {
  play(() => {
    hotel = hotel_that_draws(3, 0)
    _ = hotel.checked(["Bilal"], [:failed])
    id = hotel.drawn(everyone)
    is_sent_back = each(false, true)
    hotel.record(id, [:passed, :passed, if is_sent_back { :failed } else { :passed }, :failed])
    tab = hotel.manager.open_tab("/lessons/{id}")
    expect tab.is_visible("4 called. Of the 3 drawn at random, all must pass")
    expect tab.texts(css(".who small")).map(it => it.contains("Doesn't count against the crew"))
      == [false, false, false, true]

    if is_sent_back {
      tab.click("Send back for another lesson")
      tab.click("Sign off")
      expect tab.has_text(
        css(".verdict"),
        "2 failed (1 counted against the crew), and the limit was 0.",
      )
    } else {
      expect tab.is_visible("4 of 4 checked, 1 failed (0 counted against the crew)")
      tab.click("Clear the crew")
      tab.click("Sign off")
      expect tab.has_text(css(".verdict"), "That clears 4 of the 5 who attended. Anyone who failed")
    }
  })
}

test "the manager finishes a check of rechecks, and the leader teaches the rest" with test_tabs {
  play(() => {
    hotel = open_hotel()
    _ = hotel.checked(["Ali", "Bilal"], [:failed, :failed])
    id = hotel.drawn(["Ali", "Bilal"])
    hotel.record(id, [:failed])
    tab = hotel.manager.open_tab("/lessons/{id}")
    expect tab.is_visible("2 called, for rechecks only")
      and tab.is_visible("1 of 2 checked, 1 failed")
    expect tab.is_disabled("Finish the rechecks")
    tab.click(css(".called > li:last-child button", text: "Passed"))
    tab.click("Finish the rechecks")
    tab.click("Sign off")
    expect tab.texts(css(".verdict h2")) == ["Rechecks done"]
    expect tab.has_text(css(".verdict"), "1 of 2 passed. There's no verdict on the crew.")
    expect board(hotel.overview()) == ["4 to catch up"]
    expect hotel.layla.open_tab("/lessons/{id}").is_enabled("Teach the rest")
  })
}
