// Results, signing off, and who is cleared by it.
import calls { Seen }
import tasks
import test_tabs { BrowserTab, css }
import server/scenarios { wait }
import ../share/stages { Outcome }
import ./checking { Slot }
import ./hotel { everyone, open_hotel, Setting }
import ./lesson { Finding }
import ./main { play }
import ./people { invited }
import ./teaching

with scenarios

test "a check isn't signed off while a result that matters is missing" {
  play(() => {
    hotel = open_hotel()
    id = hotel.drawn(everyone)
    hotel.record(id, each([Outcome.passed, :passed], [Outcome.passed, :failed]))
    expect hotel.sign_off(id) fails e and e.message.contains("needs a result")
    expect hotel.page(id).stage is :checking
  })
}

test "only someone who was drawn gets a result, and only from a manager" {
  play(() => {
    hotel = open_hotel()
    id = hotel.drawn(everyone)
    spared =
      everyone.first_where(name => not hotel.called(id).has(name)) else panic("two were spared")
    slot = Slot { lesson_id: id, worker_id: hotel.id_of(spared), finding: none }
    pass = Finding { outcome: :passed }
    expect hotel.manager.send(Server.checking.record(Seen.of(slot), pass)) fails e
      and e.message.contains("wasn't drawn")
    expect hotel.layla.send(Server.checking.record(Seen.of(hotel.slots(id)[0]), pass)) fails e
      and e.kind is :forbidden
    tally = Seen.of(hotel.check(id).tally)
    expect hotel.layla.send(Server.checking.sign_off(tally)) fails e and e.kind is :forbidden
  })
}

test "only a failure has missed points, and only from the checklist" {
  play(() => {
    hotel = open_hotel()
    id = hotel.drawn(everyone)
    finding = Finding { outcome: each(:failed, :passed), missed: ["Alarm", "Hats", "Alarm"] }
    hotel.manager.send(Server.checking.record(Seen.of(hotel.slots(id)[0]), finding))
    expected: List<Text> = if finding.outcome is :failed { ["Alarm"] } else { [] }
    expect hotel.slots(id)[0].finding?.missed == expected
  })
}

test "a result can be corrected until the sign-off, and not after" {
  play(() => {
    hotel = open_hotel()
    id = hotel.drawn(everyone)
    hotel.record(id, [:no_show, :failed, :passed])
    stale = Seen.of(hotel.check(id).tally)
    hotel.record(id, [:passed])
    expect hotel.manager.send(Server.checking.sign_off(stale)) fails e
      and e.code == "changed_elsewhere"
    hotel.sign_off(id)
    expect hotel.page(id).stage is :cleared
    expect hotel.record(id, [:passed, :passed]) fails e and e.message.contains("signed off")
    expect hotel.sign_off(id) fails e and e.message.contains("signed off")
  })
}

test "of two managers who give one worker different results at once, the second is told" {
  play(() => {
    hotel = open_hotel()
    id = hotel.drawn(everyone)
    (managers, seen) =
      ([copy hotel.manager, invited("noor", :manager).0], Seen.of(hotel.slots(id)[0]))
    outcomes = [Outcome.passed, Outcome.failed]
    simulate(only: [], () => {
      replies = tasks.map_index(2, i => {
        managers[i].post_call(Server.checking.record(seen, Finding { outcome: outcomes[i] }))
      })

      expect replies.count(reply => reply.status() == 200) == 1
      winner = replies.find_where(reply => reply.status() == 200) else panic("one did")
      expect hotel.slots(id)[0].finding?.outcome == outcomes[winner]
    })
  })
}

test "someone who failed isn't cleared with their crew, and has to pass in person" {
  play(() => {
    hotel = open_hotel()
    first = hotel.checked(everyone[..4], [:failed, :passed, :passed])
    failed = copy hotel.called(first)[0]
    expect hotel.cleared() == everyone[..4].filter(name => name != failed)

    second = hotel.checked([copy failed, "Emad"], [:passed, :no_show])
    expect hotel.called(second) == ["Emad", failed] and hotel.page(second).stage is :cleared
    expect hotel.cleared() == everyone.filter(name => name != failed)

    _ = hotel.checked([failed], [:passed])
    expect hotel.cleared() == everyone
    expect hotel.start() fails e and e.message.contains("already cleared")
  })
}

test "a crew that's sent back is taught again, and those who failed are called on top" {
  play(() => {
    hotel = open_hotel()
    first = hotel.checked(everyone, [:failed, :no_show])
    expect hotel.page(first).stage is :sent_back and hotel.cleared().is_empty()

    second = hotel.checked(everyone, [:passed, :passed, :passed, :passed, :passed])
    rechecks = hotel.check(second).called.filter(it => it.is_recheck).map(it => it.person.name)
    expect rechecks.sorted() == hotel.called(first)[..2].sorted()
    expect hotel.page(second).round == 2 and hotel.cleared() == everyone
  })
}

test "a failure follows a worker to another crew" {
  play(() => {
    hotel = open_hotel()
    _ = hotel.checked(["Ali"], [:failed])
    hotel.move("Ali", none)
    hotel.move("Ali", hotel.lobby)
    id = hotel.rashid.send(Server.teaching.start(hotel.lobby, hotel.fire))
    expect hotel.page(id).roll[0].mark == :failed
  })
}

test "those who are cleared can't be ticked to thin out the draw" {
  play(() => {
    hotel = open_hotel()
    _ = hotel.checked(["Ali"], [:passed])
    expect hotel.ticked(["Ali", "Bilal"]) fails e
      and e.message == "Ali is already cleared on this topic."
  })
}

test "a sign-off is saved whole and once, even if the server crashes or its disk fails" {
  play(() => {
    hotel = open_hotel()
    id = hotel.drawn(everyone[..3])
    hotel.record(id, [:passed, :passed, :failed])
    signing = Server.checking.sign_off(Seen.of(hotel.check(id).tally))
    same_call = hotel.manager.with_header("idempotency-key", "first-sign-off")
    _ = simulate(() => same_call.post_call(signing))
    same_call.send(signing)
    expect hotel.cleared() == hotel.called(id)[..2].sorted()
  })
}

// ## Through the page

// `row` counts those who were called, from 1.
fn press(tab: BrowserTab, row: Int, label: Str) {
  tab.click(css(".called > li:nth-child({row}) button", text: label))
}

test "the manager checks three people, notes what one missed, and clears the crew" with test_tabs {
  play(() => {
    hotel = open_hotel()
    id = hotel.drawn(everyone)
    tab = hotel.manager.open_tab("/lessons/{id}")
    press(tab, 1, "Passed")
    press(tab, 2, "Failed")
    tab.click("Exits")
    tab.type("Note for them and their leader", "Went for the lift.")
    tab.click("Record failure")
    expect tab.is_visible("2 of 3 checked, 1 failed") and tab.is_disabled("Clear the crew")
    press(tab, 3, "Passed")
    tab.click("Clear the crew")
    tab.click("Sign off")
    expect tab.has_text(css(".verdict"), "That clears 4 of the 5 who attended.")

    leader = hotel.layla.open_tab("/lessons/{id}")
    expect leader.texts(css(".called .badge")) == ["Passed", "Failed", "Passed"]
    expect leader.texts(css(".feedback li")) == ["Exits"]
      and leader.has_text(css(".feedback"), "Went for the lift.")
    expect leader.texts(css(".roll label:has(.danger) bdi")) == [hotel.called(id)[1]]
  })
}

test "the manager can send a crew back as soon as it's over the limit" with test_tabs {
  play(() => {
    hotel = open_hotel()
    id = hotel.drawn(everyone)
    hotel.record(id, [:failed])
    tab = hotel.manager.open_tab("/lessons/{id}")
    press(tab, 3, "Didn't come")
    expect tab.is_visible("2 of 3 checked, 2 failed") and not tab.is_visible("Clear the crew")
    tab.click("Send back for another lesson")
    tab.click("Sign off")
    expect tab.is_visible("2 failed, and the limit was 1. This lesson clears nobody.")
    expect tab.texts(css(".called .badge")) == ["Failed", "Not checked", "Didn't come"]
  })
}

test "a crew isn't signed off if a result changes while the manager is being asked" with test_tabs {
  play(() => {
    hotel = open_hotel()
    id = hotel.drawn(everyone)
    hotel.record(id, [:passed, :passed, :passed])
    tab = hotel.manager.open_tab("/lessons/{id}")
    tab.click("Clear the crew")
    hotel.record(id, [:failed])
    wait(each(0s, 15s))
    tab.click("Sign off")
    expect tab.has_text(css("body"), "changed since") and hotel.page(id).stage is :checking

    // If the verdict itself changes, the question is withdrawn.
    tab.click("Clear the crew")
    hotel.record(id, [:failed, :failed])
    wait(15s)
    expect not tab.is_visible("Sign off") and tab.is_enabled("Send back for another lesson")
  })
}

test "a leader goes from a verdict to the next lesson, which leaves out the cleared"
    with test_tabs {
  play(() => {
    hotel = open_hotel()
    first = hotel.checked(["Ali"], [:failed])
    expect not hotel.page(first).may_teach_again
    tab = hotel.layla.open_tab("/lessons/{first}")
    tab.click("Teach it again")
    expect tab.is_visible("Tower · Lesson 2 · First season")
      and tab.is_visible("No. 1 · Must pass in person")

    second = hotel.checked(["Bilal", "Citra"], [:passed, :passed])
    tab.visit("/lessons/{first}")
    expect not tab.is_visible("Teach it again")
    tab.visit("/lessons/{second}")
    tab.click("Teach the rest")
    tab.click("Tick everyone")
    expect tab.is_visible("3 attended") and tab.is_visible("No. 2 · Already cleared")
  })
}
