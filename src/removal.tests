// Removing a worker from the roster, and when that's refused.
import calls { Edit }
import tasks
import test_tabs { BrowserTab, css }
import server/scenarios { becomes_true, kill, start, wait }
import ./account { signed_in }
import ./checking
import ./failures
import ./home
import ./hotel { address_of, board, everyone, Hotel, open_hotel, Setting }
import ./main { play }
import ./people { invited }
import ./topics
import ./worker_accounts
import ./workers { Arrivals, Details }
import ./teaching

with scenarios

fn roster(hotel: Hotel) -> List<Text> {
  hotel.manager.send(Server.workers.list()).map(it => it.name).sorted()
}

fn attendees(hotel: Hotel, lesson_id: Str) -> List<Text> {
  hotel.page(lesson_id).roll.filter(it => it.is_present).map(it => it.person.name)
}

test "removing the last one to catch up clears the crew, and leaves the report alone"
    with test_tabs {
  play(() => {
    hotel = open_hotel()
    _ = hotel.checked(everyone[..4], [:passed, :passed, :passed])
    tab = hotel.manager.open_tab("/")
    expect board(tab) == ["1 to catch up"]
    hotel.remove("Emad")
    wait(15s)
    expect board(tab) == ["Cleared"] and tab.is_visible("4 of 4")
    expect hotel.manager.send(Server.failures.report()) is [fire]
      and (fire.checks.size, fire.tested, fire.failed) == (1, 3, 0)
  })
}

test "a removed worker's staff number is free at once, whatever the name" {
  play(() => {
    hotel = open_hotel()
    hotel.move("Emad", none)
    expect hotel.paste(hotel.lobby, "5, Hasan") fails e and e.message.contains("belongs to Emad")
    hotel.remove("Emad")
    name = each("Hasan", "Emad")
    expect hotel.paste(hotel.lobby, "5, {name}") == Arrivals { added: 1, came_back: 0 }
    expect hotel.statuses(name) == [:not_taught] and roster(hotel).size == 5
  })
}

test "a list that's ready stays so, and the draw goes by those who are left" {
  play(() => {
    hotel = open_hotel()
    id = hotel.ready(everyone)
    stale = hotel.seen(id)
    hotel.remove("Emad")
    expect hotel.page(id).stage is :ready and attendees(hotel, id) == everyone[..4]
    expect hotel.manager.send(Server.checking.draw(stale)) fails e and e.code == "changed_elsewhere"
    hotel.manager.send(Server.checking.draw(hotel.seen(id)))
    expect hotel.called(id).size == 3 and not hotel.called(id).has("Emad")
  })
}

test "a removal takes them off every list, and reopens one that it empties" {
  play(() => {
    hotel = open_hotel()
    beds = hotel.tower_on(hotel.manager.send(Server.topics.add(topics.Details { title: "Beds" })))
    (alone, shared) = (hotel.ready(["Emad"]), beds.ticked(["Ali", "Emad"]))
    hotel.remove("Emad")
    expect hotel.page(alone).stage is :teaching
      and hotel.page(alone).attendance.attendees.is_empty()
    expect hotel.page(shared).attendance.attendees == [hotel.id_of("Ali")]
    expect hotel.statuses("Ali") == [:not_taught, :attended]
    expect hotel.called(hotel.drawn(["Bilal"])) == ["Bilal"]
  })
}

test "their account still signs in, and its address can go to another worker" with test_tabs {
  play(() => {
    hotel = open_hotel()
    _ = hotel.checked(["Ali"], [:passed])
    _ = hotel.worker("Emad")
    accounts = hotel.manager.send(Server.people.list())
    hotel.remove("Emad")
    expect hotel.manager.send(Server.people.list()) == accounts
    emad = signed_in("emad")
    expect emad.open_tab("/").has_text(css("main"), "You aren't on the roster")

    hotel.manager.send(Server.worker_accounts.invite(hotel.id_of("Ali"), address_of("emad")))
    expect emad.send(Server.home.show()) is :own_status(own)
      and own.name == "Ali"
      and own.topics[0].status is :cleared
  })
}

test "neither a leader nor a worker can remove anyone" {
  play(() => {
    hotel = open_hotel()
    for person in [copy hotel.layla, hotel.worker("Ali"), hotel.worker("Emad")] {
      expect person.send(Server.workers.remove(hotel.seen_worker("Emad"))) fails e
        and e.kind is :forbidden
    }

    expect roster(hotel) == everyone
  })
}

test "no screen that was left open brings a removed worker back" {
  play(() => {
    hotel = open_hotel()
    (lesson_id, seen) = (hotel.start(), hotel.seen_worker("Emad"))
    (id, was) = (seen.value.id, seen.value.details)
    hotel.remove("Emad")
    expect hotel.layla.send(Server.teaching.tick(lesson_id, [copy id], true)) fails e
      and e.message == "That worker isn't in this crew any more."
    renaming = Edit.of(was, Details { ..was, name: "Imad" })
    expect hotel.manager.send(Server.workers.update(id, renaming)) fails e and e.kind is :not_found
    expect hotel.manager.send(Server.worker_accounts.invite(id, address_of("emad"))) fails e
      and e.kind is :not_found
    expect roster(hotel) == everyone[..4] and hotel.page(lesson_id).attendance.attendees.is_empty()
  })
}

test "a removal is refused if the worker has come back since their screen was opened" {
  play(() => {
    hotel = open_hotel()
    hotel.move("Emad", none)
    seen = hotel.seen_worker("Emad")
    _ = hotel.paste(hotel.lobby, "5, Emad")
    expect hotel.manager.send(Server.workers.remove(seen)) fails e and e.code == "changed_elsewhere"
    expect roster(hotel) == everyone
  })
}

// ## What outranks a removal

fn expect_all_kept(hotel: Hotel, lesson_id: Str) {
  (page, listed) = (hotel.page(lesson_id), hotel.manager.send(Server.workers.list()))
  for name in everyone {
    expect hotel.remove(name) fails e and e.message.starts_with("{name} can't be removed, since")
  }

  expect hotel.page(lesson_id) == page and hotel.manager.send(Server.workers.list()) == listed
}

test "nobody on a frozen list is removed, whether or not they were called, even seasons later" {
  play(() => {
    hotel = open_hotel()
    id = hotel.drawn(everyone)
    expect_all_kept(hotel, id)
    hotel.record(id, [:failed, each(:passed, :no_show), :passed])
    hotel.sign_off(id)
    expect_all_kept(hotel, id)
    _ = hotel.start_season("Hajj 1448", [], workers_leave: true)
    expect_all_kept(hotel, id)
  })
}

test "someone who was unticked before the draw can be removed, and the check goes on" {
  play(() => {
    hotel = open_hotel()
    id = hotel.ticked(everyone)
    hotel.layla.send(Server.teaching.tick(id, [hotel.id_of("Emad")], false))
    _ = hotel.drawn([])
    hotel.remove("Emad")
    hotel.record(id, [:passed, :passed, :passed])
    hotel.sign_off(id)
    expect hotel.cleared() == everyone[..4]
  })
}

test "a manager who is ticked for a lesson leaves her own removal to a colleague" {
  play(() => {
    hotel = open_hotel()
    hers = Hotel { ..hotel, manager: invited("noor", :manager).0 }
    hotel.manager.send(Server.worker_accounts.invite(hotel.id_of("Ali"), address_of("noor")))
    _ = hotel.ticked(["Ali"])
    expect hers.remove("Ali") fails e and e.message.contains("another manager has to do that")
    hotel.remove("Ali")

    // She's still a manager, and can remove her own entry while it's in no lesson.
    hers.manager.send(Server.worker_accounts.invite(hotel.id_of("Bilal"), address_of("noor")))
    hers.remove("Bilal")
    expect roster(hers) == everyone[2..]
  })
}

// ## Races and crashes

test "of two managers who remove a worker at once, just one does" {
  play(() => {
    hotel = open_hotel()
    managers = [copy hotel.manager, invited("noor", :manager).0]
    removing = Server.workers.remove(hotel.seen_worker("Emad"))
    simulate(only: [], () => {
      replies = tasks.map_index(2, i => managers[i].post_call(removing))
      expect replies.map(reply => reply.status()).sorted() == [200, 404]
      expect roster(hotel) == everyone[..4]
    })
  })
}

test "of a draw and a removal that race, just one is taken" {
  play(() => {
    hotel = open_hotel()
    id = hotel.ready(everyone)
    presses = [
      Server.checking.draw(hotel.seen(id)),
      Server.workers.remove(hotel.seen_worker("Emad")),
    ]
    simulate(only: [], () => {
      replies = tasks.map_index(2, i => hotel.manager.post_call(presses[i]))
      expect replies.count(reply => reply.status() == 200) == 1
      expect (replies[0].status() == 200, hotel.page(id).stage, roster(hotel).size) is (
        true,
        :checking,
        5,
      ) | (false, :ready, 4)
      expect attendees(hotel, id) == roster(hotel)
    })
  })
}

test "a removal is saved whole or not at all, even if the server crashes or its disk fails" {
  play(() => {
    hotel = open_hotel()
    id = hotel.ready(["Emad"])
    removing = Server.workers.remove(hotel.seen_worker("Emad"))
    _ = simulate(() => hotel.manager.post_call(removing))
    page = hotel.page(id)
    expect (roster(hotel).size, page.attendance.attendees.size, page.stage) is (5, 1, :ready)
      | (4, 0, :teaching)
  })
}

// ## Through the page

// Opens a worker's screen, and gets as far as the question.
fn ask_to_remove(hotel: Hotel, name: Str) -> BrowserTab {
  tab = hotel.manager.open_tab("/workers/{hotel.id_of(name)}")
  tab.click("Remove worker")
  tab
}

test "the manager is asked first, and the worker is then gone for good" with test_tabs {
  play(() => {
    hotel = open_hotel()
    if each(false, true) { hotel.move("Emad", none) }
    (id, tab) = (hotel.id_of("Emad"), ask_to_remove(hotel, "Emad"))
    expect tab.is_visible("Remove Emad (No. 5) from the roster?")
      and tab.is_visible("This can't be undone.")
    tab.click("Cancel")
    expect roster(hotel) == everyone

    tab.click("Remove worker")
    tab.click("Remove")
    expect tab.address() == "/workers" and tab.is_visible("Removed Emad (No. 5).")
    expect tab.texts(css("tbody a")) == everyone[..4]

    if each(false, true) {
      kill()
      start([])
    }

    expect hotel.manager.open_tab("/").is_visible("0 of 4")
    expect hotel.manager.open_tab("/workers").texts(css("tbody a")) == everyone[..4]
    expect hotel.layla.open_tab("/crews/{hotel.tower}").texts(css(".matrix tbody a"))
      == everyone[..4]
    expect hotel.manager.open_tab("/workers/{id}").is_visible("There's no such worker.")
    expect hotel.layla.open_tab("/workers/{id}").has_text(css("h1"), "That worker doesn't exist")
  })
}

test "a leader isn't offered the removal" with test_tabs {
  play(() => {
    hotel = open_hotel()
    tab = hotel.layla.open_tab("/workers/{hotel.id_of("Emad")}")
    expect tab.is_visible("No. 5 · Tower") and not tab.is_visible("Remove worker")
  })
}

test "the screen says why a removal is refused" with test_tabs {
  play(() => {
    hotel = open_hotel()
    tab = ask_to_remove(hotel, "Emad")
    _ = hotel.drawn(everyone)
    tab.click("Remove")
    expect tab.screen().contains("Emad can't be removed, since they're on an attendance list")
    expect tab.address() == "/workers/{hotel.id_of("Emad")}" and roster(hotel) == everyone
  })
}

test "nobody is removed under a name that the question didn't give" with test_tabs {
  play(() => {
    hotel = open_hotel()
    tab = ask_to_remove(hotel, "Emad")
    hotel.rename("Emad", "Hasan")
    wait(each(0s, 15s))
    tab.click("Remove")
    expect roster(hotel).has("Hasan") and tab.screen().contains("changed")

    wait(15s)
    tab.click("Remove worker")
    tab.click("Remove")
    expect tab.is_visible("Removed Hasan (No. 5).")
  })
}

test "a manager whose colleague got there first is told that there's no such worker"
    with test_tabs {
  play(() => {
    hotel = open_hotel()
    noor = invited("noor", :manager).0
    (seen, tab) = (hotel.seen_worker("Emad"), ask_to_remove(hotel, "Emad"))
    tab.set_network(:late_request(5s))
    tab.click("Remove")
    noor.send(Server.workers.remove(seen))
    tab.set_network(:ok)
    wait(6s)
    expect tab.screen().contains("There's no such worker.") and not tab.screen().contains("Removed")
  })
}

test "a lesson's screen and an editor that were left open are refused" with test_tabs {
  play(() => {
    hotel = open_hotel()
    (lesson_id, seen) = (hotel.start(), hotel.seen_worker("Emad"))
    editor = hotel.manager.open_tab("/workers/{seen.value.id}")
    editor.click("Edit worker")
    editor.type("Name", "Imad")
    lesson = hotel.layla.open_tab("/lessons/{lesson_id}")

    // Both presses are made before the removal, and arrive after it.
    for tab in [copy editor, copy lesson] { tab.set_network(:offline) }
    lesson.click("Emad")
    editor.click("Save")
    hotel.remove("Emad")
    for tab in [copy editor, copy lesson] { tab.set_network(:ok) }
    wait(15s)
    expect lesson.screen().contains("That worker isn't in this crew any more.")
    expect editor.screen().contains("There's no such worker.")
    expect roster(hotel) == everyone[..4] and attendees(hotel, lesson_id).is_empty()
  })
}

test "a removal whose reply is slow or lost still ends at Workers" with test_tabs {
  play(() => {
    hotel = open_hotel()
    tab = ask_to_remove(hotel, "Emad")
    tab.set_network(each(:lost_reply(1), :lost_reply(3), :late_reply(1500ms), :late_reply(10s)))
    tab.click("Remove")
    expect becomes_true(30s, () => tab.is_visible("Removed Emad (No. 5)."))
    wait(1s)
    expect tab.address() == "/workers" and tab.texts(css("tbody a")) == everyone[..4]
    expect not tab.screen().contains("There's no")
  })
}
