import test_tabs { BrowserTab, css }
import server/scenarios { wait }
import ./account { signed_in }
import ./crews
import ./hotel { board, everyone, open_hotel, Setting }
import ./main { play }
import ./people { invited }
import ./topics
import ./teaching
import ./checking

with scenarios

const figures = ".stats dt + dd"

test "a new hotel tells its manager where to begin, and its leaders to wait" with test_tabs {
  play(() => {
    expect signed_in("manager").open_tab("/").is_visible("1. Write the topics")
    expect invited("layla", :leader).0
      .open_tab("/")
      .has_text(css("main"), "hasn't given you a crew")
  })
}

const crews_are_empty = "The crews are empty."

test "once everyone has left, the manager is sent to Crews, and not to write topics"
    with test_tabs {
  play(() => {
    hotel = open_hotel()
    _ = hotel.start_season("Hajj 1448", [], workers_leave: true)
    hotel.manager.send(Server.topics.set_retired(hotel.fire, each(false, true)))
    tab = hotel.manager.open_tab("/")
    expect tab.texts(css(".season")) == ["Hajj 1448"] and tab.has_text(css("main"), crews_are_empty)
    expect not tab.is_visible("1. Write the topics")
    tab.click("Go to Crews")
    expect tab.address() == "/crews"
    expect hotel.layla.open_tab("/").has_text(css("main"), "hasn't given you a crew")
  })
}

test "a hotel that lacks either topics or crews still gets the three steps" with test_tabs {
  play(() => {
    manager = signed_in("manager")
    if each(true, false) {
      _ = manager.send(Server.topics.add(topics.Details { title: "Beds" }))
    } else {
      _ = manager.send(Server.crews.add(crews.Details { name: "Tower" }))
    }

    tab = manager.open_tab("/")
    expect tab.count(css(".tiles a")) == 3 and not tab.has_text(css("main"), crews_are_empty)
  })
}

test "the crews aren't called empty until the last worker has gone, and a check still waits"
    with test_tabs {
  play(() => {
    hotel = open_hotel()
    _ = hotel.drawn(["Ali"])
    for name in everyone[1..] { hotel.remove(name) }
    expect not hotel.manager.open_tab("/").has_text(css("main"), crews_are_empty)
    hotel.move("Ali", none)
    tab = hotel.manager.open_tab("/")
    expect tab.has_text(css("main"), crews_are_empty)
      and tab.texts(css(".tasks b")) == ["Tower · Fire"]
  })
}

// The page follows other people's changes within a few seconds.
fn caught_up(tab: BrowserTab) -> BrowserTab {
  wait(15s)
  tab
}

test "the board follows a crew through each step" with test_tabs {
  play(() => {
    hotel = open_hotel()
    tab = hotel.manager.open_tab("/")
    expect board(caught_up(tab)) == ["Not taught"]
    id = hotel.ticked(everyone)
    expect board(caught_up(tab)) == ["Being taught"]
    hotel.layla.send(Server.teaching.declare_ready(hotel.seen(id)))
    expect board(caught_up(tab)) == ["Ready for check"]
    hotel.manager.send(Server.checking.draw(hotel.seen(id)))
    expect board(caught_up(tab)) == ["Being checked"]
    hotel.record(id, [:failed, :failed])
    hotel.sign_off(id)
    expect board(caught_up(tab)) == ["Teach again"]
    second = hotel.checked(everyone, [:passed, :passed, :passed, :passed, :failed])
    expect board(caught_up(tab)) == ["1 to catch up"]
    _ = hotel.checked(hotel.called(second)[4..], [:passed])
    expect board(caught_up(tab)) == ["Cleared"]

    // A newcomer isn't cleared by a lesson from before they came.
    _ = hotel.paste(hotel.tower, "6, Farid\n7, Ghada")
    expect board(caught_up(tab)) == ["2 to catch up"]
  })
}

test "an emptied catch-up lesson is still being taught, until its leader discards it"
    with test_tabs {
  play(() => {
    hotel = open_hotel()
    _ = hotel.checked(everyone[..4], [:passed, :passed, :passed])
    id = hotel.ready(["Emad"])
    hotel.move("Emad", none)
    tab = hotel.layla.open_tab("/")
    expect board(caught_up(tab)) == ["Being taught"]
      and tab.attribute(css(".tasks a"), "href") == "/lessons/{id}"

    discarding = Server.teaching.discard(hotel.seen(id))
    expect hotel.manager.send(discarding) fails e and e.kind is :forbidden
    hotel.layla.send(discarding)
    expect board(caught_up(tab)) == ["Cleared"] and tab.is_visible("Nothing is waiting.")
  })
}

test "the manager's figures cover the hotel, and a leader's just their crews" with test_tabs {
  play(() => {
    hotel = open_hotel()
    _ = hotel.checked(["Ali", "Bilal", "Citra"], [:passed, :passed, :passed])
    _ = hotel.checked(["Dewi"], [:failed])
    hotel.move("Ali", none)
    hotel.move("Emad", hotel.lobby)
    id = hotel.rashid.send(Server.teaching.start(hotel.lobby, hotel.fire))
    hotel.rashid.send(Server.teaching.tick(id, [hotel.id_of("Emad")], true))
    hotel.rashid.send(Server.teaching.declare_ready(hotel.seen(id)))

    manager = hotel.manager.open_tab("/")
    expect manager.texts(css(figures)) == ["2 of 4", "1", "1", "1"]
    expect manager.texts(css(".tasks b")) == ["Lobby · Fire"]
    expect manager.texts(css(".matrix tbody a"))
      == ["Lobby", "Ready for check", "Tower", "Teach again"]
    manager.click("Crews")
    expect manager.texts(css(".crew small")) == ["0 of 1 fully cleared", "2 of 3 fully cleared"]

    layla = hotel.layla.open_tab("/")
    expect layla.texts(css(figures)) == ["2 of 3", "0", "1", "1"]
    expect layla.texts(css(".tasks b")) == ["Tower · Fire"]
  })
}

test "the longest wait comes first, even if its topic has been retired" with test_tabs {
  play(() => {
    hotel = open_hotel()
    beds = hotel.manager.send(Server.topics.add(topics.Details { title: "Beds" }))
    _ = hotel.ticked(["Ali"])
    _ = hotel.tower_on(beds).ready(["Ali"])
    wait(1h)
    _ = hotel.ready([])
    hotel.manager.send(Server.topics.set_retired(beds, true))
    expect hotel.manager.open_tab("/").texts(css(".tasks b")) == ["Tower · Beds", "Tower · Fire"]
  })
}

test "a check that has been drawn is still waiting, for the manager and the leader" with test_tabs {
  play(() => {
    hotel = open_hotel()
    id = hotel.drawn(everyone)
    for (person, step) in [
      (copy hotel.manager, "Record results"),
      (copy hotel.layla, "See who is drawn"),
    ] {
      tab = person.open_tab("/")
      expect tab.texts(css(figures)) == ["0 of 5", "1", "0", "0"]
      tab.click(step)
      expect tab.address() == "/lessons/{id}"
    }
  })
}

test "the board leaves out an empty crew, and the topics that only it needs" with test_tabs {
  play(() => {
    hotel = open_hotel()
    _ = hotel.manager.send(Server.topics.add(topics.Details {
      title: "Keys",
      department: :front_desk,
    }))

    tab = hotel.manager.open_tab("/")
    expect tab.texts(css(".matrix thead th")) == ["Crew", "Fire"]
    hotel.move("Ali", hotel.lobby)
    wait(15s)
    expect tab.texts(css(".matrix thead th")) == ["Crew", "Fire", "Keys"]
    expect tab.count(css("[aria-label='Not needed']")) == 1
  })
}
