import test_tabs { css }
import server/scenarios
import ./hotel { everyone, open_hotel, Setting }
import ./main { play }
import ./topics
import ./workers

with scenarios

test "the crew's screen and the roster show who is cleared, and who isn't and why" with test_tabs {
  play(() => {
    hotel = open_hotel()
    _ = hotel.checked(["Ali"], [:failed])
    _ = hotel.checked(["Bilal", "Citra"], [:passed, :passed])
    _ = hotel.ticked(["Dewi"])
    tab = hotel.layla.open_tab("/crews/{hotel.tower}")
    expect tab.texts(css(".matrix tbody a")) == everyone
    expect tab.texts(css(".matrix .badge"))
      == ["Failed", "Cleared", "Cleared", "Attended", "Not taught"]
    expect tab.has_text(css(".courses li"), "2 of 5 cleared")
    expect tab.texts(css(".lessons a")) == ["Fire, lesson 3", "Fire, lesson 2", "Fire, lesson 1"]

    tab.click("Workers")
    expect tab.texts(css("tbody .badge"))
      == ["Has a failure", "Fully cleared", "Fully cleared", "In training", "In training"]
    tab.click("Ali")
    expect tab.texts(css(".statuses .badge")) == ["Failed"]
      and tab.texts(css(".feedback li")) == ["Alarm"]
  })
}

test "a worker needs the topics of their own department, and not retired ones" with test_tabs {
  play(() => {
    hotel = open_hotel()
    _ = hotel.checked(["Ali"], [:passed])
    beds = hotel.manager.send(Server.topics.add(topics.Details {
      title: "Beds",
      department: :housekeeping,
    }))

    _ = hotel.manager.send(Server.topics.add(topics.Details {
      title: "Keys",
      department: :front_desk,
    }))

    listing = Server.statuses.of_worker(hotel.id_of("Ali"))
    expect hotel.layla.send(listing).map(it => (it.title, it.status))
      == [("Fire", :cleared), ("Beds", :not_taught)]
    tab = hotel.layla.open_tab("/workers")
    expect tab.has_text(css("tbody tr:first-child"), "1 of 2")
      and not tab.is_visible("Fully cleared")

    hotel.manager.send(Server.topics.set_retired(beds, true))
    expect hotel.layla.send(listing).map(it => it.title) == ["Fire"]
    expect hotel.rashid.send(listing) fails e and e.kind is :not_found
  })
}

test "a failure's notes stay with the worker if their next check ends before their turn" {
  play(() => {
    hotel = open_hotel()
    _ = hotel.checked(["Ali"], [:failed])
    second = hotel.checked(everyone, [:no_show, :no_show])
    fire = copy hotel.layla.send(Server.statuses.of_worker(hotel.id_of("Ali")))[0]
    expect fire.status is :failed and fire.failure?.missed == ["Alarm"]
    expect hotel.page(second).roll[0].mark == :failed
  })
}

test "nobody is fully cleared just because their crew has no topics" {
  play(() => {
    hotel = open_hotel()
    hotel.manager.send(Server.topics.set_retired(hotel.fire, true))
    expect hotel.layla.send(Server.workers.list()).all(it => it.readiness is :in_training)
  })
}

test "someone who has left is listed with what they were checked on, or are called to" {
  play(() => {
    hotel = open_hotel()
    _ = hotel.checked(["Ali"], [:passed])
    _ = hotel.drawn(["Bilal"])
    var shown = List<List<Status>>()
    for name in everyone[..3] {
      hotel.move(name, none)
      shown.push(
        hotel.manager.send(Server.statuses.of_worker(hotel.id_of(name))).map(it => it.status)
      )
    }

    expect shown == [[:cleared], [:called], []]
  })
}
