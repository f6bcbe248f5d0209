import calls { Edit }
import test_tabs { css }
import server/scenarios { wait }
import ./hotel { everyone, open_hotel, Setting }
import ./main { play }
import ./crews
import ./people { id_of }
import ./topics
import ./progress
import ./lesson_page

with scenarios

test "a crew has one open lesson on a topic, however often it's started" {
  play(() => {
    hotel = open_hotel()
    expect hotel.start() == hotel.start()
  })
}

test "nobody but the crew's own leader can start a lesson, tick or declare" {
  play(() => {
    hotel = open_hotel()
    id = hotel.ticked(["Ali"])
    for (other, kind) in [
      (copy hotel.rashid, calls.CallErrorKind.not_found),
      (copy hotel.manager, calls.CallErrorKind.forbidden),
    ] {
      expect other.send(Server.teaching.start(hotel.tower, hotel.fire)) fails e and e.kind == kind
      expect other.send(Server.teaching.tick(id, [hotel.id_of("Dewi")], true)) fails e
        and e.kind == kind
      expect other.send(Server.teaching.declare_ready(hotel.seen(id))) fails e and e.kind == kind
      expect other.send(Server.teaching.reopen(id)) fails e and e.kind == kind
      expect other.send(Server.teaching.discard(hotel.seen(id))) fails e and e.kind == kind
    }
  })
}

test "a lesson needs a topic that's in use, and a crew with someone in it" {
  play(() => {
    hotel = open_hotel()
    expect hotel.rashid.send(Server.teaching.start(hotel.lobby, hotel.fire)) fails e
      and e.message.contains("nobody in this crew")
    hotel.manager.send(Server.topics.set_retired(hotel.fire, true))
    expect hotel.start() fails e and e.message.contains("no longer needs")
  })
}

test "only the crew's own workers can be ticked, and each just once" {
  play(() => {
    hotel = open_hotel()
    hotel.move("Emad", hotel.lobby)
    id = hotel.ticked(["Ali", "Ali"])
    expect hotel.tick(id, ["Bilal", "Emad"]) fails e and e.message.contains("isn't in this crew")
    expect hotel.page(id).attendance.attendees == [hotel.id_of("Ali")]
  })
}

test "a crew isn't declared ready with nobody ticked, or from a list that's out of date" {
  play(() => {
    hotel = open_hotel()
    id = hotel.start()
    empty = hotel.seen(id)
    expect hotel.layla.send(Server.teaching.declare_ready(empty)) fails e
      and e.message == "Tick who attended first."
    hotel.tick(id, ["Ali"])
    expect hotel.layla.send(Server.teaching.declare_ready(empty)) fails e
      and e.code == "changed_elsewhere"
  })
}

test "a list that's been declared has to be reopened before it's changed" {
  play(() => {
    hotel = open_hotel()
    id = hotel.ready(["Ali"])
    expect hotel.tick(id, ["Bilal"]) fails e and e.message.contains("Reopen the list")
    hotel.layla.send(Server.teaching.reopen(id))
    hotel.tick(id, ["Bilal"])
    expect hotel.page(id).stage is :teaching
  })
}

test "someone who leaves before the draw comes off the list, and an empty list isn't ready" {
  play(() => {
    hotel = open_hotel()
    id = hotel.ready(everyone[..2])
    hotel.move("Ali", none)
    expect hotel.page(id).attendance.attendees == [hotel.id_of("Bilal")]
    expect hotel.page(id).stage is :ready
    hotel.move("Bilal", hotel.lobby)
    expect hotel.page(id).stage is :teaching
  })
}

test "a lesson isn't discarded from a list that's out of date, and one that is isn't counted" {
  play(() => {
    hotel = open_hotel()
    id = hotel.start()
    empty = hotel.seen(id)
    hotel.tick(id, ["Ali"])
    expect hotel.layla.send(Server.teaching.discard(empty)) fails e
      and e.code == "changed_elsewhere"
    hotel.layla.send(Server.teaching.discard(hotel.seen(id)))
    expect hotel.page(hotel.ticked(["Ali"])).round == 1
  })
}

test "a lesson that's open when its topic is retired can be finished" {
  play(() => {
    hotel = open_hotel()
    id = hotel.start()
    hotel.manager.send(Server.topics.set_retired(hotel.fire, true))
    expect hotel.checked(["Ali"], [:passed]) == id
    hotel.manager.send(Server.topics.set_retired(hotel.fire, false))
    expect hotel.cleared() == ["Ali"]
  })
}

test "a crew's new leader takes over its lessons, and the old one can no longer see them" {
  play(() => {
    hotel = open_hotel()
    id = hotel.ticked(["Ali"])
    was = copy hotel.manager.send(Server.progress.of_crew(hotel.tower)).crew.details
    handover = Edit.of(was, crews.Details { ..was, leader_id: id_of(hotel.manager, "rashid") })
    _ = hotel.manager.send(Server.crews.update(hotel.tower, handover))
    expect hotel.tick(id, ["Bilal"]) fails e and e.kind is :not_found
    expect hotel.layla.send(Server.lesson_page.show(id)) fails e and e.kind is :not_found
    hotel.rashid.send(Server.teaching.declare_ready(hotel.seen(id)))
    expect hotel.page(id).events[..2].map(it => it.done?.0) == [some("layla"), some("rashid")]
  })
}

// ## Through the page

test "a leader ticks who came, declares the crew ready, and corrects the list" with test_tabs {
  play(() => {
    hotel = open_hotel()
    tab = hotel.layla.open_tab("/crews/{hotel.tower}")
    tab.click("Teach Fire")
    expect tab.is_visible("0 attended") and tab.is_disabled("Declare the crew ready")
    tab.click("Tick everyone")
    tab.click("Dewi")
    expect tab.is_visible("4 attended") and tab.is_checked("Ali") and not tab.is_checked("Dewi")
    tab.click("Declare the crew ready")
    expect tab.is_visible("Ready for check") and tab.is_disabled("Dewi")
    expect tab.texts(css(".timeline .done b")) == ["Started", "Declared ready"]

    tab.click("Reopen the list")
    tab.click("Dewi")
    tab.click("Tower")
    expect tab.has_text(css(".lessons li"), "5 attended")
  })
}

test "a tick shows at once, and goes back if it can't be saved" with test_tabs {
  play(() => {
    hotel = open_hotel()
    tab = hotel.layla.open_tab("/lessons/{hotel.ticked(["Ali"])}")
    tab.set_network(:offline)
    tab.click("Bilal")
    expect tab.is_visible("2 attended") and tab.is_disabled("Declare the crew ready")
    wait(1m)
    expect tab.is_visible("1 attended") and not tab.is_checked("Bilal")
  })
}

test "a lesson that was started by mistake is discarded" with test_tabs {
  play(() => {
    hotel = open_hotel()
    tab = hotel.layla.open_tab("/lessons/{hotel.start()}")
    tab.click("Discard lesson")
    tab.click("Discard")
    expect tab.is_enabled("Teach Fire") and tab.count(css(".lessons li")) == 0
  })
}
