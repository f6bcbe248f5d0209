import calls { Edit }
import tasks
import test_tabs { css }
import server/scenarios { kill, start, wait }
import ./crews
import ./hotel { everyone, fire_details, open_hotel, Setting }
import ./main { play }
import ./people { id_of, invited }
import ./topics
import ./workers
import ./lesson_page

with scenarios

// ## The draw

test "the manager draws three of those who attended, and the leader sees who" with test_tabs {
  play(() => {
    hotel = open_hotel()
    id = hotel.ready(everyone[1..])
    (leader, manager) =
      (hotel.layla.open_tab("/lessons/{id}"), hotel.manager.open_tab("/lessons/{id}"))
    expect leader.is_visible("Waiting for the draw") and not leader.is_visible("Draw the names")
    manager.click("Draw the names")
    called = manager.texts(css(".called b"))
    expect called.size == 3 and called.all(name => everyone[1..].has(name))
    expect manager.is_visible("3 called, 1 may fail")

    wait(15s)
    expect leader.texts(css(".called b")) == called
    expect leader.is_visible("Frozen at the draw") and not leader.is_visible("Reopen the list")
  })
}

test "only a manager draws, and only for a crew that's ready with the list that they saw" {
  play(() => {
    hotel = open_hotel()
    id = hotel.ticked(["Ali"])
    drawing = Server.checking.draw(hotel.seen(id))
    expect hotel.manager.send(drawing) fails e and e.message.contains("hasn't declared it ready")
    _ = hotel.ready(["Bilal"])
    expect hotel.manager.send(drawing) fails e and e.code == "changed_elsewhere"
    expect hotel.layla.send(Server.checking.draw(hotel.seen(id))) fails e and e.kind is :forbidden
  })
}

test "nothing that anyone does after the draw changes the list or the names" {
  play(() => {
    hotel = open_hotel()
    id = hotel.drawn(everyone[..4])
    (before, seen) = (hotel.page(id), hotel.seen(id))
    expect hotel.manager.send(Server.checking.draw(seen)) fails e
      and e.message.contains("can't be drawn again")
    for call in [
      Server.teaching.tick(id, [hotel.id_of("Emad")], true),
      Server.teaching.tick(id, [hotel.id_of("Ali")], false),
      Server.teaching.reopen(id),
      Server.teaching.discard(seen),
    ] {
      expect hotel.layla.send(call) fails e and e.message.contains("list is frozen")
    }

    expect hotel.start() == id
    hotel.move(hotel.called(id)[0], none)
    easier = topics.Details { ..fire_details, checklist: "Smile", failure_limit: 2 }
    _ = hotel.manager.send(Server.topics.update(hotel.fire, Edit.of(fire_details, easier)))
    kill()
    start([])
    expect hotel.page(id) == before
  })
}

test "a worker can't get out of a draw by changing crew" with test_tabs {
  play(() => {
    hotel = open_hotel()
    _ = hotel.drawn(everyone)
    hotel.move("Ali", hotel.lobby)
    id = hotel.rashid.send(Server.teaching.start(hotel.lobby, hotel.fire))
    expect hotel.rashid.send(Server.teaching.tick(id, [hotel.id_of("Ali")], true)) fails e
      and e.message == "Ali is waiting for another crew's check on this topic."
    tab = hotel.rashid.open_tab("/lessons/{id}")
    expect tab.is_disabled("Ali") and tab.is_visible("No. 1 · In another crew's check")
  })
}

test "of two managers who draw while the leader reopens the list, just one gets their way" {
  play(() => {
    hotel = open_hotel()
    id = hotel.ready(everyone)
    people = [copy hotel.manager, invited("noor", :manager).0, copy hotel.layla]
    drawing = Server.checking.draw(hotel.seen(id))
    presses = [copy drawing, drawing, Server.teaching.reopen(id)]
    simulate(only: [], () => {
      replies = tasks.map_index(3, i => people[i].post_call(presses[i]))
      expect replies.count(reply => reply.status() == 200) == 1
      expect hotel.page(id).stage == if replies[2].status() == 200 { :teaching } else { :checking }
    })
  })
}

test "a worker who is moved during the draw is either frozen on the list, or off it first" {
  play(() => {
    hotel = open_hotel()
    (id, ali) = (hotel.ready(["Ali", "Bilal"]), hotel.id_of("Ali"))
    was = hotel.details_of("Ali")
    drawing = Server.checking.draw(hotel.seen(id))
    moving =
      Server.workers.update(ali, Edit.of(was, workers.Details { ..was, crew_id: hotel.lobby }))
    simulate(only: [], () => {
      replies = tasks.map_index(2, i => if i == 0 {
        hotel.manager.post_call(drawing)
      } else {
        hotel.manager.post_call(moving)
      })

      expect replies[1].status() == 200
      if replies[0].status() == 200 {
        expect hotel.called(id).sorted() == ["Ali", "Bilal"]
      } else {
        expect hotel.page(id).stage is :ready
          and hotel.page(id).attendance.attendees == [hotel.id_of("Bilal")]
      }
    })
  })
}

test "a draw whose reply is lost is sent again, and gives the same names" with test_tabs {
  play(() => {
    hotel = open_hotel()
    id = hotel.ready(everyone)
    tab = hotel.manager.open_tab("/lessons/{id}")
    tab.set_network(:lost_reply(1))
    tab.click("Draw the names")
    first = hotel.called(id)
    wait(45s)
    expect tab.texts(css(".called b")) == first and not tab.has_text(css("body"), "already")
  })
}

test "a leader who becomes a manager can't check the lesson that they declared ready" {
  play(() => {
    hotel = open_hotel()
    id = hotel.ready(everyone)
    hotel.manager.send(Server.people.set_role(id_of(hotel.manager, "layla"), :manager))
    expect not hotel.layla.send(Server.lesson_page.show(id)).may_check
    expect hotel.layla.send(Server.checking.draw(hotel.seen(id))) fails e
      and e.message.contains("another manager")
  })
}

test "a promoted leader can't check their lesson after the next leader has declared it again" {
  play(() => {
    hotel = open_hotel()
    id = hotel.ready(everyone)
    hotel.manager.send(Server.people.set_role(id_of(hotel.manager, "layla"), :manager))
    was = crews.Details { name: "Tower" }
    handover = Edit.of(was, crews.Details { ..was, leader_id: id_of(hotel.manager, "rashid") })
    _ = hotel.layla.send(Server.crews.update(hotel.tower, handover))
    hotel.rashid.send(Server.teaching.reopen(id))
    hotel.rashid.send(Server.teaching.declare_ready(hotel.seen(id)))

    drawing = Server.checking.draw(hotel.seen(id))
    expect hotel.layla.send(drawing) fails e and e.message.contains("another manager")
    expect hotel.manager.send(drawing) succeeds
  })
}
