// Nobody checks a lesson that they taught or attended.
import calls { Edit, Seen }
import server/scenarios { TestClient, kill, start }
import ./checking
import ./crews
import ./hotel { address_of, everyone, Hotel, open_hotel }
import ./lesson { Finding }
import ./main { play }
import ./people { id_of, invited }
import ./progress
import ./teaching
import ./worker_accounts
import ./workers

with scenarios

// Tries the draw, each result and the sign-off as `person`, and has the hotel's manager do each.
fn expect_barred(hotel: Hotel, person: TestClient, id: Str) {
  drawing = Server.checking.draw(hotel.seen(id))
  expect person.send(drawing) fails e and e.message.contains("another manager has to check it")
  hotel.manager.send(drawing)
  kill()
  start([])
  for slot in hotel.slots(id) {
    recording = Server.checking.record(Seen.of(slot), Finding { outcome: :passed })
    expect person.send(recording) fails e and e.message.contains("another manager has to check it")
    hotel.manager.send(recording)
  }

  signing = Server.checking.sign_off(Seen.of(hotel.check(id).tally))
  expect person.send(signing) fails e and e.message.contains("another manager has to check it")
  hotel.manager.send(signing)
}

fn expect_allowed(hotel: Hotel, person: TestClient, id: Str) {
  person.send(Server.checking.draw(hotel.seen(id)))
  theirs = Hotel { ..hotel, manager: person }
  theirs.record(id, hotel.slots(id).map(_ => :passed))
  theirs.sign_off(id)
}

fn hand_tower_to(hotel: Hotel, leader: Str) {
  was = copy hotel.manager.send(Server.progress.of_crew(hotel.tower)).crew.details
  handover = Edit.of(was, crews.Details { ..was, leader_id: id_of(hotel.manager, leader) })
  _ = hotel.manager.send(Server.crews.update(hotel.tower, handover))
}

fn promote(hotel: Hotel, name: Str) {
  hotel.manager.send(Server.people.set_role(id_of(hotel.manager, name), :manager))
}

fn readdress(hotel: Hotel, worker: Str, address: Str) {
  hotel.manager.send(Server.worker_accounts.invite(hotel.id_of(worker), address_of(address)))
}

test "a promoted leader can't check the lesson that they started, but can check a later one" {
  play(() => {
    hotel = open_hotel()
    (omar, _) = invited("omar", :leader)
    _ = hotel.manager.send(Server.workers.add(hotel.tower, "6, Farid"))
    hand_tower_to(hotel, "omar")
    id = Hotel { ..hotel, layla: omar }.ticked(everyone)
    promote(hotel, "omar")
    hand_tower_to(hotel, "layla")
    hotel.layla.send(Server.teaching.declare_ready(hotel.seen(id)))
    expect_barred(hotel, omar, id)
    expect_allowed(hotel, omar, hotel.ready(["Farid"]))
  })
}

test "a manager who attended can't check the lesson once a colleague has changed their address" {
  play(() => {
    hotel = open_hotel()
    (noor, _) = invited("noor", :manager)
    readdress(hotel, "Ali", "noor")
    id = hotel.ticked(everyone)
    _ = hotel.worker("Ali")
    is_unticked = each(false, true)
    if is_unticked {
      hotel.layla.send(Server.teaching.tick(id, [hotel.id_of("Ali")], false))
    }

    hotel.layla.send(Server.teaching.declare_ready(hotel.seen(id)))
    if is_unticked { expect_allowed(hotel, noor, id) } else { expect_barred(hotel, noor, id) }
  })
}
