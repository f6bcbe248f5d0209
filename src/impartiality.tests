// Nobody checks a lesson that they taught or attended.
import calls { Edit, Seen }
import tasks
import test_tabs
import server/scenarios { TestClient, kill, start }
import ./checking
import ./crews
import ./hotel { address_of, Classroom, everyone, Hotel, open_hotel, Setting }
import ./lesson { Finding }
import ./main { play }
import ./people { id_of, invited }
import ./progress
import ./teaching
import ./worker_accounts
import ./lesson_page

with scenarios

// Tries the draw, each result and the sign-off as `person`, and has the hotel's manager do each.
fn expect_barred(hotel: Hotel, person: TestClient, id: Str) {
  drawing = Server.checking.draw(hotel.seen(id))
  expect person.send(drawing) fails e and e.message.contains("another manager has to check it")
  hotel.manager.send(drawing)
  kill()
  start([])
  for slot in hotel.slots(id) {
    recording = Server.checking.record(Seen.of(slot), Finding { outcome: :passed })
    expect person.send(recording) fails e and e.message.contains("another manager has to check it")
    hotel.manager.send(recording)
  }

  signing = Server.checking.sign_off(Seen.of(hotel.check(id).tally))
  expect person.send(signing) fails e and e.message.contains("another manager has to check it")
  hotel.manager.send(signing)
}

fn expect_allowed(hotel: Hotel, person: TestClient, id: Str) {
  person.send(Server.checking.draw(hotel.seen(id)))
  theirs = Classroom { ..hotel.classroom(), manager: person }
  theirs.record(id, hotel.slots(id).map(_ => :passed))
  theirs.sign_off(id)
}

fn hand_tower_to(hotel: Hotel, leader: Str) {
  was = copy hotel.manager.send(Server.progress.of_crew(hotel.tower)).crew.details
  handover = Edit.of(was, crews.Details { ..was, leader_id: id_of(hotel.manager, leader) })
  _ = hotel.manager.send(Server.crews.update(hotel.tower, handover))
}

fn promote(hotel: Hotel, name: Str) {
  hotel.manager.send(Server.people.set_role(id_of(hotel.manager, name), :manager))
}

fn readdress(hotel: Hotel, worker: Str, address: Str) {
  hotel.manager.send(Server.worker_accounts.invite(hotel.id_of(worker), address_of(address)))
}

test "a promoted leader can't check the lesson that they started, but can check a later one" {
  play(() => {
    hotel = open_hotel()
    (omar, _) = invited("omar", :leader)
    _ = hotel.paste(hotel.tower, "6, Farid")
    hand_tower_to(hotel, "omar")
    id = Classroom { ..hotel.classroom(), leader: omar }.ticked(everyone)
    promote(hotel, "omar")
    hand_tower_to(hotel, "layla")
    hotel.layla.send(Server.teaching.declare_ready(hotel.seen(id)))
    expect_barred(hotel, omar, id)
    expect_allowed(hotel, omar, hotel.ready(["Farid"]))
  })
}

test "a manager who attended can't check the lesson once a colleague has changed their address" {
  play(() => {
    hotel = open_hotel()
    (noor, _) = invited("noor", :manager)
    readdress(hotel, "Ali", "noor")
    id = hotel.ticked(everyone)
    _ = hotel.worker("Ali")
    is_unticked = each(false, true)
    if is_unticked {
      hotel.layla.send(Server.teaching.tick(id, [hotel.id_of("Ali")], false))
    }

    hotel.layla.send(Server.teaching.declare_ready(hotel.seen(id)))
    if is_unticked { expect_allowed(hotel, noor, id) } else { expect_barred(hotel, noor, id) }
  })
}

test "unticking a worker and ticking them again doesn't let their earlier account off" {
  play(() => {
    hotel = open_hotel()
    (noor, _) = invited("noor", :manager)
    readdress(hotel, "Ali", "noor")
    id = hotel.ticked(everyone)
    if each(true, false) {
      hotel.layla.send(Server.teaching.tick(id, [hotel.id_of("Ali")], false))
    } else {
      hotel.move("Ali", none)
      hotel.move("Ali", hotel.tower)
    }

    readdress(hotel, "Ali", "ali")
    expect_barred(hotel, noor, hotel.ready(["Ali"]))
  })
}

test "an address that was corrected before the tick doesn't bar its owner" {
  play(() => {
    hotel = open_hotel()
    (noor, _) = invited("noor", :manager)
    readdress(hotel, "Ali", "noor")
    _ = hotel.ticked(["Bilal"])
    readdress(hotel, "Ali", "ali")
    expect_allowed(hotel, noor, hotel.ready(["Ali"]))
  })
}

test "an attendee can't draw at the moment that a colleague changes their address" {
  play(() => {
    hotel = open_hotel()
    (noor, _) = invited("noor", :manager)
    readdress(hotel, "Ali", "noor")
    drawing = Server.checking.draw(hotel.seen(hotel.ready(everyone)))
    inviting = Server.worker_accounts.invite(hotel.id_of("Ali"), address_of("ali"))
    simulate(only: [], () => {
      replies = tasks.map_index(2, i => if i == 0 {
        hotel.manager.post_call(inviting)
      } else {
        noor.post_call(drawing)
      })

      expect replies.map(reply => reply.status()) == [200, 403]
    })
  })
}

test "the lesson's screen tells a manager who took part, and nobody else" with test_tabs {
  play(() => {
    hotel = open_hotel()
    (noor, _) = invited("noor", :manager)
    readdress(hotel, "Ali", "noor")
    id = if each(true, false) { hotel.ready(everyone) } else { hotel.drawn(everyone) }
    readdress(hotel, "Ali", "ali")
    notice = "You took part in this lesson, so another manager has to check it."
    tab = noor.open_tab("/lessons/{id}")
    expect tab.is_visible(notice)
      and not tab.is_visible("Draw the names")
      and not tab.is_visible("Passed")
    for other in [copy hotel.manager, copy hotel.layla] {
      expect not other.open_tab("/lessons/{id}").is_visible(notice)
    }
  })
}

// ## Any history

type Colleague = noor | omar | sara | yusuf
type Place = Int where 0 <= it <= 1

// What a leader does is done by Layla, or else by a manager who leads the crew for just that step.
type Step =
  | tick(Place, is_present: Bool, by: Colleague?)
  | tick_both
  | declare_and_reopen(by: Colleague?)
  | give_account(Place, Colleague)
  | move_and_return(Place)

data History { starter: Colleague?, steps: [Step; 10] }

// The ticket's words, for one lesson. `since_ticked` has everyone who has been ticked for it, with
// each account that they've had since.
data Model {
  owners: Map<Place, Colleague> = Map(),
  teachers: Set<Colleague> = Set(),
  ticked: Set<Place> = Set(),
  since_ticked: Map<Place, Set<Colleague>> = Map(),
}

test "a manager may check a lesson exactly if they had no part in it" (histories: [History; 4]) {
  set_time_limit(2m)
  play(() => {
    hotel = open_hotel()
    managers = Map.of(Colleague.all, person => (person, invited(person.name, :manager).0))
    var model = Model {}
    for history in histories {
      model = Model { owners: model.owners }
      as_leader(hotel, managers, history.starter, led => { _ = led.start() })
      if history.starter is some(person) { model.teachers.add(person) }
      id = hotel.start()
      for step in history.steps {
        model.take_step(hotel, managers, id, step)
        for person, client in managers {
          expect client.send(Server.lesson_page.show(id)).may_check == not model.took_part(person)
        }
      }

      hotel.layla.send(Server.teaching.discard(hotel.seen(id)))
    }
  })
}

fn Model.took_part(self, person: Colleague) -> Bool {
  @teachers.has(person)
    or @since_ticked.any((place, accounts) => @ticked.has(place) and accounts.has(person))
}

fn Model.tick(edit self, place: Place) {
  @ticked.add(place)
  edit accounts = @since_ticked.get_or_insert(place, Set())
  if @owners.get(place) is some(owner) { accounts.add(owner) }
}

fn Model.take_step(
  edit self,
  hotel: Hotel,
  managers: Map<Colleague, TestClient>,
  id: Str,
  step: Step,
) {
  match step {
    :tick(place, is_present, by) => {
      ticking = Server.teaching.tick(id, [hotel.id_of(everyone[place])], is_present)
      as_leader(hotel, managers, by, led => led.leader.send(ticking))
      if by is some(person) and is_present != @ticked.has(place) { @teachers.add(person) }
      if is_present { @tick(place) } else { @ticked.swap_remove(place) }
    }
    :tick_both => {
      hotel.tick(id, everyone[..2])
      @tick(0)
      @tick(1)
    }
    :declare_and_reopen(by) => {
      if @ticked.is_empty() { return }
      as_leader(
        hotel,
        managers,
        by,
        led => led.leader.send(Server.teaching.declare_ready(led.seen(id))),
      )
      hotel.layla.send(Server.teaching.reopen(id))
      if by is some(person) { @teachers.add(person) }
    }
    :give_account(place, person) => {
      if @owners.get(1 - place) == person { return }
      readdress(hotel, everyone[place], person.name)
      @owners[place] = person
      if edit @since_ticked.get(place) is some(accounts) { accounts.add(person) }
    }
    :move_and_return(place) => {
      hotel.move(everyone[place], hotel.lobby)
      hotel.move(everyone[place], hotel.tower)
      @ticked.swap_remove(place)
    }
  }
}

fn as_leader(
  hotel: Hotel,
  managers: Map<Colleague, TestClient>,
  by: Colleague?,
  act: fn(Classroom),
) {
  person = by else return act(hotel.classroom())
  hotel.manager.send(Server.people.set_role(id_of(hotel.manager, person.name), :leader))
  hand_tower_to(hotel, person.name)
  act(Classroom { ..hotel.classroom(), leader: managers[person] })
  promote(hotel, person.name)
  hand_tower_to(hotel, "layla")
}
