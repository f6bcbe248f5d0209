import tasks
import test_tabs { BrowserTab, css }
import server/scenarios { kill, wait }
import ./checking
import ./hotel { everyone, fire_details, Hotel, open_hotel, Setting }
import ./lesson { checked }
import ./main { play }
import ./people { invited }
import ./request_cost
import ./saved_rows
import ./statuses
import ./topics
import ./workers

with scenarios

test "the overview and each lesson name their season, which a manager can rename" with test_tabs {
  play(() => {
    hotel = open_hotel()
    id = hotel.ticked(["Ali"])
    tab = hotel.manager.open_tab("/")
    expect tab.texts(css(".season")) == ["First season"]
    tab.click("Seasons")
    tab.click("Rename First season")
    tab.type("Name", "x".repeat(101))
    tab.click("Save")
    expect tab.is_visible("Enter a name of up to 100 characters.")
    tab.type("Name", "Hajj 1447")
    tab.click("Save")
    expect tab.texts(css(".seasons bdi")) == ["Hajj 1447"]

    leader = hotel.layla.open_tab("/")
    expect leader.texts(css(".season")) == ["Hajj 1447"] and not leader.is_visible("Seasons")
    leader.visit("/crews/{hotel.tower}")
    expect leader.texts(css(".lessons small bdi")) == ["Hajj 1447"]
    leader.visit("/lessons/{id}")
    expect leader.is_visible("Tower · Lesson 1 · Hajj 1447")
  })
}

test "only a manager renames a season, and only one that exists" {
  play(() => {
    hotel = open_hotel()
    change = Edit.of(Name("First season"), Name("FIRST SEASON"))
    expect hotel.layla.send(Server.seasons.rename(0, change)) fails e and e.kind is :forbidden
    expect hotel.manager.send(Server.seasons.rename(each(-1, 1), change)) fails e
      and e.kind is :not_found
    expect hotel.manager.send(Server.seasons.rename(0, change)) == "FIRST SEASON"
  })
}

// An earlier release saved neither field, so its data is read with their defaults.
test "records from before there were seasons belong to First season, which is the current one" {
  (db, lesson) = (State {}, checked([]))
  expect lesson.season == db.current_season()
  expect access.season(db, lesson.season).name == "First season"
}

// ## Starting one

// Tower has been cleared on Fire and on Linen, but Bilal failed Fire.
pub data Past { hotel: Hotel, linen: Text, fire_lesson: Text }

pub fn first_season() -> Past {
  hotel = open_hotel()
  linen = hotel.manager.send(Server.topics.add(topics.Details { ..fire_details, title: "Linen" }))
  _ = hotel.tower_on(linen).checked(everyone, [:passed, :passed, :passed])

  // Nobody can choose who is drawn, so whoever is called first swaps places with Bilal on the
  // roster.
  fire_lesson = hotel.drawn(everyone)
  swap_with_bilal(hotel, hotel.called(fire_lesson)[0])
  hotel.record(fire_lesson, [:failed, :passed, :passed])
  hotel.sign_off(fire_lesson)
  Past { hotel, linen, fire_lesson }
}

fn swap_with_bilal(hotel: Hotel, name: Str) {
  if name == "Bilal" { return }
  (own, bilals) = (hotel.details_of(name), hotel.details_of("Bilal"))
  hotel.edit_worker("Bilal", was => workers.Details { ..was, name: "Spare", staff_number: "0" })
  hotel.edit_worker(name, _ => bilals)
  hotel.edit_worker("Spare", _ => own)
}

fn names(hotel: Hotel) -> List<Text> {
  hotel.manager.send(Server.seasons.list()).map(it => it.name)
}

test "a new season lapses the clearances that it doesn't keep, and failures stay" {
  play(() => {
    Past { hotel, linen, .. } = first_season()
    expect hotel.start_season("Hajj 1448", [linen])
      == Effects { lapsed: 4, failures: 1, discarded: 0, leaving: 0 }
    if each(false, true) {
      kill()
      scenarios.start([])
    }

    expect names(hotel) == ["Hajj 1448", "First season"]
    expect hotel.statuses("Ali") == [:due_again, :cleared]
    expect hotel.statuses("Bilal") == [:failed, :cleared]
    expect hotel.layla.send(Server.statuses.of_worker(hotel.id_of("Bilal")))[0].failure?.missed
      == ["Alarm"]
    expect hotel.layla.send(Server.workers.list()).all(it => it.readiness is not :fully_cleared)
  })
}

test "a clearance lapses on a retired topic and for someone who has left, and isn't brought back" {
  play(() => {
    Past { hotel, linen, .. } = first_season()
    hotel.manager.send(Server.topics.set_retired(linen, true))
    hotel.move("Ali", none)
    expect hotel.start_season("Second", [copy hotel.fire]).lapsed == 5
    expect hotel.start_season("Third", [copy hotel.fire, copy linen]).lapsed == 0
    hotel.manager.send(Server.topics.set_retired(linen, false))
    expect hotel.statuses(each("Ali", "Citra")) == [:cleared, :due_again]
  })
}

test "a season waits for every check that's drawn, and discards the lessons that aren't" {
  play(() => {
    Past { hotel, linen, .. } = first_season()
    three: List<Text> = ["Farid", "Gita", "Hasan"]
    _ = hotel.paste(hotel.lobby, "6, Farid\n7, Gita\n8, Hasan")
    plan = hotel.plan("Hajj 1448", [linen])
    ready = hotel.lobby_on(linen).ready(three)
    (left_open, told) =
      (hotel.seen(ready), Seen.of(hotel.manager.send(Server.seasons.preview(plan))))
    drawn = hotel.lobby_on(hotel.fire).drawn(three)

    refusal = "Sign off the checks that have been drawn first: Lobby (Fire)."
    expect hotel.manager.send(Server.seasons.preview(plan)) fails e and e.message == refusal
    expect hotel.manager.send(Server.seasons.start(plan, told)) fails e and e.message == refusal
    expect names(hotel) == ["First season"] and hotel.statuses("Ali") == [:cleared, :cleared]
    expect hotel.page(ready).stage is :ready and hotel.page(drawn).stage is :checking

    hotel.record(drawn, [:passed, :passed, :passed])
    hotel.sign_off(drawn)
    expect hotel.start_season("Hajj 1448", [linen])
      == Effects { lapsed: 7, failures: 1, discarded: 1, leaving: 0 }
    expect hotel.manager.send(Server.checking.draw(left_open)) fails e
      and e.message.contains("discarded")
    for name in three { expect hotel.statuses(name) == [:due_again, :not_taught] }
  })
}

test "a start needs a manager, a new name, real topics, and the figures that she was shown" {
  play(() => {
    Past { hotel, linen, .. } = first_season()
    _ = hotel.start_season("Hajj 1448", [copy linen])
    expect hotel.start_season(each("hajj 1448", "FIRST SEASON"), []) fails e
      and e.message.contains("already a season")
    expect hotel.manager.send(
      Server.seasons.rename(0, Edit.of("First season", "HAJJ 1448"))
    ) fails e and e.message.contains("already a season")
    expect hotel.start_season("Umrah", ["nothing"]) fails e and e.kind is :not_found

    plan = hotel.plan("Umrah", [])
    starting = Server.seasons.start(plan, Seen.of(hotel.manager.send(Server.seasons.preview(plan))))
    for person in [copy hotel.layla, hotel.worker("Ali")] {
      expect person.send(Server.seasons.preview(plan)) fails e and e.kind is :forbidden
      expect person.send(starting) fails e and e.kind is :forbidden
    }

    _ = hotel.ticked(["Citra"])
    expect hotel.manager.send(starting) fails e
      and e.message.starts_with("Those figures have changed")
    expect names(hotel) == ["Hajj 1448", "First season"]
  })
}

test "of two managers who start a season at once, just one does" {
  play(() => {
    Past { hotel, linen, .. } = first_season()
    _ = hotel.start_season("Hajj 1448", [copy linen])
    managers = [copy hotel.manager, invited("noor", :manager).0]
    plans =
      [Name("Umrah"), Name("Ramadan")].map(name => hotel.plan(name, [copy hotel.fire, copy linen]))
    told = Seen.of(hotel.manager.send(Server.seasons.preview(plans[0])))
    simulate(only: [], () => {
      replies = tasks.map_index(2, i => managers[i].post_call(Server.seasons.start(plans[i], told)))
      expect replies.count(reply => reply.status() == 200) == 1
      winner = replies.find_where(reply => reply.status() == 200) else panic("one did")
      expect names(hotel) == [Text(plans[winner].name), "Hajj 1448", "First season"]
      expect hotel.statuses("Ali") == [:due_again, :cleared]
    })
  })
}

test "a draw that races a start is either kept, or refused" {
  play(() => {
    hotel = open_hotel()
    (id, plan) = (hotel.ready(everyone), hotel.plan("Hajj 1448", []))
    starting = Server.seasons.start(plan, Seen.of(hotel.manager.send(Server.seasons.preview(plan))))
    presses = [Server.checking.draw(hotel.seen(id)), starting]
    simulate(only: [], () => {
      replies = tasks.map_index(2, i => hotel.manager.post_call(presses[i]))
      expect replies.count(reply => reply.status() == 200) == 1
      if replies[0].status() == 200 {
        expect hotel.page(id).stage is :checking and names(hotel).size == 1
      } else {
        expect hotel.page(id) fails e and e.kind is :not_found
      }
    })
  })
}

test "a start is saved whole or not at all, even if the server crashes or its disk fails" {
  play(() => {
    hotel = open_hotel()
    _ = hotel.checked(["Ali", "Bilal"], [:passed, :passed])
    _ = hotel.ticked(["Citra"])
    plan = hotel.plan("Hajj 1448", [], workers_leave: true)
    starting = Server.seasons.start(plan, Seen.of(hotel.manager.send(Server.seasons.preview(plan))))
    _ = simulate(() => hotel.manager.post_call(starting))

    left_to_do =
      hotel.manager.send(Server.seasons.preview(hotel.plan("Umrah", [], workers_leave: true)))
    expect (names(hotel).size, left_to_do) is (
      1,
      Effects { lapsed: 2, failures: 0, discarded: 1, leaving: 5 },
    ) | (2, Effects { lapsed: 0, failures: 0, discarded: 0, leaving: 0 })
  })
}

test "a start and its rules are no more work for there being earlier seasons" {
  request_cost.check_change_ignores_past((db, tx) => {
    plan = Plan {
      opened_in: db.current_season(),
      name: "Next",
      kept_topics: Set(),
      workers_leave: true,
    }

    told = effects(db, saved_rows.manager(), plan)
    expect told is Effects { lapsed: 8, discarded: 0, leaving: 5, .. }
    begin_season(edit db, tx, plan, Seen.of(told))
  })
}

// ## Through the page

fn open_form(hotel: Hotel, name: Str) -> BrowserTab {
  tab = hotel.manager.open_tab("/seasons")
  tab.click("Start a new season")
  tab.type("Name", name)
  tab
}

fn asks(tab: BrowserTab, figures: Str) -> Bool { tab.has_text(css("dialog.confirm"), figures) }

test "the manager makes her choices, sees what they'll do, and confirms" with test_tabs {
  play(() => {
    Past { hotel, .. } = first_season()
    tab = open_form(hotel, "Hajj 1448")
    tab.click("Continue")
    expect not tab.is_visible("Start the season") and tab.count(css(".field-error")) == 1

    tab.click("Are marked as having left")
    tab.click("Continue")
    expect asks(
      tab,
      "9 clearances will lapse. 1 failure will stay. 0 lessons will be discarded. 5 workers will leave.",
    )
    tab.press("escape")
    expect names(hotel) == ["First season"]

    tab.click("Linen")
    tab.click("Stay in their crews")
    tab.click("Continue")
    expect asks(
      tab,
      "4 clearances will lapse. 1 failure will stay. 0 lessons will be discarded. 0 workers will leave.",
    )
    tab.click("Start the season")
    expect tab.texts(css(".seasons bdi")) == ["Hajj 1448", "First season"]
    expect tab.texts(css(".seasons li:has(.badge) bdi")) == ["Hajj 1448"]
    expect hotel.statuses("Ali") == [:due_again, :cleared]

    tab.click("Start a new season")
    expect not tab.is_checked("Linen")
  })
}

test "the form says why a season can't start, and offers retired topics" with test_tabs {
  play(() => {
    hotel = open_hotel()
    _ = hotel.drawn(everyone)
    hotel.manager.send(Server.topics.set_retired(hotel.fire, true))
    tab = open_form(hotel, "first season")
    tab.click("Fire (retired)")
    tab.click("Stay in their crews")
    tab.click("Continue")
    expect tab.is_visible("There's already a season with that name.")
    tab.type("Name", "Hajj 1448")
    tab.click("Continue")
    expect tab.is_visible("Sign off the checks that have been drawn first: Tower (Fire).")
  })
}

test "a form that was opened in an earlier season can't start one, however often it's sent"
    with test_tabs {
  play(() => {
    hotel = open_hotel()
    tab = open_form(hotel, "Umrah")
    tab.click("Stay in their crews")
    is_being_asked = each(false, true)
    if is_being_asked { tab.click("Continue") }
    _ = hotel.start_season("Hajj 1448", [])
    wait(15s)
    if is_being_asked { tab.click("Start the season") }
    for _ in 0..2 {
      tab.click("Continue")
      expect tab.is_visible("Another season has been started since this form was opened.")
    }

    expect names(hotel) == ["Hajj 1448", "First season"]
  })
}

test "if the figures change while she's being asked, she's shown the new ones" with test_tabs {
  play(() => {
    hotel = open_hotel()
    tab = open_form(hotel, "Hajj 1448")
    tab.click("Stay in their crews")
    tab.click("Continue")
    _ = hotel.ticked(["Ali"])
    tab.click("Start the season")
    expect tab.has_text(css("body"), "Those figures have changed") and names(hotel).size == 1
    tab.click("Continue")
    expect asks(tab, "1 lesson will be discarded.")
    tab.set_network(each(:ok, :lost_reply(1)))
    tab.click("Start the season")
    wait(1m)
    expect names(hotel) == ["Hajj 1448", "First season"] and tab.count(css("dialog")) == 0
  })
}
