import calls { Seen }
import test_tabs { css }
import server/scenarios { wait }
import ./checking
import ./hotel { everyone, fire_details, Hotel, open_hotel, Setting }
import ./lesson { checked, signed, SignOff, stamp, with_rechecks }
import ./main { play }
import ./request_cost
import ./saved_rows
import ./seasons { first_season, Past }
import ./state { Name }
import ./teach_again { SentBack }
import ./topics

with scenarios

test "the report puts the topic that keeps failing first, with what was missed" with test_tabs {
  play(() => {
    hotel = open_hotel()
    _ = hotel.checked(["Ali"], [:failed])

    beds = hotel.tower_on(hotel.manager.send(Server.topics.add(topics.Details {
      ..fire_details,
      title: "Beds",
    })))

    _ = beds.checked(["Ali", "Bilal", "Citra"], [:passed, :failed, :no_show])
    wait(1h)
    id = beds.drawn(["Dewi"])
    both = Finding { outcome: :failed, missed: ["Exits", "Alarm"] }
    hotel.manager.send(Server.checking.record(Seen.of(hotel.slots(id)[0]), both))
    hotel.sign_off(id)
    wait(1h)
    _ = beds.checked(["Emad"], [:passed])

    // This one isn't signed off, so it doesn't count.
    beds.record(beds.drawn(["Ali"]), [:failed])

    tab = hotel.manager.open_tab("/failures")
    expect tab.texts(css(".report h2")) == ["Beds", "Fire"]
    expect tab.texts(css(".flagged h2")) == ["Beds"]
    expect tab.texts(css(".report dd")) == ["2 of 3", "2 of 4", "1", "1 of 1", "1 of 1", "0"]
    expect tab.texts(css(".flagged .missed bdi")) == ["Alarm", "Exits"]
    expect tab.texts(css(".flagged .missed b")) == ["2", "1"]
    expect (tab.attribute(css(".flagged .missed:last-child .bar > div"), "style") else "").contains(
      "50%"
    )
    expect tab.has_text(css(".flagged h3:has(+ .checks)"), "red sent it back")
    expect tab.count(css(".flagged .checks .sent-back")) == 2
    expect tab.name_of(css(".flagged .checks li:last-child a")) == "Tower, cleared on Mar 1"
  })
}

test "topics that aren't flagged go by how often they send a crew back, then by who failed" {
  play(() => {
    hotel = open_hotel()
    _ = hotel.checked(everyone, [:passed, :passed, :passed])
    for (title, outcomes) in [
      ("Beds", [Outcome.passed, :passed, :failed]),
      ("Keys", [Outcome.no_show, :no_show, :passed]),
    ] {
      id = hotel.manager.send(Server.topics.add(topics.Details {
        ..fire_details,
        title: Name(title),
      }))

      _ = hotel.tower_on(id).checked(everyone, outcomes)
    }

    expect hotel.manager.send(Server.failures.report()).map(it => it.title)
      == ["Keys", "Beds", "Fire"]
  })
}

test "the report is only for managers, and leaves out what's unchecked or retired" with test_tabs {
  play(() => {
    hotel = open_hotel()
    expect hotel.manager.open_tab("/failures").is_visible("This fills in as you sign off checks.")
    _ = hotel.checked(["Ali"], [:failed])
    expect hotel.layla.send(Server.failures.report()) fails e and e.kind is :forbidden
    hotel.manager.send(Server.topics.set_retired(hotel.fire, true))
    expect hotel.manager.send(Server.failures.report()).is_empty()
  })
}

test "a topic's checks are in the order that they were signed off" {
  play(() => {
    hotel = open_hotel()
    hotel.move("Emad", hotel.lobby)
    lobby = hotel.lobby_on(hotel.fire)
    _ = hotel.start()
    _ = lobby.checked(["Emad"], [:passed])
    wait(1h)
    _ = hotel.checked(["Ali"], [:passed])
    expect hotel.manager.send(Server.failures.report())[0].checks.map(it => it.crew)
      == ["Lobby", "Tower"]
  })
}

// ## Workers who failed

fn figures(hotel: Hotel, query: Str = "") -> List<Text> {
  hotel.manager.open_tab("/failures{query}").texts(css(".report dd"))
}

test "a worker is counted once, but their absences and missed points each time" with test_tabs {
  play(() => {
    hotel = open_hotel()
    for outcome in [Outcome.failed, :no_show, :failed, :no_show, :failed] {
      _ = hotel.checked(["Ali"], [outcome])
    }

    expect figures(hotel) == ["1 of 1", "1 of 1", "2"]
    tab = hotel.manager.open_tab("/failures")
    expect tab.texts(css(".missed b")) == ["3"]
    expect (tab.attribute(css(".missed .bar > div"), "style") else "").contains("100%")
  })
}

test "the four points that were missed most are shown, each with its share of the failures"
    with test_tabs {
  play(() => {
    hotel = open_hotel()
    points: List<Text> = ["A", "B", "C", "D", "E"]
    linen = hotel.tower_on(hotel.manager.send(Server.topics.add(topics.Details {
      ..fire_details,
      title: "Linen",
      checklist: points.join("\n"),
    })))

    for count in reverse 1..=5 {
      id = linen.drawn(["Ali"])
      failure = Finding { outcome: :failed, missed: points[..count] }
      hotel.manager.send(Server.checking.record(Seen.of(hotel.slots(id)[0]), failure))
      hotel.sign_off(id)
    }

    tab = hotel.manager.open_tab("/failures")
    expect figures(hotel) == ["1 of 1", "1 of 1", "0"] and not tab.is_visible("Keeps failing")
    expect tab.texts(css(".missed bdi")) == points[..4]
    expect tab.texts(css(".missed b")) == ["5", "4", "3", "2"]
    for i, width in [100, 80, 60, 40] {
      bar = css(".missed:nth-of-type({i + 1}) .bar > div")
      expect (tab.attribute(bar, "style") else "").contains("{width}%")
    }
  })
}

test "someone who failed still counts once they've passed, and from a later season" with test_tabs {
  play(() => {
    SentBack { hotel, failed, passed, undrawn, .. } = teach_again.sent_back()
    _ = hotel.checked(failed[..1], [:failed])
    _ = hotel.checked([passed], [:passed])
    _ = hotel.checked(undrawn, [:passed, :passed])
    expect figures(hotel) == ["1 of 3", "2 of 5", "0"]
    _ = hotel.checked(failed[..1], [:passed])
    expect figures(hotel) == ["1 of 3", "2 of 5", "0"]
    _ = hotel.start_season("Hajj 1448", [])
    expect figures(hotel, "?season=0") == ["1 of 3", "2 of 5", "0"]
  })
}

test "one worker's failed rechecks don't move a topic up the report" {
  play(() => {
    hotel = open_hotel()
    _ = hotel.checked(everyone[..3], [:failed, :passed, :passed])
    failed = everyone[..3].filter(name => not hotel.cleared().has(name))
    for _ in 0..2 { _ = hotel.checked(failed, [:failed]) }
    beds = hotel.manager.send(Server.topics.add(topics.Details { ..fire_details, title: "Beds" }))
    _ = hotel.tower_on(beds).checked(everyone[..2], [:failed, :passed])
    expect hotel.manager.send(Server.failures.report()).map(it => it.title) == ["Beds", "Fire"]
  })
}

// ## The flag

test "absences send a crew back, but only failures flag the topic" with test_tabs {
  play(() => {
    hotel = open_hotel()
    linen = hotel.manager.send(Server.topics.add(topics.Details {
      ..fire_details,
      title: "Linen",
      failure_limit: 0,
    }))

    _ = hotel.paste(hotel.lobby, "6, Farid\n7, Gita\n8, Hasan")
    (tower, lobby) = (hotel.tower_on(linen), hotel.lobby_on(linen))
    failures = each(0, 1, 2)
    _ = tower.checked(everyone, [:no_show, :passed, if failures > 0 { :failed } else { :passed }])
    _ = lobby.checked(
      ["Farid", "Gita", "Hasan"],
      [:no_show, :passed, if failures > 1 { :failed } else { :passed }],
    )

    expect figures(hotel) == ["2 of 2", "{failures} of 4", "2"]
    tab = hotel.manager.open_tab("/failures")
    expect tab.is_visible("Keeps failing") == (failures == 2)
    expect tab.has_text(css("hgroup"), "counted toward its limit was tested and failed")
  })
}

// ## Seasons

test "the report opens on the current season, and offers each earlier one" with test_tabs {
  play(() => {
    Past { hotel, linen, .. } = first_season()
    _ = hotel.start_season("Hajj 1448", [linen])
    _ = hotel.checked(everyone, [:passed, :passed, :passed, :failed])
    tab = hotel.manager.open_tab("/failures")
    expect tab.texts(css("option")) == ["Hajj 1448", "First season"] and tab.value("Season") == "1"
    expect tab.texts(css(".report h2")) == ["Fire"]
    expect tab.texts(css(".report dd")) == ["0 of 1", "1 of 4", "0"]

    tab.type("Season", "First season")
    if each(false, true) { tab.reload() }
    expect tab.texts(css(".report h2")) == ["Fire", "Linen"] and tab.value("Season") == "0"
    expect tab.texts(css(".report dd")) == ["0 of 1", "1 of 3", "0", "0 of 1", "0 of 3", "0"]
    expect hotel.manager.send(Server.failures.report(each(-1, 2))) fails e and e.kind is :not_found
  })
}

test "a topic that has had only rechecks this season is listed" with test_tabs {
  play(() => {
    Past { hotel, linen, .. } = first_season()
    _ = hotel.start_season("Hajj 1448", [linen])
    _ = hotel.checked(["Bilal"], [:passed])
    tab = hotel.manager.open_tab("/failures")
    expect tab.texts(css(".report h2")) == ["Fire"] and tab.count(css(".checks, .missed")) == 0
    expect tab.texts(css(".report dd")) == ["0 of 0", "0 of 1", "0"]
  })
}

test "a topic keeps failing by one season's checks, and a retired one is in no season's report" {
  play(() => {
    hotel = open_hotel()
    for name in ["Ali", "Bilal"] { _ = hotel.checked([name], [:failed]) }
    _ = hotel.start_season("Hajj 1448", [])
    _ = hotel.checked(["Citra"], [:failed])
    reports = [0, 1].flat_map(season => hotel.manager.send(Server.failures.report(season)))
    expect reports.map(it => (it.keeps_failing, it.missed[0].times)) == [(true, 2), (false, 1)]
    hotel.manager.send(Server.topics.set_retired(hotel.fire, true))
    expect hotel.manager.send(Server.failures.report(each(0, 1))).is_empty()
  })
}

test "a season's report is no more work for there being other seasons" {
  is_first = each(true, false)
  request_cost.check_ignores_past(db => {
    shown = of_season(db, saved_rows.manager(), if is_first { 0 } else { db.current_season() })
    expect shown.map(it => (it.title, it.checks.size)) == [("Beds", 1), ("Fire", 1)]
  })
}

// ## Any checks at all

const trio: List<Text> = ["a", "b", "c"]

// All of the trio are called. This says how each did, and whether it was a recheck. An old one was
// signed off while rechecks still counted toward the limit.
data Sitting { outcomes: [Outcome?; 3], is_recheck: [Bool; 3], is_old: Bool = false }

// Returns none if it couldn't have been signed off.
fn Sitting.lesson(self) -> Lesson? {
  rechecks = [0, 1, 2].filter(i => @is_recheck[i]).map(i => trio[i])
  lesson = with_rechecks(checked(@outcomes), rechecks)
  if not @is_old { return signed(lesson, try lesson.verdict()) }
  Lesson { ..lesson, sign_off: SignOff { verdict: try checked(@outcomes).verdict(), stamp } }
}

fn report_on(sittings: [Sitting]) -> TopicReport {
  db = saved_rows.tower_with([])
  on_topic(db, "fire", "Fire", sittings.filter_map(it => (Text("id"), try it.lesson())))
}

test "the report counts people, however often each was checked" (sittings: List<Sitting>) {
  done = sittings.filter(it => it.lesson() is not none)
  histories = [0, 1, 2].map(i => done.filter_map(it => it.outcomes[i]))
  shown = report_on(done)
  expect shown.tested == histories.count(own => own.has(:passed) or own.has(:failed))
  expect shown.failed == histories.count(own => own.has(:failed))
  expect shown.no_shows == histories.sum(own => own.count(outcome => outcome is :no_show))
}

test "a topic is flagged by the checks that a counted failure sent back" (sittings: List<Sitting>) {
  shown = report_on(sittings)
  if shown.keeps_failing { expect shown.failed > 0 }

  with_verdict = sittings.filter(it => it.lesson()?.stage() is some(:cleared) | some(:sent_back))
  sent_back = sittings.filter(it => it.lesson()?.stage() == :sent_back)
  for_failing = sent_back.count(it => {
    [0, 1, 2].any(i => it.outcomes[i] == :failed and (it.is_old or not it.is_recheck[i]))
  })

  expect (shown.sent_back, shown.checks.size) == (sent_back.size, with_verdict.size)
  expect shown.keeps_failing == (for_failing >= max(2, with_verdict.size.ceil_div(4)))
}

test "a check that absences sent back is among those that the quarter is taken of" {
  failing = Sitting { outcomes: [:failed, :no_show, none], is_recheck: [false; 3] }
  absent = Sitting { ..failing, outcomes: [:no_show, :no_show, none] }
  expect report_on([failing, failing] + List.filled(6, absent)).keeps_failing
  expect not report_on([failing, failing] + List.filled(7, absent)).keeps_failing
}

test "a failed recheck counts for the flag only if it counted toward the limit" {
  is_old = each(false, true)
  sitting = Sitting {
    outcomes: [:no_show, :no_show, :failed],
    is_recheck: [false, false, true],
    is_old,
  }

  expect report_on([sitting, sitting]).keeps_failing == is_old
}
