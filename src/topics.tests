import test_tabs { css }
import server/scenarios
import ./account { signed_in }
import ./main { play }
import ./people { invited }

with scenarios

test "a leader reads each topic's checklist and plan, but a worker can't" with test_tabs {
  play(() => {
    fire = Details { title: "Fire", checklist: "Exits\nAlarm", sample_size: 4, failure_limit: 1 }
    _ = signed_in("manager").send(Server.topics.add(fire))
    tab = invited("layla", :leader).0.open_tab("/topics")
    expect tab.texts(css(".topic li")) == ["Exits", "Alarm"]
    expect tab.is_visible("4 drawn, 1 may fail") and tab.is_visible("Every crew")
    expect invited("ali").0.send(Server.topics.list()) fails e and e.kind is :forbidden
  })
}

test "a topic needs a title of its own, and a limit that a crew could go over" {
  play(() => {
    manager = signed_in("manager")
    _ = manager.send(Server.topics.add(Details { title: "Fire" }))
    expect manager.send(Server.topics.add(Details { title: " fire" })) fails e
      and e.message.contains("already a topic")
    expect manager.send(Server.topics.add(Details { title: "Lifts", failure_limit: 3 })) fails e
      and e.message.contains("Allow fewer failures")
  })
}

test "a manager adds a topic, is told of a mistake, edits it and retires it" with test_tabs {
  play(() => {
    tab = signed_in("manager").open_tab("/topics")
    expect tab.is_visible("There are no topics yet.")
    tab.click("New topic")
    tab.type("Title", "Beds")
    tab.type("Who needs it", "Housekeeping")
    tab.type("Failures allowed", "3")
    tab.click("Add topic")
    expect tab.has_text(css("dialog"), "Allow fewer failures") and tab.value("Title") == "Beds"
    tab.type("Failures allowed", "0")
    tab.click("Add topic")
    expect tab.is_visible("3 drawn, all must pass") and tab.is_visible("Housekeeping")

    tab.click("Edit Beds")
    tab.type("People to draw", "5")
    tab.click("Save")
    expect tab.is_visible("5 drawn, all must pass")
    tab.click("Retire Beds")
    expect tab.is_visible("Retired")
  })
}

test "an edit from a screen that's out of date doesn't undo another" {
  play(() => {
    (manager, fire) = (signed_in("manager"), Details { title: "Fire" })
    id = manager.send(Server.topics.add(fire))
    _ = manager.send(Server.topics.update(id, Edit.of(fire, Details { ..fire, sample_size: 5 })))
    late = Edit.of(fire, Details { ..fire, title: "Fire drill" })
    expect manager.send(Server.topics.update(id, late)) fails e and e.code == "changed_elsewhere"
  })
}

test "editing a topic can't take another's title, or bring it out of retirement" {
  play(() => {
    (manager, fire) = (signed_in("manager"), Details { title: "Fire" })
    id = manager.send(Server.topics.add(fire))
    _ = manager.send(Server.topics.add(Details { title: "Beds" }))
    manager.send(Server.topics.set_retired(id, true))
    expect manager.send(Server.topics.update(id, Edit.of(fire, Details { title: "BEDS" }))) fails e
      and e.message.contains("already a topic")
    _ = manager.send(Server.topics.update(id, Edit.of(fire, Details { title: "FIRE" })))
    expect manager.send(Server.topics.list()).map(it => (it.details.title, it.is_retired))
      == [("FIRE", true), ("Beds", false)]
  })
}
