import test_tabs { css }
import server/scenarios
import ./account { signed_in }
import ./main { play }
import ./people { id_of, invited }
import ./progress

with scenarios

test "a manager adds a crew and gives it a leader, who sees only that one" with test_tabs {
  play(() => {
    (manager, (layla, _)) = (signed_in("manager"), invited("layla", :leader))
    other = manager.send(Server.crews.add(Details { name: "Lobby" }))
    tab = manager.open_tab("/crews")
    tab.click("New crew")
    tab.type("Name", "Tower A")
    tab.click("Add crew")
    expect tab.is_visible("Housekeeping · No leader yet")
    tab.click("Edit crew")
    tab.type("Crew leader", "layla")
    tab.click("Save")
    expect tab.is_visible("Housekeeping · Led by layla")

    expect layla.open_tab("/crews").texts(css(".crew h2")) == ["Tower A"]
    expect layla.send(Server.progress.of_crew(other)) fails e and e.kind is :not_found
  })
}

test "a crew needs a name of its own, and only a crew leader can lead it" {
  play(() => {
    (manager, (_, worker_id)) = (signed_in("manager"), invited("ali"))
    _ = manager.send(Server.crews.add(Details { name: "Lobby" }))
    expect manager.send(Server.crews.add(Details { name: "LOBBY" })) fails e
      and e.message.contains("already a crew")
    expect manager.send(Server.crews.add(Details { name: "Roof", leader_id: worker_id })) fails e
      and e.message.contains("isn't a crew leader")
  })
}

test "a leader who is given another role or is disabled no longer leads their crew" {
  play(() => {
    (manager, (_, id)) = (signed_in("manager"), invited("layla", :leader))
    crew = manager.send(Server.crews.add(Details { name: "Lobby", leader_id: id }))
    manager.send(Server.people.set_role(id, :leader))
    expect manager.send(Server.progress.of_crew(crew)).crew.leader == "layla"
    manager.send(
      each(
        Server.people.set_role(id, :worker),
        Server.people.set_role(id, :manager),
        Server.people.set_disabled(id, true),
      )
    )
    expect manager.send(Server.progress.of_crew(crew)).crew.leader is none
  })
}

test "a crew loses a leader whose invitation is withdrawn" {
  play(() => {
    manager = signed_in("manager")
    manager.send(Server.people.invite("Layla", "layla@example.com", :leader))
    id = id_of(manager, "layla")
    crew = manager.send(Server.crews.add(Details { name: "Lobby", leader_id: id }))
    manager.send(Server.people.withdraw(id))
    expect manager.send(Server.progress.of_crew(crew)).crew.leader is none
  })
}

test "a leader who is invited again in another role no longer leads their crew" {
  play(() => {
    manager = signed_in("manager")
    manager.send(Server.people.invite("Layla", "layla@example.com", :leader))
    details = Details { name: "Lobby", leader_id: id_of(manager, "layla") }
    crew = manager.send(Server.crews.add(details))
    manager.send(Server.people.invite("Layla", "layla@example.com", :leader))
    expect manager.send(Server.progress.of_crew(crew)).crew.leader == "Layla"
    manager.send(Server.people.invite("Layla", "layla@example.com", each(:worker, :manager)))
    expect manager.send(Server.progress.of_crew(crew)).crew.leader is none
  })
}

test "editing a crew can't take another's name, give it a disabled leader, or undo another edit" {
  play(() => {
    (manager, (_, leader_id), lobby) =
      (signed_in("manager"), invited("layla", :leader), Details { name: "Lobby" })
    id = manager.send(Server.crews.add(lobby))
    _ = manager.send(Server.crews.add(Details { name: "Roof" }))
    expect manager.send(Server.crews.update(id, Edit.of(lobby, Details { name: "roof" }))) fails e
      and e.message.contains("already a crew")

    assigning = Server.crews.update(id, Edit.of(lobby, Details { ..lobby, leader_id }))
    manager.send(Server.people.set_disabled(leader_id, true))
    expect manager.send(assigning) fails e and e.message.contains("isn't a crew leader")
    manager.send(Server.people.set_disabled(leader_id, false))
    expect manager.send(assigning).leader_id == leader_id

    expect manager.send(Server.crews.update(id, Edit.of(lobby, Details { name: "Hall" }))) fails e
      and e.code == "changed_elsewhere"
  })
}
