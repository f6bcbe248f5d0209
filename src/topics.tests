import test_tabs { css }
import server/scenarios
import ./account { signed_in }
import ./main { play }
import ./people { invited }

with scenarios

test "a leader reads each topic's checklist and plan, but a worker can't" with test_tabs {
  play(() => {
    fire = Details { title: "Fire", checklist: "Exits\nAlarm", sample_size: 4, failure_limit: 1 }
    _ = signed_in("manager").send(Server.topics.add(fire))
    tab = invited("layla", :leader).0.open_tab("/topics")
    expect tab.texts(css(".topic li")) == ["Exits", "Alarm"]
    expect tab.is_visible("4 drawn, 1 may fail") and tab.is_visible("Every crew")
    expect invited("ali").0.send(Server.topics.list()) fails e and e.kind is :forbidden
  })
}

test "a topic needs a title of its own, and a limit that a crew could go over" {
  play(() => {
    manager = signed_in("manager")
    _ = manager.send(Server.topics.add(Details { title: "Fire" }))
    expect manager.send(Server.topics.add(Details { title: " fire" })) fails e
      and e.message.contains("already a topic")
    expect manager.send(Server.topics.add(Details { title: "Lifts", failure_limit: 3 })) fails e
      and e.message.contains("Allow fewer failures")
  })
}
