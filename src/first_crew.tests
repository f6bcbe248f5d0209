// The example in README.md, step by step. Change them together.
import test_tabs { css, open_tab }
import server/scenarios { checkpoint }
import ./account { mailed_code, sign_in_by_form }
import ./hotel { board }
import ./main { play }

test "a new server gets to its first cleared crew, through the page alone"
    with scenarios, test_tabs {
  play(() => {
    (manager, since) = (open_tab("/"), checkpoint())
    sign_in_by_form(manager, "manager", "a-password")
    for label in ["Topics", "New topic"] { manager.click(label) }
    manager.type("Title", "Fire")
    for label in ["Add topic", "Accounts", "Invite someone"] { manager.click(label) }
    manager.type("Their name", "Layla")
    manager.type("Their email", "layla@example.com")
    for label in ["Invite", "Crews", "New crew"] { manager.click(label) }
    manager.type("Name", "Tower")
    manager.type("Crew leader", "Layla")
    for label in ["Add crew", "Add workers"] { manager.click(label) }
    manager.type("One worker to a line", "1, Ali\n2, Bilal\n3, Citra\n4, Dewi\n5, Emad")
    manager.click("Add to crew")

    layla = open_tab("/reset#{mailed_code("layla", since)}", browser: "private")
    layla.type("Password", "another-long-password")
    for label in ["Set password", "Sign in with it"] { layla.click(label) }
    sign_in_by_form(layla, "layla", "another-long-password")
    for label in ["Crews", "Tower", "Teach Fire", "Tick everyone", "Declare the crew ready"] {
      layla.click(label)
    }

    for label in ["Overview", "Go to the draw", "Draw the names"] { manager.click(label) }
    for row in 1..=3 {
      manager.click(css(".called > li:nth-child({row}) button", text: "Passed"))
    }

    for label in ["Clear the crew", "Sign off", "Overview"] { manager.click(label) }
    expect board(manager) == ["Cleared"] and manager.is_visible("5 of 5")
  })
}
