import test_tabs { css }
import server/scenarios
import ./hotel { open_hotel }
import ./main { play }

with scenarios

test "the overview and each lesson name their season, which a manager can rename" with test_tabs {
  play(() => {
    hotel = open_hotel()
    id = hotel.ticked(["Ali"])
    tab = hotel.manager.open_tab("/")
    expect tab.texts(css(".season")) == ["First season"]
    tab.click("Seasons")
    tab.click("Rename First season")
    tab.type("Name", "x".repeat(101))
    tab.click("Save")
    expect tab.is_visible("Enter a name of up to 100 characters.")
    tab.type("Name", "Hajj 1447")
    tab.click("Save")
    expect tab.texts(css(".seasons bdi")) == ["Hajj 1447"]

    leader = hotel.layla.open_tab("/")
    expect leader.texts(css(".season")) == ["Hajj 1447"] and not leader.is_visible("Seasons")
    leader.visit("/crews/{hotel.tower}")
    expect leader.texts(css(".lessons small bdi")) == ["Hajj 1447"]
    leader.visit("/lessons/{id}")
    expect leader.is_visible("Tower · Lesson 1 · Hajj 1447")
  })
}

test "only a manager renames a season, and only one that exists" {
  play(() => {
    hotel = open_hotel()
    change = Edit.of(Name("First season"), Name("FIRST SEASON"))
    expect hotel.layla.send(Server.seasons.rename(0, change)) fails e and e.kind is :forbidden
    expect hotel.manager.send(Server.seasons.rename(each(-1, 1), change)) fails e
      and e.kind is :not_found
    expect hotel.manager.send(Server.seasons.rename(0, change)) == "FIRST SEASON"
  })
}
