// How long a crew that was sent back stays on the board, and on its leader's tasks.
import test_tabs { css }
import server/scenarios
import ./hotel { board, everyone, Hotel, open_hotel, Setting }
import ./main { play }

with scenarios

// Tower has been sent back on Fire. Of the three who were drawn, two `failed` and one `passed`.
pub data SentBack {
  hotel: Hotel,
  lesson_id: Text,
  failed: List<Text>,
  passed: Text,
  undrawn: List<Text>,
}

pub fn sent_back() -> SentBack {
  hotel = open_hotel()
  lesson_id = hotel.checked(everyone, [:failed, :failed, :passed])
  called = hotel.called(lesson_id)
  undrawn = everyone.filter(name => not called.has(name))
  SentBack { hotel, lesson_id, failed: called[..2], passed: called[2], undrawn }
}

// What the leader's overview shows: the board, "Lessons to teach again", and where her task leads.
fn shown(hotel: Hotel) -> (Text, Text, Text?) {
  tab = hotel.layla.open_tab("/")
  task = if tab.count(css(".tasks a")) == 0 { none } else { tab.attribute(css(".tasks a"), "href") }
  (board(tab)[0], tab.texts(css(".stats dt + dd"))[2], task)
}

test "a crew is to be taught again for as long as anyone in it needs a lesson" with test_tabs {
  play(() => {
    SentBack { hotel, lesson_id, failed, passed, undrawn } = sent_back()
    teach_again = (Text("Teach again"), Text("1"), some("/lessons/{lesson_id}"))
    expect shown(hotel) == teach_again

    recheck = hotel.ticked(failed[..1])
    expect shown(hotel) == ("Being taught", "0", some("/lessons/{recheck}"))
    expect hotel.page(hotel.checked([], [:failed])).stage is :rechecks_done
    expect shown(hotel) == teach_again
    _ = hotel.checked([passed], [:passed])
    expect shown(hotel) == teach_again
    _ = hotel.checked(undrawn, [:passed, :passed])
    expect shown(hotel) == ("2 to catch up", "0", none)
  })
}

test "that ends if those who need a lesson leave, or a new season starts" with test_tabs {
  play(() => {
    SentBack { hotel, failed, passed, undrawn, .. } = sent_back()
    _ = hotel.checked(failed[..1], [:failed])
    if each(true, false) {
      for name in undrawn + [passed] { hotel.move(name, none) }
      expect shown(hotel) == ("2 to catch up", "0", none)
    } else {
      _ = hotel.start_season("Hajj 1448", [])
      expect shown(hotel) == ("Not taught", "0", none)
    }
  })
}

test "it comes back with a worker who needs a lesson, but doesn't follow her to another crew"
    with test_tabs {
  play(() => {
    hotel = open_hotel()
    first = hotel.drawn(everyone[..3])
    hotel.record(first, hotel.called(first)
      .map(name => if name == "Citra" { :passed } else { :failed }))
    hotel.sign_off(first)
    teach_again = (Text("Teach again"), Text("1"), some("/lessons/{first}"))

    hotel.move("Citra", hotel.lobby)
    expect hotel.statuses("Citra") == [:needs_lesson]
    expect board(hotel.rashid.open_tab("/")) == ["Not taught"]
    expect shown(hotel) == teach_again
    _ = hotel.checked(["Dewi", "Emad"], [:passed, :passed])
    expect shown(hotel) == ("2 to catch up", "0", none)
    hotel.move("Citra", hotel.tower)
    expect shown(hotel) == teach_again
  })
}

test "the task and the board open the latest lesson that was sent back, to teach it again"
    with test_tabs {
  play(() => {
    SentBack { hotel, lesson_id, failed, passed, .. } = sent_back()
    second = hotel.checked([passed], [:failed])
    recheck = hotel.checked(failed[..1], [:passed])
    expect not hotel.layla.open_tab("/lessons/{lesson_id}").is_visible("Teach it again")
    expect hotel.layla.open_tab("/lessons/{recheck}").is_enabled("Teach the rest")

    tab = hotel.layla.open_tab("/")
    tab.click(each(css(".tasks a"), css(".matrix a", text: "Teach again")))
    expect tab.address() == "/lessons/{second}"
    tab.click("Teach it again")
    expect tab.is_visible("Tower · Lesson 4 · First season")
  })
}
