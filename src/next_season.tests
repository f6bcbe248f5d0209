// What the screens show once a new season has started, and how its lessons go.
import test_tabs { css }
import server/scenarios { kill, start, wait }
import ./hotel { board, everyone, Hotel, open_hotel, Setting }
import ./main { play }
import ./seasons { Effects, first_season, Past }
import ./statuses
import ./workers { Arrivals }

with scenarios

// "Hajj 1448" has started, and has kept Linen and the crews.
fn hajj() -> Past {
  past = first_season()
  _ = past.hotel.start_season("Hajj 1448", [copy past.linen])
  past
}

test "the board starts afresh, and an old lesson still shows whom it cleared" with test_tabs {
  play(() => {
    Past { hotel, fire_lesson, .. } = hajj()
    if each(false, true) {
      kill()
      start([])
    }

    tab = hotel.layla.open_tab("/")
    expect tab.texts(css(".season")) == ["Hajj 1448"]
    expect tab.texts(css(".stats dt + dd")) == ["0 of 5", "0", "0", "1"]
    expect board(tab) == ["Not taught", "Cleared"]

    tab.visit("/lessons/{fire_lesson}")
    expect tab.is_visible("Tower · Lesson 1 · First season")
      and not tab.is_visible("Teach the rest")
    expect tab.has_text(css(".verdict"), "That clears 4 of the 5 who attended.")
    expect hotel.page(fire_lesson).roll.filter(it => it.mark == :cleared).map(it => it.person.name)
      == ["Ali", "Citra", "Dewi", "Emad"]
  })
}

test "last season's lessons leave the tasks, and those who needed a lesson still do"
    with test_tabs {
  play(() => {
    hotel = open_hotel()
    id = hotel.checked(everyone, [:failed, :failed, :passed])
    expect hotel.layla.open_tab("/").texts(css(".tasks b")) == ["Tower · Fire"]
    expect hotel.start_season("Hajj 1448", []).failures == 2
    expect hotel.layla.open_tab("/").is_visible("Nothing is waiting.")
      and board(hotel.overview()) == ["Not taught"]
    expect hotel.statuses(hotel.called(id)[2]) == [:needs_lesson]
  })
}

test "those who are due again are drawn like newcomers, and a failure is still rechecked"
    with test_tabs {
  play(() => {
    Past { hotel, .. } = hajj()
    id = hotel.checked(everyone, [:passed, :passed, :passed, :failed])
    expect hotel.check(id).called.map(it => it.is_recheck) == [false, false, false, true]
    expect hotel.called(id)[3] == "Bilal"
    expect hotel.cleared() == ["Ali", "Citra", "Dewi", "Emad"]
    expect board(hotel.overview()) == ["1 to catch up", "Cleared"]

    tab = hotel.layla.open_tab("/crews/{hotel.tower}")
    expect tab.texts(css(".lessons a")) == ["Fire, lesson 2", "Fire, lesson 1", "Linen, lesson 1"]
    expect tab.texts(css(".lessons small bdi")) == ["Hajj 1448", "First season", "First season"]
  })
}

test "passing a recheck clears nobody who is due again" with test_tabs {
  play(() => {
    Past { hotel, .. } = hajj()
    expect hotel.page(hotel.checked(["Bilal"], [:passed])).stage is :rechecks_done
    expect board(hotel.overview()) == ["4 to catch up", "Cleared"]
    tab = hotel.layla.open_tab("/crews/{hotel.tower}")
    expect tab.texts(css(".matrix td:nth-child(2) .badge"))
      == ["Due again", "Cleared", "Due again", "Due again", "Due again"]
    tab.click("Workers")
    expect tab.texts(css("tbody tr:has(.success) a")) == ["Bilal"]
  })
}

test "after everyone has left, the next roster brings some of them back" {
  play(() => {
    Past { hotel, .. } = first_season()
    bilal = hotel.worker("Bilal")
    expect hotel.start_season("Hajj 1448", [], workers_leave: true)
      == Effects { lapsed: 9, failures: 1, discarded: 0, leaving: 5 }
    expect hotel.paste(hotel.lobby, "2, bilal\n1, Ali\n6, Farid")
      == Arrivals { added: 1, came_back: 2 }
    expect bilal.send(Server.statuses.of_worker(hotel.id_of("Bilal"))).map(it => it.status)
      == [:failed, :due_again]
    expect hotel.statuses("Ali") == [:due_again, :due_again]
    expect hotel.statuses("Farid") == [:not_taught, :not_taught]

    for (crew_id, list, reason) in [
      (copy hotel.lobby, "7, Gita\n3, Hasan", "Line 2: Staff number 3 already belongs to Citra."),
      (copy hotel.tower, "1, Ali", "Line 1: Staff number 1 already belongs to Ali."),
      (copy hotel.lobby, "3, Citra\n3, Citra", "Line 2: Staff number 3 already belongs to Citra."),
    ] {
      expect hotel.paste(crew_id, list) fails e and e.message.starts_with(reason)
    }

    expect hotel.manager.send(Server.workers.list()).map(it => "{it.name}: {it.crew}").sorted()
      == ["Ali: Lobby", "Bilal: Lobby", "Citra: ", "Dewi: ", "Emad: ", "Farid: Lobby"]
  })
}

test "a worker is told in their own language that they're due again, and when they were cleared"
    with test_tabs {
  play(() => {
    Past { hotel, linen, .. } = first_season()
    wait(48h)
    _ = hotel.start_season("Hajj 1448", [linen])
    ali = hotel.worker("Ali")
    tab = ali.open_tab("/")
    expect tab.is_visible("Topics cleared: 1/2")
    for (language, badge, words) in [
      ("English", "Due again", "Last cleared on"),
      ("العربية", "مطلوب من جديد", "تاريخ آخر اعتماد"),
      ("اردو", "دوبارہ درکار", "پچھلی بار کلیئر ہونے کی تاریخ"),
      ("Indonesia", "Perlu diperbarui", "Terakhir lulus pada"),
    ] {
      tab.click(language)
      expect tab.texts(css(".badge"))[0] == badge and tab.is_visible("{words}: 2027-03-01")
    }

    expect hotel.layla.open_tab("/workers/{hotel.id_of("Ali")}").texts(css(".statuses small"))
      == ["Last cleared Mar 1, 2027", "Last signed off Mar 1, 2027"]
    for outsider in [ali, copy hotel.rashid] {
      expect outsider.send(Server.statuses.of_worker(hotel.id_of("Citra"))) fails e
        and e.kind is :not_found
    }
  })
}
