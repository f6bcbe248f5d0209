// Workers who have left, and whom a pasted list brings back.
import tasks
import test_tabs { css }
import server/scenarios
import ./home
import ./hotel { address_of, Hotel, open_hotel, Setting }
import ./main { play }
import ./people { id_of, invited }
import ./statuses
import ./worker_accounts
import ./workers { Arrivals }

with scenarios

fn in_lobby(hotel: Hotel) -> List<Text> {
  hotel.rashid.send(Server.workers.list()).map(it => "{it.staff_number} {it.name}").sorted()
}

fn account_of(hotel: Hotel, name: Str) -> worker_accounts.Account? {
  hotel.manager.send(Server.worker_accounts.of_worker(hotel.id_of(name)))
}

test "a pasted row brings someone back, with their whole record" with test_tabs {
  play(() => {
    hotel = open_hotel()
    _ = hotel.checked(["Ali"], [:passed])
    _ = hotel.checked(["Bilal"], [:failed])
    bilal = hotel.worker("Bilal")
    for name in ["Ali", "Bilal"] { hotel.move(name, none) }

    tab = hotel.manager.open_tab("/crews/{hotel.lobby}")
    tab.click("Add workers")
    tab.type("One worker to a line", "2, bilal\n1, Ali\n6, Farid")
    tab.click("Add to crew")
    expect tab.is_visible("Added 1 worker, and 2 came back.")
    expect tab.texts(css(".matrix tbody a")) == ["Ali", "Bilal", "Farid"]
    expect tab.texts(css(".matrix .badge")) == ["Cleared", "Failed", "Not taught"]
    expect bilal.send(Server.home.show()) is :own_status(own)
      and own.crew == "Lobby"
      and own.topics[0].failure?.missed == ["Alarm"]
  })
}

test "case is ignored in the number and in any alphabet, and the saved spellings stay" {
  play(() => {
    hotel = open_hotel()
    _ = hotel.paste(hotel.lobby, "HK-7, Émile")
    hotel.move("Émile", none)
    expect hotel.paste(hotel.lobby, "hk-7, éMILE") == Arrivals { added: 0, came_back: 1 }
    expect in_lobby(hotel) == ["HK-7 Émile"]
  })
}

test "a wrong name, a repeat or a number that's in a crew refuses the whole list" {
  play(() => {
    hotel = open_hotel()
    for name in ["Citra", "Dewi"] { hotel.move(name, none) }
    (list, reason) = each(
      ("7, Gita\n3, Hasan", "3 already belongs to Citra. Use that name to bring them back."),
      ("4, Dewi\n3, Citra A", "3 already belongs to Citra. Use that name to bring them back."),
      ("3, Citra\n3, Citra", "3 already belongs to Citra."),
      ("3, Citra\n1, Ali", "1 already belongs to Ali."),
    )
    expect hotel.paste(hotel.lobby, list) fails e and e.message == "Line 2: Staff number {reason}"
    expect in_lobby(hotel).is_empty()
  })
}

test "an address on the row invites them at it, in place of the account that they had" {
  play(() => {
    hotel = open_hotel()
    (ali, _) = (hotel.worker("Ali"), hotel.worker("Bilal"))
    for name in ["Ali", "Bilal", "Citra"] { hotel.move(name, none) }
    expect hotel.paste(hotel.lobby, "1, Ali\n3, Citra, bilal@example.com") fails e
      and e.message == "Line 2: That address already belongs to Bilal."

    _ = hotel.paste(hotel.lobby, "1, ALI, new@example.com\n2, Bilal, bilal@example.com")
    expect account_of(hotel, "Ali") is some(it) and it.email == "new@example.com" and it.is_invited
    expect hotel.manager.send(Server.people.list()).count(it => it.name == "Ali") == 2
    expect ali.send(Server.home.show()) is :not_on_roster
    expect account_of(hotel, "Bilal") is some(it) and not it.is_invited
  })
}

test "coming back doesn't enable an account" {
  play(() => {
    hotel = open_hotel()
    _ = hotel.worker("Ali")
    hotel.move("Ali", none)
    hotel.manager.send(Server.people.set_disabled(id_of(hotel.manager, "ali"), true))
    expect hotel.paste(hotel.lobby, "1, Ali, ali@example.com") fails e
      and e.message.starts_with("Line 1: That address's account is disabled.")
    expect hotel.paste(hotel.lobby, "1, Ali").came_back == 1
      and account_of(hotel, "Ali")?.is_disabled == true
  })
}

test "a manager can't shed her own account by coming back in the middle of her check" {
  play(() => {
    hotel = open_hotel()
    noor = invited("noor", :manager).0
    hotel.manager.send(Server.worker_accounts.invite(hotel.id_of("Ali"), address_of("noor")))
    _ = hotel.drawn(["Ali"])
    hotel.move("Ali", none)
    expect noor.send(Server.workers.add(hotel.lobby, "1, Ali, other@example.com")) fails e
      and e.message.starts_with("Line 1: You're in a lesson")
    expect noor.send(Server.workers.add(hotel.lobby, "1, Ali")).came_back == 1
    expect noor.send(Server.statuses.of_worker(hotel.id_of("Ali")))[0].status is :called
  })
}

test "of two lists that bring one worker back at once, just one is taken" {
  play(() => {
    hotel = open_hotel()
    hotel.move("Ali", none)
    pastes = [
      Server.workers.add(hotel.tower, "6, Farid\n1, Ali"),
      Server.workers.add(hotel.lobby, "7, Gita\n1, Ali"),
    ]
    simulate(only: [], () => {
      replies = tasks.map_index(2, i => hotel.manager.post_call(pastes[i]))
      expect replies.count(reply => reply.status() == 200) == 1
      expect hotel.manager.send(Server.workers.list()).size == 6
      expect in_lobby(hotel).size == if replies[1].status() == 200 { 2 } else { 0 }
    })
  })
}
