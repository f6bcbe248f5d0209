import calls { Edit }
import test_tabs { css }
import server/scenarios { anonymous, checkpoint, wait }
import ./account { mailed_code, signed_in }
import ./hotel { address_of, everyone, Hotel, open_hotel, Setting }
import ./main { play }
import ./people { id_of, invited }
import ./topics
import ./workers
import ./reset
import ./roles { Role }
import ./checking
import ./statuses
import ./lesson_page
import ./progress
import ./teaching
import ./home

with scenarios

test "a worker follows their own status from the lesson to being cleared" with test_tabs {
  play(() => {
    hotel = open_hotel()
    tab = hotel.worker("Ali").open_tab("/")
    expect tab.is_visible("Not taught") and tab.is_visible("Topics cleared: 0/1")
    id = hotel.drawn(["Ali"])
    wait(15s)
    expect tab.is_visible("Called to check")

    // A result can still be corrected, so they aren't told of it until the sign-off.
    hotel.record(id, [:failed])
    wait(15s)
    expect tab.is_visible("Attended") and tab.count(css(".feedback")) == 0
    hotel.sign_off(id)
    wait(15s)
    expect tab.is_visible("Failed") and tab.texts(css(".feedback li")) == ["Alarm"]

    _ = hotel.checked(["Ali"], [:passed])
    wait(15s)
    expect tab.is_visible("Topics cleared: 1/1") and tab.count(css(".feedback")) == 0
  })
}

test "a worker sees what's urgent first, in the language that they chose last time" with test_tabs {
  play(() => {
    hotel = open_hotel()
    _ = hotel.checked(["Ali"], [:passed])
    beds = hotel.manager.send(Server.topics.add(topics.Details { title: "Beds" }))
    _ = hotel.tower_on(beds).checked(["Ali"], [:no_show])
    tab = hotel.worker("Ali").open_tab("/")
    expect tab.texts(css("h2")) == ["Beds", "Fire"]
      and tab.is_visible("You didn't come to your check.")
    expect tab.count(css(".segments span")) == 2 and tab.count(css(".segments .filled")) == 1

    tab.click("العربية")
    tab.reload()
    expect tab.texts(css(".badge")) == ["لم يتم الاجتياز", "معتمد"]
    expect tab.attribute(css(".mine"), "dir") == "rtl"
  })
}

test "a worker sees nothing of their crew mates, or of the lesson" {
  play(() => {
    hotel = open_hotel()
    (ali, id) = (hotel.worker("Ali"), hotel.drawn(everyone))
    bilal = hotel.id_of("Bilal")
    expect ali.send(Server.statuses.of_worker(bilal)) fails e and e.kind is :not_found
    expect ali.send(Server.workers.one(bilal)) fails e and e.kind is :not_found
    expect ali.send(Server.lesson_page.show(id)) fails e and e.kind is :not_found
    expect ali.send(Server.progress.of_crew(hotel.tower)) fails e and e.kind is :not_found
    expect ali.send(Server.workers.list()) fails e and e.kind is :forbidden
    expect ali.send(Server.teaching.start(hotel.tower, hotel.fire)) fails e and e.kind is :not_found
  })
}

test "a pasted list invites those who have an address" with test_tabs {
  play(() => {
    (hotel, since) = (open_hotel(), checkpoint())
    twice = "6, Farid, farid@example.com\n7, Ghada, FARID@example.com"
    expect hotel.paste(hotel.lobby, twice) fails e
      and e.message == "Line 2: That address already belongs to Farid."
    _ = hotel.paste(hotel.lobby, "6, Farid, farid@example.com\n7, Ghada")
    anonymous().send(Server.reset.set_password(mailed_code("farid", since), "a-password"))
    expect signed_in("farid").open_tab("/").texts(css("h1")) == ["Farid"]
  })
}

test "an invitation to the wrong address is replaced, and the wrong person sees nothing"
    with test_tabs {
  play(() => {
    hotel = open_hotel()
    stranger = hotel.worker("Ali")
    tab = hotel.manager.open_tab("/workers/{hotel.id_of("Ali")}")
    expect tab.is_visible("Signs in as ali@example.com.")
    tab.type("Email", "ali.khan@example.com")
    tab.click("Send invitation")
    expect tab.is_visible("Invited at ali.khan@example.com, but hasn't chosen a password yet.")
    expect stranger.send(Server.home.show()) is :not_on_roster

    hotel.manager.send(Server.people.withdraw(id_of(hotel.manager, "ali.khan")))
    expect hotel.manager.send(Server.worker_accounts.of_worker(hotel.id_of("Ali"))) is none
  })
}

test "an address that was first given to the wrong worker doesn't keep their name" {
  play(() => {
    hotel = open_hotel()
    for address in ["bilal", "ali"] {
      since = checkpoint()
      hotel.manager.send(Server.worker_accounts.invite(hotel.id_of("Ali"), address_of(address)))
      _ = mailed_code(address, since)
    }

    expect hotel.worker("Bilal").send(Server.account.me()).name == "Bilal"
  })
}

test "a manager who is also on the roster can't check a lesson that they attended" {
  play(() => {
    hotel = open_hotel()
    (noor, _) = invited("noor", :manager)
    hotel.manager.send(Server.worker_accounts.invite(hotel.id_of("Ali"), address_of("noor")))
    id = hotel.ready(everyone)
    expect noor.send(Server.checking.draw(hotel.seen(id))) fails e
      and e.message.contains("another manager")
  })
}

test "a manager can't get to check their own lesson by giving their place another address" {
  play(() => {
    hotel = open_hotel()
    (noor, _) = invited("noor", :manager)
    ali = hotel.id_of("Ali")
    hotel.manager.send(Server.worker_accounts.invite(ali, address_of("noor")))
    id = hotel.ready(everyone)
    unlinking = Server.worker_accounts.invite(ali, address_of("nobody"))
    expect noor.send(unlinking) fails e and e.message.contains("another manager")
    expect noor.send(Server.checking.draw(hotel.seen(id))) fails e and e.kind is :forbidden

    hotel.manager.send(Server.checking.draw(hotel.seen(id)))
    expect noor.send(unlinking) fails e and e.message.contains("another manager")
    if each(true, false) {
      expect hotel.manager.send(unlinking) succeeds
    } else {
      hotel.record(id, [:passed, :passed, :passed])
      hotel.sign_off(id)
      expect noor.send(unlinking) succeeds
    }
  })
}

test "someone who has left still sees their own status, until they're disabled" {
  play(() => {
    hotel = open_hotel()
    ali = hotel.worker("Ali")
    _ = hotel.checked(["Ali"], [:passed])
    hotel.move("Ali", none)
    expect ali.send(Server.home.show()) is :own_status(own)
      and own.topics.map(it => it.status) == [:cleared]
    hotel.manager.send(Server.people.set_disabled(id_of(hotel.manager, "ali"), true))
    expect ali.send(Server.home.show()) fails e and e.kind is :signed_out
  })
}

test "a manager who invites a returning worker is told that their account is disabled"
    with test_tabs {
  play(() => {
    hotel = open_hotel()
    _ = hotel.worker("Ali")
    hotel.manager.send(Server.people.set_disabled(id_of(hotel.manager, "ali"), true))
    tab = hotel.manager.open_tab("/workers/{hotel.id_of("Ali")}")
    expect not tab.is_visible("Signs in as ali@example.com.")
    expect tab.is_visible("Their account at ali@example.com is disabled.")
    tab.type("Email", "ali@example.com")
    tab.click("Send invitation")
    expect tab.is_visible("That address's account is disabled. Enable it on the Accounts screen.")
  })
}

test "correcting a worker's name corrects their account's too" {
  play(() => {
    hotel = open_hotel()
    ali = hotel.worker("Ali")
    hotel.rename("Ali", "Aly")
    expect ali.send(Server.account.me()).name == "Aly"
  })
}

test "sending an invitation again doesn't undo a change to the account's name" {
  play(() => {
    hotel = open_hotel()
    ali = hotel.worker("Ali")
    _ = hotel.manager.send(Server.people.rename(id_of(hotel.manager, "ali"), Edit.of("Ali", "Aly")))
    hotel.manager.send(Server.worker_accounts.invite(hotel.id_of("Ali"), address_of("ali")))
    expect ali.send(Server.account.me()).name == "Aly"
  })
}

// ## Every kind of address

// The account that an address already has.
data Earlier { role: Role, has_accepted: Bool, is_disabled: Bool }

test "an invitation lets the worker see their status, or else says why it can't" {
  set_time_limit(2m)
  play(() => {
    hotel = open_hotel()
    earlier = Earlier {
      role: each(Role.all),
      has_accepted: each(true, false),
      is_disabled: each(true, false),
    }

    before_first = checkpoint()
    hotel.manager.send(Server.people.invite("Someone", "farid@example.com", earlier.role))
    code = mailed_code("farid", before_first)
    if earlier.has_accepted {
      anonymous().send(Server.reset.set_password(code, "a-password"))
    }

    hotel.manager.send(
      Server.people.set_disabled(id_of(hotel.manager, "farid"), earlier.is_disabled)
    )

    (since, is_pasted) = (checkpoint(), each(true, false))
    if earlier.is_disabled {
      expect invite_farid(hotel, is_pasted) fails e and e.message.contains("is disabled")
      return
    }

    invite_farid(hotel, is_pasted)
    if not earlier.has_accepted {
      anonymous().send(Server.reset.set_password(mailed_code("farid", since), "a-password"))
    }

    farid = signed_in("farid")
    expect farid.send(Server.statuses.of_worker(hotel.id_of("Farid"))).size == 1

    // A slip on the roster mustn't rename a leader or a manager.
    me = farid.send(Server.account.me())
    expect me.role == earlier.role
    expect me.name == if earlier.role is :worker { "Farid" } else { "Someone" }
  })
}

fn invite_farid(hotel: Hotel, is_pasted: Bool) {
  row = if is_pasted { "6, Farid, farid@example.com" } else { "6, Farid" }
  _ = hotel.paste(hotel.lobby, row)
  if not is_pasted {
    hotel.manager.send(Server.worker_accounts.invite(hotel.id_of("Farid"), address_of("farid")))
  }
}
