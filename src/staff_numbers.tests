// Staff numbers that differ only in leading zeros, which a spreadsheet may add or drop.
import test_tabs { css }
import server/scenarios
import ./hotel { Hotel, open_hotel, Setting }
import ./main { play }
import ./state { StaffNumber }
import ./workers { Arrivals }

with scenarios

fn hotel_with_0412() -> Hotel {
  hotel = open_hotel()
  hotel.renumber("Ali", "0412")
  hotel
}

test "someone whose number has lost its zeros comes back with their failure" with test_tabs {
  play(() => {
    hotel = hotel_with_0412()
    _ = hotel.checked(["Ali"], [:failed])
    hotel.move("Ali", none)
    expect hotel.paste(hotel.lobby, "00412, Hasan") fails e
      and e.message
        == "Line 1: Staff number 0412 already belongs to Ali. Use that name to bring them back."
    expect hotel.paste(hotel.lobby, "412, ali") == Arrivals { added: 0, came_back: 1 }

    tab = hotel.manager.open_tab("/workers/{hotel.id_of("Ali")}")
    expect tab.texts(css("h1")) == ["Ali"] and tab.is_visible("No. 0412 · Lobby")
    expect hotel.statuses("Ali") == [:failed]
    lobby = hotel.lobby_on(hotel.fire)
    expect lobby.check(lobby.drawn(["Ali"])).called.map(it => it.is_recheck) == [true]
  })
}

test "nobody else is given a number under another spelling, but its holder may respell it" {
  play(() => {
    hotel = hotel_with_0412()
    taken = "Staff number 0412 already belongs to Ali."
    expect hotel.paste(hotel.lobby, "412, Ali") fails e and e.message == "Line 1: {taken}"
    expect hotel.renumber("Bilal", "412") fails e and e.message == taken
    hotel.renumber("Ali", "412")
    expect hotel.details_of("Ali").staff_number == "412"

    expect hotel.paste(hotel.lobby, "07, Farid\n7, Gita") fails e
      and e.message == "Line 2: Staff number 07 already belongs to Farid."
    expect hotel.rashid.send(Server.workers.list()).is_empty()
    expect hotel.paste(hotel.lobby, "A-07, Farid\nA-7, Gita\n20, Hasan").added == 3
  })
}

test "a number that its holder has given up starts a clean record, even under their name"
    with test_tabs {
  play(() => {
    hotel = open_hotel()
    _ = hotel.checked(["Ali"], [:failed])
    hotel.renumber("Ali", "71")
    expect hotel.paste(hotel.lobby, "01, Ali") == Arrivals { added: 1, came_back: 0 }

    tab = hotel.manager.open_tab("/workers")
    for (number, readiness) in [("71", "Has a failure"), ("01", "In training")] {
      expect tab.texts(css("tbody tr")).filter(row => row.contains(number)) is [found]
        and found.contains("Ali")
        and found.contains(readiness)
    }
  })
}

// ## Any spellings, in any order

table Digits | text: Str {
  zero       | "0"
  seven      | "7"
  seventy    | "70"
  lettered   | "7A"
  longest    | "99999999999999997"
}

type Zeros = Int where 0 <= it <= 3

data Spelling { zeros: Zeros, digits: Digits }

fn Spelling.text(self) -> StaffNumber { StaffNumber("0".repeat(@zeros) + @digits.text) }

fn Spelling.is_same_number(self, other: Spelling) -> Bool {
  @digits == other.digits and (@digits is not :lettered or @zeros == other.zeros)
}

type Step = paste(Spelling) | renumber(place: u8, Spelling) | leave(place: u8)

data Record { name: Text, spelling: Spelling, has_left: Bool = false }

test "a staff number has one record, whatever zeros it's written with" (steps: [Step; 12]) {
  set_time_limit(2m)
  play(() => {
    hotel = open_hotel()
    var records = List<Record>()
    for step in steps {
      match step {
        :paste(spelling) => if edit records.first_where(it => it.spelling.is_same_number(spelling))
            is some(holder) {
          row = "{spelling.text()}, {holder.name}"
          if holder.has_left {
            expect hotel.paste(hotel.lobby, row) == Arrivals { added: 0, came_back: 1 }
          } else {
            expect hotel.paste(hotel.lobby, row) fails e and e.message.contains(holder.name)
          }

          holder.has_left = false
        } else {
          name = "Worker {records.size}"
          expect hotel.paste(hotel.lobby, "{spelling.text()}, {name}")
            == Arrivals { added: 1, came_back: 0 }
          records.push(Record { name, spelling })
        }
        :renumber(place, spelling) if not records.is_empty() => {
          at = Int(place) % records.size
          name = copy records[at].name
          if records.any(it => it.name != name and it.spelling.is_same_number(spelling)) {
            expect hotel.renumber(name, spelling.text()) fails e
              and e.message.contains("already belongs")
          } else {
            hotel.renumber(name, spelling.text())
            records[at].spelling = spelling
          }
        }
        :leave(place) if not records.is_empty() => {
          edit leaver = records[Int(place) % records.size]
          hotel.move(leaver.name, none)
          leaver.has_left = true
        }
        else => {}
      }
    }

    listed = hotel.manager.send(Server.workers.list()).filter(it => it.crew != "Tower")
    expect listed.map(it => it.staff_number) == records.map(it => Text(it.spelling.text()))
  })
}
