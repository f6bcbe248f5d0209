import calls { Edit, Seen }
import server/access_test { Customer }
import server/request_search
import server/scenarios { anonymous }
import server/two_worlds
import ./account { signed_in }
import ./checking
import ./crews
import ./hotel { address_of, Classroom, everyone, fire_details, open_hotel, Setting }
import ./lesson { Finding }
import ./main { play }
import ./people { id_of, invited }
import ./seasons
import ./state { Name }
import ./topics
import ./workers

// This fails if a user can see or change what's another's, or use what's only for managers. It
// finds each export by itself.
test "each route keeps users apart" with scenarios {
  set_time_limit(5m)
  access_test.run(play_with_topics, set_up_users, [
    :shared("/_calls/reset/*"),
    :shared("/_calls/topics/list"),
    :shared_input("/_calls/teaching/start", "topic_id"),
  ])
}

// This plays a scene twice, changing only a secret, and fails if any route then sends an outsider
// something different.
test "only a manager can tell what someone's email address is" with scenarios {
  set_time_limit(5m)
  two_worlds.run(play, worlds => {
    (manager, (bo, leader_id)) = (signed_in("manager"), invited("bo", :leader))
    crew = manager.send(Server.crews.add(crews.Details { name: "Tower", leader_id }))
    fire = manager.send(Server.topics.add(fire_details))
    _ = worlds.secretly_either(
      owner: manager,
      outsiders: [bo, anonymous()],
      () => manager.post_call(Server.people.invite("Ann", "ann@example.com", :worker)),
      () => manager.post_call(Server.people.invite("Ann", "amy@example.com", :worker)),
    )

    // The test can't make up these two requests by itself.
    retitling = Edit.of(fire_details, topics.Details { ..fire_details, title: "ann@example.com" })
    for outsider in [bo, anonymous()] {
      _ = outsider.post_call(Server.workers.add(crew, "1, Ann, ann@example.com"))
      _ = outsider.post_call(Server.topics.update(fire, retitling))
    }
  })
}

// The crew is cleared either way, so all that differs is one person's result.
test "neither a crew mate nor another leader can tell whether someone failed" with scenarios {
  set_time_limit(5m)
  two_worlds.run(play, worlds => {
    hotel = open_hotel()
    id = hotel.drawn(everyone[..3])
    crew_mate = hotel.worker(hotel.called(id)[0])
    hotel.record(id, [:passed, :passed])
    seen = Seen.of(hotel.slots(id)[2])
    failure = Finding { outcome: :failed, missed: ["Exits"], note: "Took the lift." }
    _ = worlds.secretly_either(
      owner: hotel.manager,
      outsiders: [crew_mate, copy hotel.rashid, anonymous()],
      () => hotel.manager.post_call(Server.checking.record(seen, Finding { outcome: :passed })),
      () => hotel.manager.post_call(Server.checking.record(seen, failure)),
    )

    hotel.sign_off(id)
  })
}

test "a worker can't tell their own result until the sign-off" with scenarios {
  set_time_limit(5m)
  two_worlds.run(play, worlds => {
    hotel = open_hotel()
    ali = hotel.worker("Ali")
    seen = Seen.of(hotel.slots(hotel.drawn(["Ali"]))[0])
    _ = worlds.secretly_either(
      owner: hotel.manager,
      outsiders: [ali],
      () => hotel.manager.post_call(Server.checking.record(seen, Finding { outcome: :passed })),
      () => hotel.manager.post_call(Server.checking.record(seen, Finding { outcome: :failed })),
    )
  })
}

test "a leader can't tell how someone did after moving to another crew" with scenarios {
  set_time_limit(5m)
  two_worlds.run(play, worlds => {
    hotel = open_hotel()
    _ = hotel.checked(["Ali"], [:failed])
    hotel.move("Ali", hotel.lobby)
    lobby = hotel.lobby_on(hotel.fire)
    id = lobby.drawn(["Ali"])
    seen = Seen.of(hotel.slots(id)[0])
    _ = worlds.secretly_either(
      owner: hotel.manager,
      outsiders: [copy hotel.layla],
      () => hotel.manager.post_call(Server.checking.record(seen, Finding { outcome: :passed })),
      () => hotel.manager.post_call(Server.checking.record(seen, Finding { outcome: :failed })),
    )

    hotel.sign_off(id)

    // The test can't make up this request by itself.
    _ = hotel.layla.post_call(Server.workers.remove(hotel.seen_worker("Ali")))
  })
}

test "no request breaks a rule or causes a panic" (seed: request_search.Seed) with scenarios {
  set_time_limit(5m)
  request_search.run(play_with_topics, seed, set_up_users, requests: 200)
}

// Topics and seasons are for the whole hotel, so they're made once and not for each user.
fn play_with_topics(scene: fn()) {
  play(() => {
    manager = signed_in("manager")
    for title in ["Fire", "Beds", "Keys"] {
      _ = manager.send(Server.topics.add(topics.Details { ..fire_details, title: Name(title) }))
    }

    plan = seasons.Plan { opened_in: 0, name: "Hajj", kept_topics: Set(), workers_leave: false }
    manager.send(Server.seasons.start(plan, Seen.of(manager.send(Server.seasons.preview(plan)))))
    _ = manager.send(Server.seasons.rename(0, Edit.of("First season", "Umrah")))
    scene()
  })
}

// Each lists what a role may use after `except`, so that a route that's added later is refused too.
const only_for_managers: List<Text> = [
  "/_calls/people/* /_calls/checking/* /_calls/failures/* /_calls/worker_accounts/*",
  "/_calls/seasons/*",
  "/_calls/workers/* except /_calls/workers/list /_calls/workers/one",
  "/_calls/crews/* except /_calls/crews/list",
  "/_calls/topics/* except /_calls/topics/list",
]

const not_for_workers = """
  /_calls/* except /_calls/account/* /_calls/reset/* /_calls/session /_calls/sign_out /_calls/live
  /_calls/home/show /_calls/workers/one /_calls/statuses/of_worker
  """

// This is called for each of two crews, on one server. Each has a leader, a worker with an account,
// and a lesson at each stage.
fn set_up_users(name: Str) -> Customer {
  (manager, (leader, leader_id), (signed_out, _)) =
    (signed_in("manager"), invited(name, :leader), invited("old-{name}", :leader))
  expect signed_out.post("/_calls/sign_out", "").status() == 204
  (leaver, leaver_id) = invited("left-{name}", :manager)
  for spare in ["spare-{name}", "extra-{name}"] {
    manager.send(Server.people.invite("Spare", "{spare}@example.com", :leader))
  }

  crew = manager.send(Server.crews.add(crews.Details { name: "{name} crew", leader_id }))
  (first, second) = ("{name}-1st", "{name}-2nd")
  _ = manager.send(Server.workers.add(crew, "{first}, {first}\n{second}, {second}"))
  classrooms = leader.send(Server.topics.list()).map(topic => {
    Classroom { manager, leader, crew_id: crew, topic_id: topic.id }
  })

  (fire, beds, keys) = (classrooms[0], classrooms[1], classrooms[2])
  worker = fire.worker(first)

  // The search only finds how to rename and withdraw by copying these.
  spare_id = id_of(manager, "spare-{name}")
  _ = manager.send(Server.people.rename(spare_id, Edit.of("Spare", "{name} spare")))
  manager.send(Server.people.withdraw(spare_id))

  _ = manager.send(Server.workers.add(crew, "{name}-3rd, {name}-3rd\n{name}-4th, {name}-4th"))
  fire.remove("{name}-3rd")

  _ = fire.checked([first], [:failed])
  _ = fire.ticked([first, second])
  _ = beds.ready([first, second])
  keys.record(keys.drawn([first]), [:failed])

  Customer {
    people: [leader, worker],
    staff: [manager],  // They may see everything.
    staff_only: only_for_managers,
    refused: [(signed_out, "/_calls/account/me"), (worker, not_for_workers)],
    leavers: [(leaver, manager.new_call(Server.people.set_disabled(leaver_id, true)))],
  }
}
