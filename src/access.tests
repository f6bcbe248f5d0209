import server/access_test { Customer }
import server/scenarios { anonymous }
import server/two_worlds
import ./account { signed_in }
import ./crews
import ./hotel { fire_details }
import ./main { play }
import ./people { invited }
import ./workers
import ./topics
import ./teaching

// This fails if a user can see or change what's another's, or use what's only for managers. It
// finds each export by itself.
test "each route keeps users apart" with scenarios {
  set_time_limit(5m)
  access_test.run(play_with_topic, set_up_users, [
    :shared("/_calls/reset/*"),
    :shared("/_calls/topics/list"),
    :shared_input("/_calls/teaching/start", "topic_id"),
  ])
}

// This plays a scene twice, changing only a secret, and fails if any route then sends an outsider
// something different.
test "only a manager can tell what someone's email address is" with scenarios {
  set_time_limit(5m)
  two_worlds.run(play, worlds => {
    (manager, (bo, _)) = (signed_in("manager"), invited("bo", :leader))
    _ = worlds.secretly_either(
      owner: manager,
      outsiders: [bo, anonymous()],
      () => manager.post_call(Server.people.invite("Ann", "ann@example.com", :worker)),
      () => manager.post_call(Server.people.invite("Ann", "amy@example.com", :worker)),
    )
  })
}

// Topics are for the whole hotel, so they're made once and not for each user.
fn play_with_topic(scene: fn()) {
  play(() => {
    _ = signed_in("manager").send(Server.topics.add(fire_details))
    scene()
  })
}

// This is called for each of two users, on one server.
fn set_up_users(name: Str) -> Customer {
  (manager, (leader, leader_id), (signed_out, _)) =
    (signed_in("manager"), invited(name, :leader), invited("old-{name}", :leader))
  expect signed_out.post("/_calls/sign_out", "").status() == 204
  (leaver, leaver_id) = invited("left-{name}", :manager)
  crew = manager.send(Server.crews.add(crews.Details { name: "{name} crew", leader_id }))
  _ = manager.send(Server.workers.add(crew, "{name}-1, {name} first"))
  topic = copy leader.send(Server.topics.list())[0].id
  lesson = leader.send(Server.teaching.start(crew, topic))
  ids = leader.send(Server.workers.list()).map(worker => worker.id)
  leader.send(Server.teaching.tick(lesson, ids, true))
  Customer {
    people: [leader],
    staff: [copy manager],  // They may see everything.
    staff_only: [
      "/_calls/people/* /_calls/checking/* /_calls/failures/* /_calls/worker_accounts/*",
      "/_calls/workers/* except /_calls/workers/list /_calls/workers/one",
      "/_calls/crews/add /_calls/crews/update",
      "/_calls/topics/* except /_calls/topics/list",
    ],
    refused: [(signed_out, "/_calls/account/me")],
    leavers: [(leaver, manager.new_call(Server.people.set_disabled(leaver_id, true)))],
  }
}
