// These tests break each rule on purpose, in the order of rules.stet. The mutations never do, so
// nothing else would notice if a rule were weakened or removed.

import ./lesson { Stamp, checked, signed, SignOff, stamp, with_rechecks }
import ./saved_rows { fire, tower, tower_with, worker }

table rank_of(user_id: Str) -> Int {
  "manager"           => Role.manager.rank()
  "leader" or "rival" => Role.leader.rank()
  else                => Role.worker.rank()
}

// Returns the name of the rule that stops `user_id` from making this edit, or "" if none does.
fn broken_rule(before: State, user_id: Str, make_edit: fn(edit State)) -> Text {
  var after = copy before, tx = saved_state.fake_tx(user_id, Moment.epoch(), rank_of(user_id))
  make_edit(edit after)
  saved_state.run_rules(before, after, edit tx)
  tx.broken_rule.map(error => Text(error.text())) else ""
}

// The crew Tower and the topic Fire, with one lesson whose id is "1".
fn with_lesson(lesson: Lesson) -> State {
  var db = tower_with(["a", "b", "c", "d", "e"])
  db.add_lesson("1", lesson)
  db
}

fn broken_by(user_id: Str, was: Lesson, now: Lesson) -> Text {
  broken_rule(with_lesson(was), user_id, db => db.put_lesson("1", now))
}

fn ready() -> Lesson { Lesson { ..checked([]), draw: none } }

fn usual_draw() -> Draw { checked([]).draw else panic("it has one") }

fn calling(called: List<Text>) -> Lesson {
  require called.size > 1

  Lesson { ..ready(), draw: Draw { ..usual_draw(), called } }
}

fn with_pass(lesson: Lesson, worker_id: Str) -> Lesson {
  var findings = copy lesson.findings
  findings[worker_id] = Finding { outcome: :passed }
  Lesson { ..lesson, findings }
}

fn standing(mark: Mark, lesson_id: Str = "1", finding: Finding? = none) -> Standing {
  Standing { mark, lesson_id, at: Moment.epoch(), finding }
}

// ## Setting up

test "only a manager can set someone else's name" {
  expect broken_rule(State {}, each("ann", "manager"), db => db.names.put("ann", "Ann")) == ""
  expect broken_rule(State {}, "leader", db => db.names.put("ann", "Ann"))
    == "only a manager can set someone else's name"
}

test "only a manager can set things up" {
  expect broken_rule(State {}, "manager", db => db.topics.put("fire", fire)) == ""
  expect broken_rule(State {}, each("leader", "ann"), db => db.topics.put("fire", fire))
    == "only a manager can set things up"
  expect broken_rule(State {}, "leader", db => { db.seasons[0].name = "Mine" })
    == "only a manager can set things up"
  expect broken_rule(State {}, "leader", db => db.crews.put("tower", tower))
    == "only a manager can set things up"
  expect broken_rule(State {}, "leader", db => db.workers.put("ali", worker("ali")))
    == "only a manager can set things up"
}

test "topics and crews are never deleted" {
  (rule, before) = ("topics and crews are never deleted", with_lesson(checked([])))
  expect broken_rule(before, "manager", db => db.topics.remove("fire")) == rule
  expect broken_rule(before, "manager", db => db.crews.remove("tower")) == rule
}

test "a checklist's points leave out blank lines and repeats" {
  topic = Topic { ..fire, checklist: " Exits \r\n\nAlarm\nExits" }
  expect topic.points() == ["Exits", "Alarm"]
}

// ## Staff numbers

test "a new or changed staff number has a digit" {
  (rule, before) = ("a new or changed staff number has a digit", with_lesson(checked([])))
  id = each("e", "new")
  expect broken_rule(before, "manager", db => db.workers.put(id, worker("HK-7"))) == ""
  expect broken_rule(before, "manager", db => db.workers.put(id, worker("HK"))) == rule
  kept = Worker { ..worker("e"), name: "Emad", crew_id: none }
  expect broken_rule(before, "manager", db => db.workers.put("e", kept)) == ""
}

test "a new or changed staff number is nobody else's, however it's spelled" {
  rule = "a new or changed staff number is nobody else's, however it's spelled"
  before = tower_with(["09", "9", "0412", "5"])
  for id in ["new", "5", "09"] {
    expect broken_rule(before, "manager", db => db.workers.put(id, worker(each("412", "009"))))
      == rule
    expect broken_rule(before, "manager", db => db.workers.put(id, worker("90"))) == ""
  }

  expect broken_rule(before, "manager", db => db.workers.put("0412", worker("412"))) == ""
  kept = Worker { ..worker("09"), name: "Farid", crew_id: none }
  expect broken_rule(before, "manager", db => db.workers.put("09", kept)) == ""
}

// ## Removing a worker

// Someone removes e, who is on a list that's ready, as the app would, and then makes one more edit
// in the same change.
fn broken_by_removing(user_id: Str, make_edit: fn(edit State)) -> Text {
  broken_rule(with_lesson(ready()), user_id, db => {
    db.put_lesson("1", ready().without("e"))
    db.workers.remove("e")
    make_edit(edit db)
  })
}

test "only a manager removes a worker" {
  expect broken_by_removing("manager", _ => {}) == ""
  expect broken_by_removing(each("leader", "e"), _ => {}) == "only a manager can set things up"
}

test "nobody who has a standing is removed" {
  var before = tower_with(["e", "ee"])
  before.put_standing("ee", "fire", standing(each(Mark.all)))
  expect broken_rule(before, "manager", db => db.workers.remove("e")) == ""
  expect broken_rule(before, "manager", db => db.workers.remove("ee"))
    == "nobody who has a standing is removed"
}

test "a removed worker is left on no list" {
  lesson = each(ready(), checked([]), signed(checked([:passed, :passed, :passed]), :cleared))
  expect broken_rule(with_lesson(lesson), "manager", db => db.workers.remove(each("a", "e")))
    == "a removed worker is left on no list"
}

test "removing a worker changes nobody else's status" {
  (rule, trimmed) = ("removing a worker changes nobody else's status", ready().without("e"))
  changed = each(trimmed.without("d"), trimmed.reopened())
  expect broken_by_removing("manager", db => db.put_lesson("1", changed)) == rule
  expect broken_by_removing("manager", db => db.workers.put("f", worker("6"))) == rule
  expect broken_by_removing("manager", db => db.topics.put("beds", fire)) == rule
  expect broken_by_removing("manager", db => db.crews.put("lobby", tower)) == rule
}

// ## Seasons

test "a season is never undone" {
  before = State { seasons: [Season { name: "First" }, Season { name: "Second" }] }
  expect broken_rule(before, "manager", db => db.seasons.truncate(each(0, 1)))
    == "a season is never undone"
}

test "a lesson belongs to the season that it was started in" {
  rule = "a lesson belongs to the season that it was started in"
  expect broken_by("leader", ready(), Lesson { ..ready(), season: 1 }) == rule

  var before = with_lesson(signed(checked([:passed, :passed, :passed]), :cleared))
  before.seasons.push(Season { name: "Second" })
  added = Lesson { ..ready(), season: each(0, 1, 2), attendees: [], declared: none }
  expect broken_rule(before, "leader", db => db.add_lesson("2", added))
    == if added.season == 1 { "" } else { rule }
}

const needs_cause =
  "a standing changes only as a lesson that the worker attended is signed off, or as it lapses"

// Someone starts a season that keeps Beds, as the app would, and then makes one more edit in the
// same change. Lesson 1 is on Fire, on which x is cleared and y has failed.
fn broken_by_starting(user_id: Str, lesson: Lesson, make_edit: fn(edit State)) -> Text {
  var before = with_lesson(lesson)
  for topic_id in ["fire", "beds"] { before.put_standing("x", topic_id, standing(:cleared)) }
  before.put_standing("y", "fire", standing(:failed))
  broken_rule(before, user_id, db => {
    db.seasons.push(Season { name: "Second", kept_topics: Set.of([Text("beds")]) })
    if lesson.draw is none { db.lessons.remove("1") }
    db.put_standing("x", "fire", standing(:due_again))
    make_edit(edit db)
  })
}

test "only a manager starts a season" {
  lesson = each(ready(), signed(checked([:passed, :passed, :passed]), :cleared))
  expect broken_by_starting("manager", lesson, _ => {}) == ""
  expect broken_by_starting(each("leader", "x"), lesson, _ => {})
    == "only a manager can set things up"
}

test "a new season only discards lessons, and leaves none open" {
  rule = "a new season leaves no lesson open"
  drawn = checked([:passed, :passed, :passed])
  expect broken_by_starting("manager", ready(), db => db.put_lesson("1", ready())) == rule
  expect broken_by_starting("manager", drawn, _ => {}) == rule
  expect broken_by_starting("manager", drawn, db => db.put_lesson("1", signed(drawn, :cleared)))
    == "a new season edits no lesson, and only discards them"
  expect broken_by_starting(
    "manager",
    each(drawn, signed(drawn, :cleared)),
    db => db.lessons.remove("1"),
  ) == "the attendance and the names never change after the draw"
}

test "a new season lapses every clearance that it doesn't keep, and changes no other standing" {
  expect broken_by_starting(
    "manager",
    ready(),
    db => db.put_standing("x", "fire", standing(:cleared)),
  ) == "a new season lapses every clearance that it doesn't keep"
  expect broken_by_starting(
    "manager",
    ready(),
    db => db.put_standing("y", "fire", standing(:due_again)),
  ) == "anyone who failed stays uncleared until they pass in person"

  (worker_id, topic_id, given) = each(
    ("x", "beds", standing(:due_again)),
    ("x", "fire", standing(:needs_lesson)),
    ("x", "fire", Standing { ..standing(:due_again), at: Moment.epoch() + 1h }),
    ("y", "beds", standing(:due_again)),
  )
  expect broken_by_starting("manager", ready(), db => db.put_standing(worker_id, topic_id, given))
    == needs_cause
}

test "a clearance lapses only as a season starts, and no season brings it back" {
  var before = State {}
  before.put_standing("x", "fire", standing(:cleared))
  expect broken_rule(before, "manager", db => db.put_standing("x", "fire", standing(:due_again)))
    == needs_cause

  before.put_standing("x", "fire", standing(:due_again))
  expect broken_rule(before, "manager", db => {
    db.seasons.push(Season { name: "Second", kept_topics: Set.of([Text("fire")]) })
    db.put_standing("x", "fire", standing(:cleared))
  }) == "a worker is cleared only with their crew, or by passing in a check of rechecks"
}

// ## Teaching

test "only its own leader teaches a crew and declares it ready" {
  rule = "only its own leader teaches a crew and declares it ready"
  (undeclared, shorter) = (Lesson { ..ready(), declared: none }, ready().without("e"))
  expect broken_by("leader", undeclared, ready()) == ""
  expect broken_by("manager", ready(), shorter) == ""
  expect broken_by("leader", ready(), Lesson { ..ready(), crew_id: "lobby" }) == rule
  expect broken_by("rival", ready(), shorter) == rule
  expect broken_by("leader", undeclared, Lesson { ..ready(), declared: stamp }) == rule

  other = each("rival", "manager", "a")
  expect broken_by(other, undeclared, ready()) == rule
  expect broken_by(other, shorter, ready()) == rule
  expect broken_rule(with_lesson(ready()), other, db => db.lessons.remove("1")) == rule
  on_beds = Lesson { ..undeclared, topic_id: "beds" }
  expect broken_rule(with_lesson(ready()), other, db => db.add_lesson("2", on_beds)) == rule
}

// The leader adds one name to `lesson`.
fn broken_by_ticking(lesson: Lesson, worker_id: Str) -> Text {
  var before = with_lesson(lesson)
  for id in ["new", "failed", "cleared"] { before.workers.put(id, worker(StaffNumber(id))) }
  before.workers.put("moved", Worker { ..worker("moved"), crew_id: "lobby" })
  before.workers.put("left", Worker { ..worker("left"), crew_id: none })
  before.put_standing("failed", "fire", standing(:failed, "0"))
  before.put_standing("cleared", "fire", standing(:cleared, "0"))
  before.put_standing("new", "beds", standing(:cleared, "0"))
  attendees = lesson.attendees + [Text(worker_id)]
  broken_rule(before, "leader", db => db.put_lesson("1", Lesson { ..lesson, attendees }))
}

test "only the crew's own uncleared workers are ticked, and not once it's declared ready" {
  rule = "only the crew's own uncleared workers are ticked, and not once it's declared ready"
  undeclared = Lesson { ..ready(), declared: none }
  expect broken_by_ticking(undeclared, each("new", "failed")) == ""
  expect broken_by_ticking(undeclared, each("cleared", "moved", "left", "unknown")) == rule
  expect broken_by_ticking(ready(), "new") == rule
}

test "a crew, and a worker, can have only one open lesson on a topic" {
  db = with_lesson(checked([]))
  (same_crew, same_workers) =
    (Lesson { ..ready(), attendees: ["z"] }, Lesson { ..ready(), crew_id: "lobby" })
  expect db.lessons.has_conflict("2", Private("tower", same_crew))
  expect db.lessons.has_conflict("2", Private("lobby", same_workers))
  expect not db.lessons.has_conflict("2", Private("lobby", Lesson {
    ..same_crew,
    crew_id: "lobby",
  }))
}

// ## The draw

test "names are drawn from those who attended, once they're ready" {
  rule = "names are drawn from those who attended, once they're ready"
  undeclared = Lesson { ..checked([]), declared: none }
  expect broken_by("manager", Lesson { ..undeclared, draw: none }, undeclared) == rule
  without_c = Lesson { ..checked([]), attendees: ["a", "b", "d"] }
  expect broken_by("manager", Lesson { ..without_c, draw: none }, without_c) == rule
  expect broken_by("manager", ready(), Lesson { ..checked([]), attendees: ["a", "b", "c"] }) == rule
}

test "the attendance and the names never change after the draw" {
  rule = "the attendance and the names never change after the draw"
  drawn = checked([])
  draw = drawn.draw else panic("it has one")
  changed = each(
    Lesson { ..drawn, attendees: ["a", "b", "c"] },
    Lesson { ..drawn, draw: none },
    Lesson { ..drawn, draw: Draw { ..draw, called: ["a", "b", "d"] } },
    Lesson { ..drawn, draw: Draw { ..draw, failure_limit: 2 } },
  )
  expect broken_by("manager", drawn, changed) == rule
  expect broken_rule(with_lesson(drawn), "leader", db => db.lessons.remove("1")) == rule
}

// The manager draws, when d has failed before.
fn broken_by_drawing(called: List<Text>, rechecks: List<Text>) -> Text {
  require called.size > 1

  var before = with_lesson(ready())
  before.put_standing("d", "fire", standing(:failed, "0"))
  before.put_standing("e", "fire", standing(:needs_lesson, "0"))
  before.put_standing("e", "beds", standing(:failed, "0"))
  draw = Draw { ..usual_draw(), called, rechecks }
  broken_rule(before, "manager", db => db.put_lesson("1", Lesson { ..ready(), draw }))
}

test "a draw calls every attendee who is owed a recheck" {
  rule = "a draw calls every attendee who is owed a recheck"
  expect broken_by_drawing(["a", "b", "c", "d"], ["d"]) == ""
  expect broken_by_drawing(["a", "b", "c"], []) == rule
  expect broken_by_drawing(["a", "b", "d"], []) == rule
  expect broken_by_drawing(["a", "b", "c", "e"], ["d"]) == rule
  expect broken_by_drawing(["a", "b", "c", "d", "e"], ["d", "e"]) == rule
}

test "a draw has its topic's sample size, limit and checklist" {
  rule = "a draw has its topic's sample size, limit and checklist"
  expect broken_by_drawing(["a", "b", "d"], ["d"]) == rule
  expect broken_by("manager", ready(), each(calling(["a", "b"]), calling(["a", "b", "c", "d"])))
    == rule
  expect broken_by("manager", ready(), calling(["a", "b", "a"]))
    == "nobody is ticked or called twice"

  draw = each(
    Draw { ..usual_draw(), failure_limit: 0 },
    Draw { ..usual_draw(), failure_limit: 2 },
    Draw { ..usual_draw(), points: ["Smile"] },
  )
  expect broken_by("manager", ready(), Lesson { ..ready(), draw }) == rule

  alone = Lesson { ..ready(), attendees: ["a"] }
  small = Draw { ..usual_draw(), called: ["a"] }
  expect broken_by("manager", alone, Lesson { ..alone, draw: small }) == ""
}

// ## Who may check a lesson

test "only a manager checks a crew, and not one that they taught" {
  rule = "only a manager checks a crew, and not one that they taught"
  expect broken_by("manager", ready(), checked([])) == ""
  expect broken_by("leader", ready(), checked([])) == rule
  expect broken_by("leader", checked([]), checked([:passed])) == rule
  own = Lesson { ..checked([]), declared: stamp }
  expect broken_by("manager", Lesson { ..own, draw: none }, own) == rule
  once_own = each(
    Lesson { ..checked([]), former_declarers: ["manager"] },
    Lesson { ..checked([]), tickers: ["manager"] },
    Lesson { ..checked([]), started: stamp },
  )
  expect broken_by("manager", Lesson { ..once_own, draw: none }, once_own) == rule
}

test "a lesson remembers who started it, ticked its list or declared it ready" {
  rule = "a lesson remembers who started it, ticked its list or declared it ready"
  declared = Lesson { ..ready(), started: Stamp { ..stamp, by: "rival" } }
  forgetful = Lesson { ..declared, declared: none }
  reopened = Lesson { ..forgetful, former_declarers: ["leader"] }
  expect broken_by("leader", declared, reopened) == ""
  unticked = forgetful.without("e")
  expect broken_by("leader", forgetful, Lesson { ..unticked, tickers: ["leader"] }) == ""
  expect broken_by("leader", forgetful, unticked) == rule
  on_beds = Lesson { ..forgetful, topic_id: "beds", attendees: [] }
  expect broken_rule(with_lesson(ready()), "leader", db => db.add_lesson("2", on_beds)) == rule

  remembering = each(
    declared,
    reopened,
    Lesson { ..forgetful, tickers: ["leader"] },
    Lesson { ..forgetful, started: stamp },
  )
  expect broken_by(each("leader", "manager"), remembering, forgetful) == rule
}

test "nobody checks a lesson that they attended" {
  (was, now) = each((ready(), checked([])), (checked([]), checked([:passed])))
  var before = with_lesson(was)
  before.workers.put("absent", Worker { ..worker("absent"), account_id: "manager" })
  expect broken_rule(before, "manager", db => db.put_lesson("1", now)) == ""

  before.workers.remove("absent")
  before.workers.put("e", Worker { ..worker("e"), account_id: "manager" })
  expect broken_rule(before, "manager", db => db.put_lesson("1", now))
    == "nobody checks a lesson that they attended"
}

test "an attendee's former account is barred, unless it had gone before their first tick" {
  first_tick: Size = each(0, 1, 2, 3)
  first_ticks = Map.of(["e"], id => (Text(id), first_tick))
  var before = with_lesson(Lesson { ..ready(), first_ticks })
  before.workers.put("e", Worker {
    ..worker("e"),
    former_accounts: ["manager", "manager", "other"],
  })

  expect broken_rule(before, "manager", db => db.put_lesson("1", Lesson {
    ..checked([]),
    first_ticks,
  })) == if first_tick < 2 { "nobody checks a lesson that they attended" } else { "" }
}

test "a worker's record remembers each account that they've had" {
  was = Worker { ..worker("e"), account_id: "second", former_accounts: ["first"] }
  var before = State {}
  before.workers.put("e", was)
  fair = was.with_account(each(none, some(Text("second")), some(Text("third"))))
  expect broken_rule(before, "manager", db => db.workers.put("e", fair)) == ""
  forgetful = each(
    Worker { ..was, account_id: none },
    Worker { ..was, account_id: "third" },
    Worker { ..was, former_accounts: [] },
    Worker { ..was, account_id: "third", former_accounts: ["second", "first"] },
  )
  expect broken_rule(before, "manager", db => db.workers.put("e", forgetful))
    == "a worker's record remembers each account that they've had"
}

test "a lesson remembers when each worker was first ticked" {
  full = Lesson { ..ready(), declared: none }
  (unticked, late) = (full.without("e"), Map.of(["e"], id => (Text(id), Size(1))))
  (was, now) = each(
    (full, Lesson { ..unticked, first_ticks: Map() }),
    (full, Lesson { ..full, first_ticks: late }),
    (unticked, Lesson { ..unticked, first_ticks: Map() }),
    (unticked, Lesson { ..full, first_ticks: late }),
  )
  var before = with_lesson(was)
  before.workers.put("e", Worker { ..worker("e"), former_accounts: ["manager"] })
  expect broken_rule(before, "leader", db => db.put_lesson("1", now))
    == "a lesson remembers when each worker was first ticked"
}

test "nobody takes their own account off the roster while they're in a lesson" {
  for (id, account_id, expected) in [
    ("e", "manager", "nobody takes their own account off the roster while they're in a lesson"),
    ("e", "other", ""),
    ("absent", "manager", ""),
  ] {
    var before = with_lesson(ready())
    linked = Worker { ..worker(StaffNumber(id)), account_id }
    before.workers.put(id, linked)
    expect broken_rule(before, "manager", db => db.workers.put(id, linked.with_account(none)))
      == expected
  }
}

// ## Results

test "only a manager records a result, and only for someone who has been called" {
  rule = "only a manager records a result, and only for someone who has been called"
  expect broken_by("manager", each(checked([]), checked([:failed])), checked([:passed])) == ""
  expect broken_by("leader", ready(), with_pass(ready(), "a")) == rule
  expect broken_by("manager", ready(), with_pass(each(ready(), checked([])), "a")) == rule
  expect broken_by("manager", checked([]), with_pass(checked([]), each("d", "absent"))) == rule
  expect broken_by("manager", checked([:failed]), checked([])) == rule

  on_beds = with_pass(Lesson { ..ready(), topic_id: "beds", attendees: [], declared: none }, "a")
  expect broken_rule(with_lesson(ready()), "leader", db => db.add_lesson("2", on_beds)) == rule
}

test "a check that has been signed off never changes" {
  done = signed(checked([:passed, :passed, :passed]), :cleared)
  changed =
    each(Lesson { ..done, sign_off: none }, signed(checked([:passed, :passed, :no_show]), :cleared))
  expect broken_by("manager", done, changed) == "a check that has been signed off never changes"
}

test "a verdict follows from the results" {
  unjust = each(
    signed(checked([:passed, :passed]), :cleared),
    signed(checked([:passed, :failed, :no_show]), :cleared),
    signed(checked([:passed, :passed, :failed]), :sent_back),
  )
  expect broken_by("manager", checked([]), unjust) == "a verdict follows from the results"
}

test "a verdict doesn't go by the rechecks, and rechecks alone give none" {
  (one, all) = (
    with_rechecks(checked([:passed, :failed, :failed]), ["c"]),
    with_rechecks(checked([:failed, :failed, :passed]), ["a", "b", "c"]),
  )
  unjust = each(
    signed(one, each(:sent_back, :rechecks_done)),
    signed(all, each(:sent_back, :cleared)),
    signed(with_rechecks(checked([:failed, :passed, :passed]), ["b", "c"]), :cleared),
    signed(with_rechecks(checked([:passed, :passed]), ["c"]), :cleared),
    signed(with_rechecks(checked([:passed, :passed]), ["a", "b", "c"]), :rechecks_done),
    Lesson { ..one, sign_off: SignOff { verdict: :cleared, stamp, counted_rechecks: true } },
  )
  expect broken_by("manager", Lesson { ..unjust, sign_off: none }, unjust)
    == "a verdict follows from the results"
}

test "signing off changes no result" {
  recorded = each(checked([:passed, :passed]), checked([:passed, :passed, :failed]))
  expect broken_by("manager", recorded, signed(checked([:passed, :passed, :passed]), :cleared))
    == "signing off changes no result"
}

// ## Standings

const old_failure = Finding { outcome: :failed, note: "Took the lift." }

// The manager signs off `lesson` as the app would, and then makes one more edit in the same change.
// Workers a and d have failed before.
fn broken_by_signing(lesson: Lesson, make_edit: fn(edit State)) -> Text {
  var before = with_lesson(Lesson { ..lesson, sign_off: none })
  for id in ["a", "d"] {
    before.put_standing(id, "fire", standing(:failed, "0", old_failure))
  }

  broken_rule(before, "manager", db => {
    db.put_lesson("1", lesson)
    for id in lesson.attendees {
      if lesson.is_open() { break }
      mark = lesson.mark_for(id, saved_mark(before, id, "fire"))
      finding = if id == "d" { some(old_failure) } else { copy lesson.findings.get(id) }
      db.put_standing(id, "fire", standing(mark, finding: finding))
    }

    make_edit(edit db)
  })
}

fn broken_by_marking(lesson: Lesson, worker_id: Str, mark: Mark, topic_id: Str = "fire") -> Text {
  given = standing(mark, finding: lesson.findings.get(worker_id))
  broken_by_signing(lesson, db => db.put_standing(worker_id, topic_id, given))
}

test "a worker is cleared only with their crew, or by passing in a check of rechecks" {
  rule = "a worker is cleared only with their crew, or by passing in a check of rechecks"
  lesson = signed(checked([:passed, :passed, :passed]), :cleared)
  expect broken_by_marking(lesson, "e", :cleared) == ""
  expect broken_by_marking(lesson, "absent", :cleared) == rule
  expect broken_by_marking(lesson, "e", :cleared, topic_id: "beds") == rule
  expect broken_by_marking(Lesson { ..lesson, sign_off: none }, "e", :cleared) == rule
  expect broken_rule(
    with_lesson(lesson),
    "e",
    db => db.put_standing("e", "fire", standing(:cleared)),
  ) == rule

  rechecked = signed(with_rechecks(lesson, ["a", "b", "c"]), :rechecks_done)
  expect broken_by_marking(rechecked, "a", :cleared) == ""
  expect broken_by_marking(rechecked, "e", :cleared) == rule

  var before = with_lesson(checked([:failed, :failed]))
  for id in ["a", "b"] { before.put_standing(id, "fire", standing(:failed, "0")) }
  expect broken_rule(before, "manager", db => {
    db.put_lesson("1", signed(checked([:failed, :failed]), :sent_back))
    db.put_standing("e", "fire", standing(:cleared))
  }) == rule
}

test "anyone who failed stays uncleared until they pass in person" {
  rule = "anyone who failed stays uncleared until they pass in person"
  lesson = signed(checked([:passed, :passed, :passed]), :cleared)
  expect broken_by_marking(lesson, "a", :cleared) == ""
  expect broken_by_marking(lesson, "d", each(:cleared, :needs_lesson)) == rule

  var before = State {}
  before.put_standing("d", "fire", standing(:failed))
  expect broken_rule(before, "manager", db => db.standings.remove(("d", "fire"))) == rule
}

test "a standing changes only as a lesson that the worker attended is signed off" {
  rule = needs_cause
  lesson = signed(checked([:passed, :passed, :passed]), :cleared)
  mark = each(Mark.failed, Mark.needs_lesson)
  expect broken_by_marking(lesson, "absent", mark) == rule
  expect broken_by_marking(lesson, "e", mark, topic_id: "beds") == rule
  expect broken_by_marking(checked([:passed, :failed]), "b", mark) == rule

  var before = with_lesson(lesson)
  before.put_standing("e", "fire", standing(:cleared))
  expect broken_rule(before, "manager", db => db.put_standing("e", "fire", standing(mark))) == rule
  expect broken_rule(before, "manager", db => db.standings.remove(("e", "fire"))) == rule
}

test "signing off gives every attendee the standing that they earned" {
  rule = "signing off gives every attendee the standing that they earned"
  cleared = signed(checked([:passed, :failed, :passed]), :cleared)
  sent_back = signed(checked([:passed, :failed, :no_show]), :sent_back)
  expect broken_by_marking(cleared, each("a", "c", "e"), each(:needs_lesson, :failed, :due_again))
    == rule
  expect broken_by_marking(sent_back, each("a", "e"), :failed) == rule

  lesson = each(cleared, sent_back)
  expect broken_by_signing(lesson, _ => {}) == ""
  expect broken_by_signing(lesson, db => db.standings.remove(("e", "fire"))) == rule
}

test "signing off marks everyone who failed" {
  rule = "signing off gives every attendee the standing that they earned"
  lesson = signed(checked([:passed, each(:failed, :no_show), :passed]), :cleared)
  expect broken_by_marking(lesson, "b", :failed) == ""
  expect broken_by_marking(lesson, "b", each(:cleared, :needs_lesson)) == rule
  expect broken_by_signing(lesson, db => db.standings.remove(("b", "fire"))) == rule
}

test "a standing shows the worker's own result, and nobody else's" {
  lesson = signed(checked([:passed, :failed, :passed]), :cleared)
  (id, given) = each(
    ("b", standing(:failed, finding: old_failure)),
    ("d", standing(:failed, finding: lesson.findings.get("b"))),
    ("e", standing(:cleared, finding: lesson.findings.get("a"))),
  )
  expect broken_by_signing(lesson, db => db.put_standing(id, "fire", given))
    == "signing off gives every attendee the standing that they earned"
}

test "a cleared worker stays cleared" {
  lesson = checked([:failed, :failed])
  var before = with_lesson(lesson)
  before.put_standing(each("a", "e"), "fire", standing(:cleared, "0"))
  expect broken_rule(before, "manager", db => {
    db.put_lesson("1", signed(lesson, :sent_back))
    for id in lesson.attendees {
      mark = if lesson.has_failed(id) { Mark.failed } else { :needs_lesson }
      db.put_standing(id, "fire", standing(mark, finding: lesson.findings.get(id)))
    }
  }) == "a cleared worker stays cleared, until a season lapses that"
}

// ## Invariants

// A lesson that an earlier release might have saved. No rule objects to its next result.
fn broken_by_old(lesson: Lesson) -> Text { broken_by("manager", lesson, with_pass(lesson, "a")) }

test "a lesson is private to its own crew, and a standing to its own worker" {
  expect broken_rule(with_lesson(ready()), "leader", db => {
    db.lessons.put("1", Private("lobby", ready()))
  }) == "a lesson is private to its own crew"

  expect broken_by_signing(signed(checked([:passed, :passed, :passed]), :cleared), db => {
    db.standings.put(("e", "fire"), Private("a", standing(:cleared)))
  }) == "a standing is private to its own worker"
}

test "nobody is ticked or called twice" {
  expect broken_by_old(checked([])) == ""
  twice = each(Lesson { ..checked([]), attendees: ["a", "b", "c", "b"] }, calling(["a", "b", "a"]))
  expect broken_by_old(twice) == "nobody is ticked or called twice"
}

test "only attendees are called, and only those who are called have results" {
  stray = each(calling(["a", "b", "absent"]), with_pass(checked([]), "d"))
  rule = "only attendees are called, and only those who are called have results"
  expect broken_by_old(stray) == rule
  undrawn = with_pass(ready(), "a")
  expect broken_by("leader", undrawn, undrawn.without("e")) == rule
}

test "nobody is in an open lesson on a topic that they're cleared on" {
  var before = with_lesson(checked([]))
  before.put_standing("e", "beds", standing(:cleared, "0"))
  expect broken_rule(before, "manager", db => db.put_lesson("1", checked([:passed]))) == ""
  before.put_standing("e", "fire", standing(:cleared, "0"))
  expect broken_rule(before, "manager", db => db.put_lesson("1", checked([:passed])))
    == "nobody is in an open lesson on a topic that they're cleared on"
}

test "until the draw, a list has only the crew's own workers" {
  rule = "until the draw, a list has only the crew's own workers"
  moved = Worker { ..worker("e"), crew_id: each(some(Text("lobby")), none) }
  expect broken_rule(with_lesson(checked([])), "manager", db => db.workers.put("e", moved)) == ""
  expect broken_rule(with_lesson(ready()), "manager", db => db.workers.put("e", moved)) == rule
  expect broken_rule(with_lesson(ready()), "manager", db => {
    db.workers.put("e", moved)
    db.put_lesson("1", ready().without("e"))
  }) == ""

  stale = Lesson { ..ready(), attendees: ["a", "gone"] }
  expect broken_by("leader", stale, stale.without("a")) == rule
}
