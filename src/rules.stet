// The rules that run after every change, whichever mutation made it. If one is broken, nothing is
// saved. For each `keeps_rule`, `stet prove` also shows that no mutation can break it. state.tests
// breaks each on purpose.
part of state

pub State is saved_state.Stored {
  keeps_members = true
  keeps_jobs = true
  staff_role = Role.manager.rank()

  fn rules(before: State, after: State, edit tx: saved_state.Tx) {
    State { seasons, names, topics, crews, workers, lessons, standings } = after
    is_manager = tx.role >= Role.manager.rank()
    starts_season = seasons.size > before.seasons.size

    // ## Who may do what

    only_own_name = names.all_changes(before.names, (id, _, _) => id == tx.user_id)
    tx.guard_rule("only a manager can set someone else's name", only_own_name or is_manager)

    is_setup_unchanged = seasons == before.seasons
      and topics.all_changes(before.topics, (_, _, _) => false)
      and crews.all_changes(before.crews, (_, _, _) => false)
      and workers.all_changes(before.workers, (_, _, _) => false)
    kept_setup = tx.keeps_rule("only a manager can set things up", is_manager or is_setup_unchanged)
    proved require kept_setup

    // Lessons and standings name these by id.
    kept_records = tx.keeps_rule(
      "topics and crews are never deleted",
      topics.all_changes(before.topics, (_, _, now) => now is not none)
        and crews.all_changes(before.crews, (_, _, now) => now is not none),
    )
    proved require kept_records

    kept_teaching = tx.keeps_rule(
      "only its own leader teaches a crew and declares it ready",
      lessons.all_changes(
        before.lessons,
        (_, was, now) => may_change(before, tx, opened(was), opened(now))
          or (starts_season and now is none),
      ),
    )
    proved require kept_teaching

    kept_checking = tx.keeps_rule(
      "only a manager checks a crew, and not one that they taught",
      lessons.all_changes(before.lessons, (_, _, now) => may_check(tx, opened(now))),
    )
    proved require kept_checking

    kept_teachers = tx.keeps_rule(
      "a lesson remembers who started it, ticked its list or declared it ready",
      lessons.all_changes(
        before.lessons,
        (_, was, now) => remembers_teachers(tx, opened(was), opened(now)),
      ),
    )
    proved require kept_teachers

    kept_impartial = tx.keeps_rule(
      "nobody checks a lesson that they attended",
      lessons.all_changes(before.lessons, (_, _, now) => {
        lesson = opened(now) else return true
        lesson.draw is none or not has_attended(before, tx.user_id, lesson)
      }),
    )
    proved require kept_impartial

    // This one is only checked, and not proved.
    tx.guard_rule(
      "nobody takes their own account off the roster while they're in a lesson",
      workers.all_changes(before.workers, (id, was, now) => {
        was?.account_id != tx.user_id
          or now?.account_id == tx.user_id
          or before.lesson_ids_attended(id).is_empty()
      }),
    )

    kept_ticks = tx.keeps_rule(
      "only the crew's own uncleared workers are ticked, and not once it's declared ready",
      lessons.all_changes(
        before.lessons,
        (_, was, now) => may_tick(before, opened(was), opened(now)),
      ),
    )
    proved require kept_ticks

    kept_results = tx.keeps_rule(
      "only a manager records a result, and only for someone who has been called",
      lessons.all_changes(
        before.lessons,
        (_, was, now) => may_record(tx, opened(was), opened(now)),
      ),
    )
    proved require kept_results

    // Otherwise a heading or a name could pass for one. Workers saved before this rule keep theirs.
    kept_digits = tx.keeps_rule(
      "a new or changed staff number has a digit",
      workers.all_new_values(
        before.workers,
        worker => worker.staff_number,
        number => number.bytes.any(byte => byte is '0'..='9'),
      ),
    )
    proved require kept_digits

    // A second record would have none of the first one's failures.
    kept_numbers = tx.keeps_rule(
      "a new or changed staff number is nobody else's, however it's spelled",
      workers.all_changes(before.workers, (id, was, now) => {
        number = now?.staff_number else return true
        was?.staff_number == number
          or after.holders_of(number).all(((holder_id, _)) => holder_id == id)
      }),
    )
    proved require kept_numbers

    // ## The draw

    kept_fair = tx.keeps_rule(
      "names are drawn from those who attended, once they're ready",
      lessons.all_changes(before.lessons, (_, was, now) => is_fair_draw(opened(was), opened(now))),
    )
    proved require kept_fair

    kept_frozen = tx.keeps_rule(
      "the attendance and the names never change after the draw",
      lessons.all_changes(before.lessons, (_, was, now) => keeps_draw(opened(was), opened(now))),
    )
    proved require kept_frozen

    kept_rechecks = tx.keeps_rule(
      "a draw calls every attendee who is owed a recheck",
      lessons.all_changes(before.lessons, (_, was, now) => {
        draw = new_draw(opened(was), opened(now)) else return true
        opened(now) is some(lesson) and calls_rechecks(before, lesson, draw)
      }),
    )
    proved require kept_rechecks

    kept_plan = tx.keeps_rule(
      "a draw has its topic's sample size, limit and checklist",
      lessons.all_changes(before.lessons, (_, was, now) => {
        draw = new_draw(opened(was), opened(now)) else return true
        opened(now) is some(lesson) and follows_topic(before, lesson, draw)
      }),
    )
    proved require kept_plan

    // ## What the rule on attending goes by

    kept_accounts = tx.keeps_rule(
      "a worker's record remembers each account that they've had",
      workers.all_changes(before.workers, (_, was, now) => remembers_accounts(was, now)),
    )
    proved require kept_accounts

    kept_first_ticks = tx.keeps_rule(
      "a lesson remembers when each worker was first ticked",
      lessons.all_changes(
        before.lessons,
        (_, was, now) => remembers_first_ticks(before, opened(was), opened(now)),
      ),
    )
    proved require kept_first_ticks

    // ## Seasons

    kept_seasons = tx.keeps_rule("a season is never undone", seasons.size >= before.seasons.size)
    proved require kept_seasons

    kept_lesson_seasons = tx.keeps_rule(
      "a lesson belongs to the season that it was started in",
      lessons.all_changes(before.lessons, (_, was, now) => {
        lesson = opened(now) else return true
        lesson.season == (opened(was)?.season else before.current_season())
      }),
    )
    proved require kept_lesson_seasons

    kept_past = tx.keeps_rule(
      "a new season edits no lesson, and only discards them",
      lessons.all_changes(before.lessons, (_, _, now) => not starts_season or opened(now) is none),
    )
    proved require kept_past

    // A drawn lesson can't be deleted, so this makes a season wait for every check to be signed
    // off. Only an open lesson can clear anyone, so whichever does was started this season.
    kept_fresh_start = tx.keeps_rule(
      "a new season leaves no lesson open",
      not starts_season or after.all_open_lesson_ids().is_empty(),
    )
    proved require kept_fresh_start

    kept_lapsing = tx.keeps_rule(
      "a new season lapses every clearance that it doesn't keep",
      not starts_season
        or after.clearances_outside(seasons[seasons.size - 1].kept_topics).is_empty(),
    )
    proved require kept_lapsing

    // ## Clearing

    kept_final = tx.keeps_rule(
      "a check that has been signed off never changes",
      lessons.all_old_rows(before.lessons, was => opened(was)?.sign_off is none),
    )
    proved require kept_final

    kept_verdicts = tx.keeps_rule(
      "a verdict follows from the results",
      lessons.all_changes(before.lessons, (_, _, now) => has_just_verdict(opened(now))),
    )
    proved require kept_verdicts

    // Otherwise a sign-off could fill in the results that its own verdict needs.
    kept_as_recorded = tx.keeps_rule(
      "signing off changes no result",
      lessons.all_changes(before.lessons, (_, was, now) => {
        opened(now)?.sign_off is none or opened(now)?.findings == opened(was)?.findings
      }),
    )
    proved require kept_as_recorded

    kept_failures = tx.keeps_rule(
      "signing off marks everyone who failed",
      lessons.all_changes(before.lessons, (_, _, now) => marks_failures(after, opened(now))),
    )
    proved require kept_failures

    kept_clearing = tx.keeps_rule(
      "a worker is cleared only with their crew, or by passing in a check of rechecks",
      standings.all_changes(before.standings, ((worker_id, topic_id), _, now) => {
        opened(now)?.mark != :cleared
          or (cause(before, after, worker_id, topic_id, opened(now)) is some(lesson)
            and may_clear(lesson, worker_id))
      }),
    )
    proved require kept_clearing

    kept_uncleared = tx.keeps_rule(
      "anyone who failed stays uncleared until they pass in person",
      standings.all_changes(before.standings, ((worker_id, topic_id), was, now) => {
        opened(was)?.mark != :failed
          or opened(now)?.mark == :failed
          or (cause(before, after, worker_id, topic_id, opened(now)) is some(lesson)
            and lesson.has_passed(worker_id))
      }),
    )
    proved require kept_uncleared

    kept_causes = tx.keeps_rule(
      "a standing changes only as a lesson that the worker attended is signed off, or as it lapses",
      standings.all_changes(before.standings, ((worker_id, topic_id), was, now) => {
        (starts_season and is_lapse(after, topic_id, opened(was), opened(now)))
          or cause(before, after, worker_id, topic_id, opened(now)) is not none
      }),
    )
    proved require kept_causes

    kept_earned = tx.keeps_rule(
      "signing off gives every attendee the standing that they earned",
      lessons.all_changes(
        before.lessons,
        (_, _, now) => marks_everyone(before, after, opened(now)),
      ),
    )
    proved require kept_earned

    // This is proved below, since it only holds if nobody who is cleared is in an open lesson.
    stays_cleared = standings.all_changes(before.standings, ((_, topic_id), was, now) => {
      opened(was)?.mark != :cleared
        or (starts_season and is_lapse(after, topic_id, opened(was), opened(now)))
    })

    tx.guard_rule("a cleared worker stays cleared, until a season lapses that", stays_cleared)

    // ## Removing a worker

    // Otherwise they could be pasted in again without their failure.
    kept_standings = tx.keeps_rule(
      "nobody who has a standing is removed",
      workers.all_changes(before.workers, (id, _, now) => {
        now is not none or after.standings.count_under(id) == 0
      }),
    )
    proved require kept_standings

    // A frozen list can't change, so nobody who is on one can be removed.
    kept_lists = tx.keeps_rule(
      "a removed worker is left on no list",
      workers.all_changes(
        before.workers,
        (id, _, now) => now is not none or is_unlisted(after, id),
      ),
    )
    proved require kept_lists

    removes_nobody = workers.all_changes(before.workers, (_, _, now) => now is not none)
    kept_others = tx.keeps_rule(
      "removing a worker changes nobody else's status",
      removes_nobody
        or (workers.all_changes(before.workers, (_, _, now) => now is none)
          and topics.all_changes(before.topics, (_, _, _) => false)
          and crews.all_changes(before.crews, (_, _, _) => false)
          and standings.all_changes(before.standings, (_, _, _) => false)
          and lessons.all_changes(
            before.lessons,
            (_, was, now) => loses_only_removed(after, opened(was), opened(now)),
          )),
    )
    proved require kept_others

    // Only tests skip the proof, as package.stet makes sure.
    if not tx.skips_proof {
      proved require if before.is_valid() { stays_cleared }
      proved require if before.is_valid() { after.is_valid() }
    }
  }

  fn invariants(before: State, after: State, edit checks: saved_state.Checks) {
    check_invariants(before, after, edit checks)
  }
}

// Only the rules and the invariants may call this, as a claim in main.stet makes sure.
fn opened<T: Copy + Owned>(stored: Private<T>?) -> T? {
  row = try stored
  row.read(private_rows.read_as(row.owner))
}

// The `pub` functions from here on are for other files' claims. Their code can't call one that
// opens a row, for the same reason.
pub fn saved_mark(db: State, worker_id: Str, topic_id: Str) -> Mark? {
  opened(db.standings.get((worker_id, topic_id)))?.mark
}

// A manager may take someone off a list, but can't put them on one or vouch for the crew. A leader
// vouches only in their own name.
fn may_change(before: State, tx: saved_state.Tx, was: Lesson?, now: Lesson?) -> Bool {
  earlier = was
    else return now is some(added) and added.declared is none and leads(before, tx, added.crew_id)
  later = now else return leads(before, tx, earlier.crew_id)
  if later.crew_id != earlier.crew_id or later.topic_id != earlier.topic_id { return false }

  declares_nothing = later.declared is none or later.declared == earlier.declared
  if leads(before, tx, earlier.crew_id) {
    return declares_nothing or later.declared?.by == tx.user_id
  }

  tx.role >= Role.manager.rank()
    and later.attendees.all(id => earlier.attendees.has(id))
    and declares_nothing
}

fn leads(db: State, tx: saved_state.Tx, crew_id: Str) -> Bool {
  Role.leader.rank() <= tx.role < Role.manager.rank()
    and db.crews.get(crew_id)?.leader_id == tx.user_id
}

fn may_check(tx: saved_state.Tx, now: Lesson?) -> Bool {
  lesson = now else return true
  lesson.draw is none or (tx.role >= Role.manager.rank() and not lesson.was_taught_by(tx.user_id))
}

// A manager who moves a worker off the list hasn't taught anyone.
fn remembers_teachers(tx: saved_state.Tx, was: Lesson?, now: Lesson?) -> Bool {
  later = now else return true
  earlier = was else return later.was_taught_by(tx.user_id)
  is_ticking = tx.role < Role.manager.rank() and later.attendees != earlier.attendees
  later.has_teachers_of(earlier) and (not is_ticking or later.was_taught_by(tx.user_id))
}

pub fn has_attended(db: State, account_id: Str, lesson: Lesson) -> Bool {
  lesson.attendees.any(id => {
    db.workers.get(id) is some(worker)
      and has_had(worker, account_id, lesson.first_ticks.get(id) else 0)
  })
}

// Whether the account is the worker's, or has been since they had `since` former ones.
fn has_had(worker: Worker, account_id: Str, since: Size) -> Bool {
  worker.account_id == account_id
    or (worker.former_accounts.find_last_where(id => id == account_id) is some(at) and at >= since)
}

pub fn remembers_accounts(was: Worker?, now: Worker?) -> Bool {
  earlier = was else return true
  later = now else return true
  if earlier.account_id is some(lost) and later.account_id != lost {
    return later.former_accounts == earlier.former_accounts + [lost]
  }

  later.former_accounts == earlier.former_accounts
}

// No change to the roster that obeys that rule lets an account off.
pub proof fn account_stays_barred(was: Worker, now: Worker, account_id: Text, since: Size) {
  require remembers_accounts(was, now), since <= was.former_accounts.size
  claim if has_had(was, account_id, since) { has_had(now, account_id, since) }
}

pub fn remembers_first_ticks(before: State, was: Lesson?, now: Lesson?) -> Bool {
  later = now else return true
  earlier = was else return later.first_ticks.is_empty()
  earlier.attendees.all(id => later.first_tick(id) is not none)
    and earlier.first_ticks.all((id, _) => later.first_ticks.has(id))
    and later.first_ticks.all((id, count) => count == first_tick_by_now(before, earlier, id))
}

// The worker's first tick, if need be counting one that they're given now.
pub fn first_tick_by_now(db: State, lesson: Lesson, worker_id: Str) -> Size {
  lesson.first_tick(worker_id) else db.workers.get(worker_id)?.former_accounts.size else 0
}

fn may_tick(before: State, was: Lesson?, now: Lesson?) -> Bool {
  later = now else return true
  later.attendees.all(id => {
    was?.attendees.has(id) == true or (was?.declared is none and may_attend(before, id, later))
  })
}

pub fn may_attend(db: State, worker_id: Str, lesson: Lesson) -> Bool {
  db.workers.get(worker_id)?.crew_id == lesson.crew_id
    and saved_mark(db, worker_id, lesson.topic_id) != :cleared
}

// This goes by the draw as it was before the change, so no result can arrive with the names. A
// result may be corrected, but not erased.
fn may_record(tx: saved_state.Tx, was: Lesson?, now: Lesson?) -> Bool {
  later = now else return true
  earlier = was else return later.findings.is_empty()
  earlier.findings.all((id, _) => later.findings.has(id)) and later.findings.all((id, finding) => {
    earlier.findings.get(id) == finding
      or (tx.role >= Role.manager.rank() and earlier.is_called(id))
  })
}

fn is_fair_draw(was: Lesson?, now: Lesson?) -> Bool {
  later = now else return true
  draw = later.draw else return true
  earlier = was else return false
  earlier.draw is not none
    or (earlier.declared is not none
      and later.attendees == earlier.attendees
      and draw.called.all(id => earlier.attendees.has(id)))
}

fn keeps_draw(was: Lesson?, now: Lesson?) -> Bool {
  earlier = was else return true
  earlier.draw is none
    or (now is some(later)
      and later.draw == earlier.draw
      and later.attendees == earlier.attendees
      and later.declared == earlier.declared)
}

// Returns the lesson's draw, if it's this change that makes it.
fn new_draw(was: Lesson?, now: Lesson?) -> Draw? {
  if was?.draw is none { now?.draw } else { none }
}

pub fn calls_rechecks(db: State, lesson: Lesson, draw: Draw) -> Bool {
  draw.rechecks == lesson.attendees.filter(id => saved_mark(db, id, lesson.topic_id) == :failed)
    and draw.rechecks.all(id => draw.called.has(id))
}

// The rechecks come on top of the sample. An invariant sees that no name is counted twice.
pub fn follows_topic(db: State, lesson: Lesson, draw: Draw) -> Bool {
  topic = db.topics.get(lesson.topic_id) else return false
  draw.called.size == min(topic.sample_size + draw.rechecks.size, lesson.attendees.size)
    and draw.failure_limit == topic.failure_limit
    and draw.points == topic.points()
}

pub fn has_just_verdict(now: Lesson?) -> Bool {
  lesson = now else return true
  sign_off = lesson.sign_off else return true
  not sign_off.counted_rechecks and match sign_off.verdict {
    :cleared => lesson.has_earned_clearing()
    :sent_back => lesson.is_over_limit()
    :rechecks_done => lesson.has_finished_rechecks()
  }
}

fn marks_failures(after: State, now: Lesson?) -> Bool {
  lesson = now else return true
  lesson.is_open() or lesson.attendees.all(id => {
    not lesson.has_failed(id) or opened(after.standings.get((id, lesson.topic_id)))?.mark == :failed
  })
}

fn marks_everyone(before: State, after: State, now: Lesson?) -> Bool {
  lesson = now else return true
  lesson.is_open() or lesson.attendees.all(id => {
    opened(after.standings.get((id, lesson.topic_id))) is some(given)
      and is_earned(before, lesson, id, given)
  })
}

// A worker is shown their standing's `finding`, so that has to be their own. This doesn't call
// `Lesson.mark_for`, or a slip there would change the rule too.
pub fn is_earned(before: State, signed: Lesson, worker_id: Str, given: Standing) -> Bool {
  earlier = opened(before.standings.get((worker_id, signed.topic_id)))
  own = signed.findings.get(worker_id)
  if own is none and earlier?.mark == :failed {
    return given.mark is :failed and given.finding == earlier?.finding
  }

  given.finding == own and match given.mark {
    :failed => signed.has_failed(worker_id)
    :cleared => not signed.has_failed(worker_id) and may_clear(signed, worker_id)
    :needs_lesson => not signed.has_failed(worker_id) and not may_clear(signed, worker_id)
    :due_again => false
  }
}

fn may_clear(lesson: Lesson, worker_id: Str) -> Bool {
  verdict = lesson.sign_off?.verdict
  verdict == :cleared or (verdict == :rechecks_done and lesson.has_passed(worker_id))
}

// The lesson that a new standing names, provided that this change signs it off, that it's on the
// same topic, and that the worker attended it.
fn cause(before: State, after: State, worker_id: Str, topic_id: Str, now: Standing?) -> Lesson? {
  id = (try now).lesson_id
  (earlier, later) = (try opened(before.lessons.get(id)), try opened(after.lessons.get(id)))
  is_cause = earlier.is_open()
    and not later.is_open()
    and later.topic_id == topic_id
    and later.attendees.has(worker_id)
  if is_cause { later } else { none }
}

fn keeps_topic(db: State, topic_id: Str) -> Bool {
  db.seasons.last() is some(season) and season.kept_topics.has(topic_id)
}

// A lapse changes nothing but the mark, and only of a clearance that the season doesn't keep.
fn is_lapse(after: State, topic_id: Str, was: Standing?, now: Standing?) -> Bool {
  was is some(earned)
    and earned.mark is :cleared
    and now == Standing { ..earned, mark: :due_again }
    and not keeps_topic(after, topic_id)
}

fn is_unlisted(db: State, worker_id: Str) -> Bool {
  db.lessons.all().keys().all(id => opened(db.lessons.get(id))?.attendees.has(worker_id) != true)
}

// The list isn't frozen, keeps everyone who is still on the roster, and stays ready unless it's
// empty.
fn loses_only_removed(after: State, was: Lesson?, now: Lesson?) -> Bool {
  (some(earlier), some(later)) = (was, now) else return false
  later.draw is none
    and earlier.attendees.all(id => later.attendees.has(id) or not after.workers.has(id))
    and later.declared == if later.attendees.is_empty() { none } else { earlier.declared }
}
