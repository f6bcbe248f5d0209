// The rules on seasons. What a lapse may do to a standing is in standings.stet.
part of state

fn check_seasons(before: State, after: State, edit tx: saved_state.Tx) {
  State { seasons, lessons, .. } = after
  starts_season = has_new_season(before, after)

  kept_seasons = tx.keeps_rule("a season is never undone", seasons.size >= before.seasons.size)
  proved require kept_seasons

  kept_lesson_seasons = tx.keeps_rule(
    "a lesson belongs to the season that it was started in",
    lessons.all_changes(before.lessons, (_, was, now) => {
      lesson = opened(now) else return true
      lesson.season == (opened(was)?.season else before.current_season())
    }),
  )
  proved require kept_lesson_seasons

  kept_past = tx.keeps_rule(
    "a new season edits no lesson, and only discards them",
    lessons.all_changes(before.lessons, (_, _, now) => not starts_season or opened(now) is none),
  )
  proved require kept_past

  // A drawn lesson can't be deleted, so this makes a season wait for every check to be signed
  // off. Only an open lesson can clear anyone, so whichever does was started this season.
  kept_fresh_start = tx.keeps_rule(
    "a new season leaves no lesson open",
    not starts_season or after.all_open_lesson_ids().is_empty(),
  )
  proved require kept_fresh_start

  kept_lapsing = tx.keeps_rule(
    "a new season lapses every clearance that it doesn't keep",
    not starts_season or after.clearances_outside(seasons[seasons.size - 1].kept_topics).is_empty(),
  )
  proved require kept_lapsing
}
