pub const stamp = Stamp { by: "manager", at: Moment.epoch() }

// Five attended, of whom a, b and c were drawn, and one may fail. `outcomes` are theirs, in order.
pub fn checked(outcomes: [Outcome?]) -> Lesson {
  called: List<Text> = ["a", "b", "c"]
  var findings = Map<Text, Finding>()
  for i, outcome in outcomes {
    if outcome is some(found) { findings[called[i]] = Finding { outcome: found } }
  }

  Lesson {
    crew_id: "tower",
    topic_id: "fire",
    round: 1,
    started: Stamp { ..stamp, by: "leader" },
    attendees: ["a", "b", "c", "d", "e"],
    declared: Stamp { ..stamp, by: "leader" },
    draw: Draw { called, rechecks: [], failure_limit: 1, points: [], stamp },
    findings,
  }
}

pub fn signed(lesson: Lesson, verdict: Verdict) -> Lesson {
  Lesson { ..lesson, sign_off: SignOff { verdict, stamp, counted_rechecks: false } }
}

test "a list that's reopened or emptied remembers, once, who declared it ready" {
  ready = Lesson { ..checked([]), attendees: ["a"], draw: none }
  again = Lesson { ..ready.reopened(), declared: ready.declared }
  undeclared = each(ready.reopened(), ready.without("a"), again.reopened())
  expect undeclared.stage() is :teaching and undeclared.former_declarers == ["leader"]
}

test "a crew is cleared once everyone has a result, with failures up to the limit" {
  expect checked([:passed, :passed, :passed]).verdict() == :cleared
  expect checked([:passed, each(:failed, :no_show), :passed]).verdict() == :cleared
  expect checked([:passed, :passed, none]).verdict() is none
  expect checked([]).verdict() is none
}

test "a crew is sent back as soon as it's over the limit, and not coming counts" {
  expect checked([:failed, each(:failed, :no_show), none]).verdict() == :sent_back
  expect checked([:failed, :failed, :passed]).verdict() == :sent_back
  expect checked([:failed, none, none]).verdict() is none
}

// The same lesson, in which some of a, b and c were called because they had failed before.
pub fn with_rechecks(lesson: Lesson, rechecks: List<Text>) -> Lesson {
  Lesson { ..lesson, draw: lesson.draw.map(draw => Draw { ..draw, rechecks }) }
}

test "a recheck needs a result, but only those drawn at random count, and can't all fail" {
  recheck = each(Outcome.all)
  expect with_rechecks(checked([:passed, :failed, recheck]), ["c"]).verdict() == :cleared
  expect with_rechecks(checked([:passed, :passed, none]), ["c"]).verdict() is none
  expect with_rechecks(checked([:failed, :failed, recheck]), ["c"]).verdict() == :sent_back
  expect with_rechecks(checked([:failed, recheck, none]), ["b", "c"]).verdict() == :sent_back
}

test "a check of rechecks alone is done once each has a result" {
  outcome = each(Outcome.all)
  expect with_rechecks(checked([outcome, outcome, none]), ["a", "b", "c"]).verdict() is none
  expect with_rechecks(checked([outcome, outcome, outcome]), ["a", "b", "c"]).verdict()
    == :rechecks_done
}

test "a cleared crew clears everyone but those who failed, now or earlier" {
  lesson = signed(checked([:passed, each(:failed, :no_show), :passed]), :cleared)
  expect lesson.mark_for(each("a", "d"), none) == :cleared
  expect lesson.mark_for("d", :needs_lesson) == :cleared
  expect lesson.mark_for("b", none) == :failed
  expect lesson.mark_for("d", :failed) == :failed
  expect lesson.mark_for("a", :failed) == :cleared
}

test "a crew that's sent back clears nobody, not even those who passed" {
  lesson = signed(checked([:passed, :failed, :failed]), :sent_back)
  expect lesson.mark_for(each("a", "d"), none) == :needs_lesson
  expect lesson.mark_for("a", :failed) == :needs_lesson
  expect lesson.mark_for(each("b", "d"), :failed) == :failed
}
