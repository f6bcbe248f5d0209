// Checks that were saved while rechecks still counted toward the limit.
import ./lesson { checked, SignOff, stamp, with_rechecks }
import ./saved_rows { tower_with }

fn shown(lesson: Lesson) -> Check {
  check_of(tower_with(lesson.attendees), "1", lesson) else panic("it has been drawn")
}

test "a check that an earlier release signed off is shown as it was judged" {
  rechecks: List<Text> = each(["b", "c"], ["a", "b", "c"])
  lesson = with_rechecks(checked([:passed, :failed, :failed]), rechecks)
  check = shown(Lesson { ..lesson, sign_off: SignOff { verdict: :sent_back, stamp } })
  expect check.verdict == :sent_back and check.failure_limit == 1
  expect check.called.all(it => it.is_counted)
}

test "a check that it had only drawn goes by today's rules" {
  check = shown(with_rechecks(checked([:passed, :failed, :failed]), ["b", "c"]))
  expect check.verdict == :cleared and check.failure_limit == 0
  expect check.called.map(it => it.is_counted) == [true, false, false]
}
