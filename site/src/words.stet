// Phrases that several screens use.
import ../../share/stages { Outcome }

pub fn limit(failures: Int) -> Text {
  if failures == 0 { "all must pass" } else { "{failures} may fail" }
}

pub fn led_by(leader: Text?) -> Text {
  if leader is some(name) { "Led by {name}" } else { "No leader yet" }
}

pub table outcome(of: Outcome) -> Str {
  :passed  => "Passed"
  :failed  => "Failed"
  :no_show => "Didn't come"
}
