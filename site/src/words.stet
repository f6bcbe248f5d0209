// Phrases that several screens use.

pub fn limit(failures: Int) -> Text {
  if failures == 0 { "all must pass" } else { "{failures} may fail" }
}
