// The words that the server and the page both use for how training is going.

// A lesson goes from `teaching` to `checking`, and then ends in one of the last three.
pub type Stage = teaching | ready | checking | cleared | sent_back | rechecks_done

// How one worker's spot check went. Not coming counts as a failure.
pub type Outcome = passed | failed | no_show

// Where a signed-off check has left one worker, on one topic. A clearance that a new season has
// lapsed is `due_again`.
pub type Mark = cleared | needs_lesson | failed | due_again

// Where one worker is with one topic, counting a lesson that's still open. Someone who has
// `attended` is waiting for the check, or for its verdict.
pub type Status = not_taught | attended | called | needs_lesson | failed | cleared | due_again

// Where one crew is with one topic. It's `catching_up` if some of it is left, once others have been
// cleared or its rechecks are done.
pub type CourseState = not_taught | teaching | ready | checking | sent_back | catching_up | cleared
