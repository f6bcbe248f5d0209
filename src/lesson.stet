// One lesson that a crew is given on a topic, from its attendance to its verdict. These are plain
// values, which know nothing of the store or of who is asking.
must only panic explicitly

part first_ticks

import ../share/stages { Mark, Outcome, Stage }

// Who did something, by account id, and when.
pub data Stamp { by: Text, at: Moment }

// `called` is everyone whom the manager has to check. That includes the `rechecks`, who are called
// because they have failed before. The limit and the points are the topic's at the time.
pub data Draw {
  called: List<Text>,
  rechecks: List<Text>,
  failure_limit: Size,
  points: List<Text>,
  stamp: Stamp,
} where not called.is_empty()

// Those who were drawn at random.
pub fn Draw.sample(self) -> List<Text> { @called.filter(id => not @rechecks.has(id)) }

// How many of `counted` may fail. In a very small class, the topic's limit could let them all.
pub fn Draw.limit_among(self, counted: [Text]) -> Int? {
  if counted.is_empty() { none } else { min(@failure_limit, counted.size - 1) }
}

pub type Note = Text where it.char_count() <= 500, "Keep the note to 500 characters."

// `missed` has some of the draw's points.
pub data Finding { outcome: Outcome, missed: List<Text> = [], note: Note = "" }

// If nobody was drawn at random, a check says nothing about the crew, and ends as `rechecks_done`.
pub type Verdict = cleared | sent_back | rechecks_done

// Earlier releases counted rechecks toward the limit, so the default is for what they signed off.
pub data SignOff { verdict: Verdict, stamp: Stamp, counted_rechecks: Bool = true }

// Workers go by their ids. `round` counts the crew's lessons on this topic, from 1, in all seasons.
// `season` is the number of the one that it was started in.
// `tickers` has the accounts that have ticked or unticked anyone, and `former_declarers` those
// whose declarations have been taken back. first_ticks.stet explains `first_ticks`.
pub data Lesson {
  crew_id: Text,
  topic_id: Text,
  round: Int,
  season: Int = 0,
  started: Stamp,
  attendees: List<Text> = [],
  first_ticks: Map<Text, Size> = Map(),
  tickers: List<Text> = [],
  declared: Stamp? = none,
  former_declarers: List<Text> = [],
  draw: Draw? = none,
  findings: Map<Text, Finding> = Map(),
  sign_off: SignOff? = none,
} where sign_off is none or draw is not none

pub fn Lesson.stage(self) -> Stage {
  match @sign_off?.verdict {
    some(:cleared) => :cleared
    some(:sent_back) => :sent_back
    some(:rechecks_done) => :rechecks_done
    none if @draw is not none => :checking
    none if @declared is not none => :ready
    none => :teaching
  }
}

pub fn Lesson.last_step(self) -> Stamp {
  @sign_off?.stamp else @draw?.stamp else @declared else @started
}

pub fn Lesson.is_open(self) -> Bool { @sign_off is none }

// Whether they started it, ticked or unticked anyone, or have ever declared it ready.
pub fn Lesson.was_taught_by(self, account_id: Str) -> Bool {
  @started.by == account_id
    or @tickers.has(account_id)
    or @declared?.by == account_id
    or @former_declarers.has(account_id)
}

pub fn Lesson.has_teachers_of(self, was: Lesson) -> Bool {
  @was_taught_by(was.started.by)
    and was.tickers.all(id => @was_taught_by(id))
    and was.former_declarers.all(id => @was_taught_by(id))
    and (if was.declared is some(stamp) { @was_taught_by(stamp.by) } else { true })
}

// Takes back the declaration, if there is one.
pub fn Lesson.reopened(self) -> Lesson {
  stamp = @declared else return self
  var former_declarers = copy @former_declarers
  if not former_declarers.has(stamp.by) { former_declarers.push(stamp.by) }
  Lesson { ..self, declared: none, former_declarers }
}

// A crew with nobody left on its list is no longer ready.
pub fn Lesson.without(self, worker_id: Str) -> Lesson {
  claim if @draw is none { result.is_trimmed_from(self) }
  claim result.has_lost_only(self, worker_id)

  first_ticks = @first_ticks_after_unticking([Text(worker_id)])
  trimmed = Lesson { ..self, attendees: @attendees.filter(id => id != worker_id), first_ticks }
  if trimmed.attendees.is_empty() { trimmed.reopened() } else { trimmed }
}

pub spec fn Lesson.is_trimmed_from(self, was: Lesson) -> Bool {
  was.draw is none
    and @draw is none
    and @crew_id == was.crew_id
    and @topic_id == was.topic_id
    and @season == was.season
    and identical(@findings, was.findings)
    and (@declared is none or @declared == was.declared)
    and @has_teachers_of(was)
    and (every id: Text { @first_tick(id) == was.first_tick(id) })
    and (every id, _ in was.first_ticks { @first_ticks.has(id) })
    and (if was.attendees.all_distinct(id => id) { @attendees.all_distinct(id => id) })
    and every id in @attendees { was.attendees.has(id) }
}

pub spec fn Lesson.has_lost_only(self, was: Lesson, worker_id: Text) -> Bool {
  not @attendees.has(worker_id)
    and (every id in was.attendees { id == worker_id or @attendees.has(id) })
    and @declared == if @attendees.is_empty() { none } else { was.declared }
}

// Someone who was called twice would have one pass count for two.
pub spec fn Lesson.has_no_repeats(self) -> Bool {
  @attendees.all_distinct(id => id)
    and if @draw is some(draw) { draw.called.all_distinct(id => id) }
}

pub fn Lesson.is_called(self, worker_id: Str) -> Bool {
  @draw is some(draw) and draw.called.has(worker_id)
}

// Those whose results count toward the limit, or did when it was signed off.
pub fn Lesson.counted(self) -> List<Text> {
  draw = @draw else return []
  if @sign_off?.counted_rechecks == true { draw.called } else { draw.sample() }
}

pub fn Lesson.has_passed(self, worker_id: Str) -> Bool {
  claim result == (@findings.get(worker_id) is some(finding) and finding.outcome is :passed)

  @findings.get(worker_id)?.outcome == :passed
}

pub fn Lesson.has_failed(self, worker_id: Str) -> Bool {
  claim result
    == (@findings.get(worker_id) is some(finding) and finding.outcome is :failed | :no_show)

  @findings.has(worker_id) and not @has_passed(worker_id)
}

// The verdict that the results so far add up to, or none if it's too early to say. A crew can be
// sent back before everyone has been checked, since the rest couldn't save it.
pub fn Lesson.verdict(self) -> Verdict? {
  claim (result == :cleared) == @has_earned_clearing()
  claim (result == :sent_back) == @is_over_limit()
  claim (result == :rechecks_done) == @has_finished_rechecks()

  // A crew is never cleared unless somebody who was drawn at random has passed.
  claim if result == :cleared {
    @draw is some(drawn)
      and any id in drawn.called { @has_passed(id) and not drawn.rechecks.has(id) }
  }

  draw = try @draw
  (sample, is_complete) = (draw.sample(), draw.called.all(id => @findings.has(id)))
  limit = draw.limit_among(sample) else return if is_complete { :rechecks_done } else { none }
  if sample.count(id => @has_failed(id)) > limit { return :sent_back }
  if is_complete { :cleared } else { none }
}

// These three are the spec's own words, which the claims and the store's rules go by.
pub fn Lesson.has_earned_clearing(self) -> Bool {
  @draw is some(draw)
    and draw.called.all(id => @findings.has(id))
    and not draw.called.all(id => draw.rechecks.has(id))
    and not @is_over_limit()
}

pub fn Lesson.is_over_limit(self) -> Bool {
  draw = @draw else return false
  at_random = draw.called.filter(id => not draw.rechecks.has(id))
  failures = at_random.count(id => @has_failed(id))
  failures > draw.failure_limit or 0 < failures == at_random.size
}

pub fn Lesson.has_finished_rechecks(self) -> Bool {
  @draw is some(draw) and draw.called.all(id => draw.rechecks.has(id) and @findings.has(id))
}

// Where this lesson leaves someone who attended it, given the mark that they came with.
pub fn Lesson.mark_for(self, worker_id: Str, earlier: Mark?) -> Mark {
  claim if @has_failed(worker_id) { result == :failed }
  claim if earlier == :failed and not @has_passed(worker_id) { result == :failed }
  claim if result == :cleared {
    @sign_off?.verdict == :cleared
      or (@sign_off?.verdict == :rechecks_done and @has_passed(worker_id))
  }

  claim if @sign_off?.verdict == :rechecks_done and @has_passed(worker_id) { result == :cleared }

  // Nobody is held back by someone else's failure once the crew is cleared.
  claim if @sign_off?.verdict == :cleared {
    if @has_passed(worker_id) or (earlier != :failed and not @findings.has(worker_id)) {
      result == :cleared
    }
  }

  match @findings.get(worker_id)?.outcome {
    some(:failed) | some(:no_show) => :failed
    some(:passed) if @stage() is :rechecks_done => :cleared
    none if earlier == :failed => :failed
    else => if @stage() is :cleared { :cleared } else { :needs_lesson }
  }
}

// Whatever result a recheck is given, the verdict is the same, and so is everyone else's mark.
pub proof fn recheck_changes_nobody_else(one: Lesson, other: Lesson, rechecked: Text) {
  require one.draw is some(draw) and draw.rechecks.has(rechecked)
  require one.findings.has(rechecked), other.findings.has(rechecked)
  require identical(other, Lesson { ..one, findings: other.findings })
  require every id: Text {
    id == rechecked or other.findings.get(id) == one.findings.get(id)
  }

  claim other.verdict() == one.verdict()
  claim every id: Text {
    every earlier: Mark? {
      id == rechecked or other.mark_for(id, earlier) == one.mark_for(id, earlier)
    }
  }
}
