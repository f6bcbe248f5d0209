// Finding rows by their indexes, and saving the private ones. No code here opens a private row, but
// an index is made from what's in them, so these lookups tell a little of that.
part of state

pub fn State.current_season(self) -> Int { @seasons.size - 1 }

pub fn State.worker_ids(self, crew_id: Str) -> List<Text> {
  @workers.all_with_key(it => it.crew, crew_id).keys()
}

// Everyone who hasn't left.
pub fn State.worker_ids_in_crews(self) -> List<Text> { @workers.all_by(it => it.crew).keys() }

pub fn State.worker_with_account(self, account_id: Str) -> (Text, Worker)? {
  @workers.find(it => it.account, account_id)
}

// There's at most one, unless an earlier release saved the number under several spellings.
pub fn State.holders_of(self, number: StaffNumber) -> List<(Text, Worker)> {
  claim every id: Text {
    result.any(((holder_id, _)) => holder_id == id) == @holds(id, number)
  }

  claim every (id, holder) in result { identical(@workers.row(id), some(holder)) }

  @workers.all_with_key(it => it.number_key, number_key(number)).to_list()
}

pub fn State.crew_of(self, worker: Worker) -> Crew? { @crews.get(try worker.crew_id) }

// The topics that a crew needs, by id, oldest first.
pub fn State.topics_for(self, crew: Crew) -> List<(Text, Topic)> {
  @topics.all().to_list().filter(((_, topic)) => crew.needs(topic))
}

pub fn State.lesson_ids(self, crew_id: Str) -> List<Text> {
  @lessons.all_by(it => it.course).under(crew_id).keys()
}

// Oldest first, since a later id sorts after an earlier one.
pub fn State.lesson_ids_this_season(self, crew_id: Str, topic_id: Str) -> List<Text> {
  @lessons.all_with_key(it => it.season_course, (@current_season(), topic_id, crew_id)).keys()
}

// Every crew's, oldest first.
pub fn State.lesson_ids_on_topic(self, season: Int, topic_id: Str) -> List<Text> {
  @lessons.all_by(it => it.season_course).under((season, topic_id)).keys().sorted()
}

// Every crew's, oldest first.
pub fn State.all_open_lesson_ids(self) -> List<Text> {
  claim every id: Text {
    result.has(id) == (@lesson_row(id) is some(lesson) and lesson.is_open())
  }

  @lessons.all_with_key(it => it.is_open, true).keys()
}

pub fn State.open_lesson_ids(self, crew_id: Str) -> List<Text> {
  @lessons.all_by(it => it.open_course).under(crew_id).keys()
}

pub fn State.open_lesson_id(self, crew_id: Str, topic_id: Str) -> Text? {
  claim if result is none {
    every id: Text { not is_open_for(opened(@lessons.row(id)), crew_id, topic_id) }
  }

  @lessons.find(it => it.open_course, (crew_id, topic_id))?.0
}

// The open lesson on a topic for which this worker is ticked.
pub fn State.lesson_id_attended(self, worker_id: Str, topic_id: Str) -> Text? {
  claim if result is none { @is_free(worker_id, topic_id) }

  @lessons.find(it => it.open_attendee, (worker_id, topic_id))?.0
}

// The same, for every topic.
pub fn State.lesson_ids_attended(self, worker_id: Str) -> List<Text> {
  @lessons.all_by(it => it.open_attendee).under(worker_id).keys()
}

// Whether any check that's signed off has covered the worker.
pub fn State.has_standing(self, worker_id: Str) -> Bool { @standings.count_under(worker_id) > 0 }

// ## Who is cleared, and how many have failed

// These two tell what's in the standings, so claims in main.stet keep them for access.stet, which
// only answers a manager, and for the rules.

// The keys of the standings that are cleared, on any topic but these.
pub fn State.clearances_outside(self, topic_ids: Set<Text>) -> List<(Text, Text)> {
  claim every key: (Text, Text) { result.has(key) == @is_cleared_outside(topic_ids, key) }

  var keys = List<(Text, Text)>()
  for row in @standings.all_with_key(it => it.mark, Mark.cleared.name) {
    invariant every it: (Text, Text) {
      keys.has(it) == (@is_cleared_outside(topic_ids, it) and _rest.rows_left().get(it) is none)
    }

    key = row.key()
    if not topic_ids.has(key.1) { keys.push(key) }
  }

  keys
}

pub fn State.failure_count(self) -> Int { @standings.count_by(it => it.mark, Mark.failed.name) }

// ## Saving private rows

pub fn State.add_lesson(edit self, id: Str, lesson: Lesson) {
  @lessons.insert(id, Private(lesson.crew_id, lesson))
}

pub fn State.put_lesson(edit self, id: Str, lesson: Lesson) {
  @lessons.put(id, Private(lesson.crew_id, lesson))
}

// This is `put_lesson` for an edit to an open lesson's list, draw or results. It carries the proof
// that the state stays valid, which the prover can't find alone.
pub fn State.put_edited_lesson(edit self, id: Str, edited: Lesson) {
  proved require if @is_valid() { @is_sound_edit(id, edited) }
  claim if (old self).is_valid() { @is_valid() }

  @put_lesson(id, edited)
  prove if (old self).is_valid() { @is_valid() } by {
    if (old self).is_valid() and (old self).lesson_row(id) is some(was) {
      editing_keeps_valid(old self, self, id, was, edited)
    }
  }
}

pub fn State.put_standing(edit self, worker_id: Str, topic_id: Str, standing: Standing) {
  @standings.put((worker_id, topic_id), Private(worker_id, standing))
}

// ## For proofs, which may look inside any row since they never run

pub spec fn State.lesson_row(self, id: Text) -> Lesson? { opened(@lessons.row(id)) }

pub spec fn State.standing_row(self, key: (Text, Text)) -> Standing? { opened(@standings.row(key)) }

pub spec fn State.holds(self, worker_id: Text, number: StaffNumber) -> Bool {
  @workers.row(worker_id) is some(worker) and number_key(worker.staff_number) == number_key(number)
}

pub spec fn State.is_cleared_outside(self, topic_ids: Set<Text>, key: (Text, Text)) -> Bool {
  @standing_row(key)?.mark == :cleared and not topic_ids.has(key.1)
}

// Whether the worker is in no open lesson on the topic.
pub spec fn State.is_free(self, worker_id: Text, topic_id: Text) -> Bool {
  every id: Text {
    not is_open_with(opened(@lessons.row(id)), worker_id, topic_id)
  }
}

spec fn is_open_with(lesson: Lesson?, worker_id: Text, topic_id: Text) -> Bool {
  lesson is some(it) and it.is_open() and it.topic_id == topic_id and it.attendees.has(worker_id)
}

spec fn is_open_for(lesson: Lesson?, crew_id: Text, topic_id: Text) -> Bool {
  lesson is some(it) and it.is_open() and it.topic_id == topic_id and it.crew_id == crew_id
}
