// When each worker was first ticked for a lesson, which decides whose accounts are barred from
// checking it. A first tick is saved as how many former accounts the worker had by then.
//
// That's nearly always 0, and earlier releases didn't save it, so `Lesson.first_ticks` leaves most
// workers out. A missing entry means 0 for someone who is on the list, and for anyone else that
// they've never been ticked. So whoever comes off the list has to be given an entry.
//
// Only this file reads or fills that map, apart from the rules and claims that check it.
part of lesson

// Returns none if they've never been ticked.
pub fn Lesson.first_tick(self, worker_id: Str) -> Size? {
  if @first_ticks.get(worker_id) is some(count) { return count }
  if @attendees.has(worker_id) { 0 } else { none }
}

// The same for someone who is known to be on the list, without searching it for them.
pub fn Lesson.first_tick_of_attendee(self, worker_id: Str) -> Size {
  claim if @attendees.has(worker_id) { @first_tick(worker_id) == result }

  @first_ticks.get(worker_id) else 0
}

// `former_accounts` says how many a worker has had by now.
pub fn Lesson.first_ticks_after_ticking(
  self,
  worker_ids: [Text],
  former_accounts: fn(Text) -> Size,
) -> Map<Text, Size> {
  claim every id, _ in @first_ticks { result.has(id) }
  claim every id, count in result { count == (@first_tick(id) else former_accounts(id)) }

  var counts = copy @first_ticks
  for id in worker_ids {
    invariant every it, count in counts { count == (@first_tick(it) else former_accounts(it)) }

    if @first_tick(id) is not none { continue }
    count = former_accounts(id)
    if count > 0 { counts[id] = count }
  }

  counts
}

pub fn Lesson.first_ticks_after_unticking(self, worker_ids: [Text]) -> Map<Text, Size> {
  claim every id: Text {
    result.get(id) == if worker_ids.has(id) { @first_tick(id) } else { @first_ticks.get(id) }
  }

  var counts = copy @first_ticks
  for done, id in worker_ids {
    invariant every it: Text {
      counts.get(it)
        == if worker_ids[..done].has(it) { @first_tick(it) } else { @first_ticks.get(it) }
    }

    if @first_tick(id) is some(count) { counts[id] = count }
  }

  counts
}
