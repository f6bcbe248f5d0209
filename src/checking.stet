// What the manager does: draw the names for a crew that's ready.
import calls { Seen }
import server/backend { After, Staff, Tx }
import ./access
import ./drawing { Plan }
import ./lesson { Lesson, Stamp }
import ./state { State }
import ./teaching { Attendance }

// The seed is made here and is never sent or saved, so nobody can foresee the names or choose them.
// A transaction can't ask for random bytes, so this returns `After`, and `save` is the transaction.
export mutation draw(_: Staff, seen: Seen<Attendance>) -> After<DrawRequest, ()> {
  After(DrawRequest { seen, seed: Random.bytes(8).load_le64(0) })
}

type DrawRequest { seen: Seen<Attendance>, seed: u64 }

DrawRequest is backend.Change {
  fn save(self, _: Staff, edit db: State, edit tx: Tx) {
    id = @seen.value.lesson_id
    lesson = access.lesson_to_check(db, access.writer(tx), id)
    if lesson.draw is not none {
      fail calls.invalid("The names have already been drawn, and can't be drawn again.")
    }

    if lesson.declared is none {
      fail calls.invalid("The crew's leader hasn't declared it ready.")
    }

    @seen.check_unchanged(Attendance { lesson_id: id, attendees: lesson.attendees })

    topic = access.topic(db, lesson.topic_id)
    plan = Plan {
      sample_size: topic.sample_size,
      failure_limit: topic.failure_limit,
      points: topic.points(),
    }

    drawn = drawing.draw(lesson.attendees, [], plan, @seed, Stamp { by: tx.user_id, at: tx.now })
      else fail calls.invalid("Nobody attended this lesson.")
    db.put_lesson(id, Lesson { ..lesson, draw: drawn })
  }
}
