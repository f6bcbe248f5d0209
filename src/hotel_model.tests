// Two crews learn two topics side by side, while workers move or are removed, topics change,
// seasons start and the server restarts. After every step, each worker's status, the board and the
// leaders' tasks are compared with a plain model of NOTES.md. The model also says which requests
// have to be accepted, which no rule in rules.stet does.
import calls { Edit, Seen }
import server/scenarios { kill, start }
import ../share/stages { CourseState, Mark, Outcome, Status }
import ./checking
import ./home
import ./hotel { Classroom, everyone, fire_details, Hotel, open_hotel, Setting }
import ./lesson { Finding }
import ./main { play }
import ./seasons { Effects }
import ./state { Name }
import ./statuses
import ./teaching
import ./topics

type Team = tower | lobby
type Subject = fire | beds
type Place = Int where 0 <= it <= 4
type Sample = Int where 1 <= it <= 3
type Steps = Int where 1 <= it <= 3

type Upset =
  | move(Place, Team?)
  | swap(Place)
  | remove(Place)
  | edit_topic(Sample, is_strict: Bool)
  | restart
  | new_season(keeps: [Bool; 2], workers_leave: Bool)

// After any upset, one crew's lesson goes some steps further. Those who stay away aren't ticked,
// and the manager skips anyone who is called and has no outcome in `would`.
data Turn {
  upset: Upset?,
  team: Team,
  subject: Subject,
  steps: Steps,
  stays_away: Place?,
  would: [Outcome?; 5],
  is_good_day: Bool,
}

// A lesson that's ready, or has been drawn if anyone is `called`. Workers go by name.
data Class {
  id: Text,
  attendees: List<Text>,
  called: List<Text> = [],
  at_random: List<Text> = [],
  limit: Int = 0,
  results: Map<Text, Outcome> = Map(),
}

// A check that was signed off this season.
data Signed { id: Text, team: Team, subject: Subject, is_sent_back: Bool, is_rechecks: Bool }

data Model {
  hotel: Hotel,
  topic_ids: [Text; 2],
  topics: [topics.Details; 2],
  teams: Map<Text, Team?>,
  marks: Map<(Text, Subject), Mark> = Map(),
  open: Map<(Team, Subject), Class> = Map(),
  undrawn: Set<(Team, Subject)> = Set(),  // This includes the lessons that nobody is ticked for.
  on_frozen_list: Set<Text> = Set(),
  signed: List<Signed> = [],
  season: Int = 0,
}

test "statuses follow the results, as crews and topics overlap" (turns: [Turn; 10]) with scenarios {
  set_time_limit(2m)
  play(() => {
    hotel = open_hotel()
    beds = topics.Details { title: "Beds", sample_size: 1 }
    var model = Model {
      hotel,
      topic_ids: [copy hotel.fire, hotel.manager.send(Server.topics.add(beds))],
      topics: [fire_details, beds],
      teams: Map.of(everyone, name => (name, some(Team.tower))),
    }

    for name in everyone[3..] { model.move(name, :lobby) }
    for turn in turns {
      if turn.upset is some(upset) { model.suffer(upset, turn.subject) }
      for _ in 0..turn.steps { model.advance(turn) }
      for name in everyone {
        shown = hotel.manager.send(Server.statuses.of_worker(hotel.id_of(name)))
        expected = Subject.all.map(subject => model.status(name, subject))
        is_in_a_crew = model.teams[name] is not none
        expect shown.map(it => it.status)
          == expected.filter(it => is_in_a_crew or it is not :not_taught)
      }

      for team in Team.all { model.check_overview(team) }
    }
  })
}

fn Model.class_of(self, name: Str, subject: Subject) -> Class? {
  for (_, taught), class in @open {
    if taught == subject and class.attendees.has(name) { return class }
  }

  none
}

fn Model.status(self, name: Text, subject: Subject) -> Status {
  if @class_of(name, subject) is some(class) {
    return if class.called.has(name) and not class.results.has(name) { :called } else { :attended }
  }

  match @marks.get((name, subject)) {
    some(:cleared) => :cleared
    some(:failed) => :failed
    some(:needs_lesson) => :needs_lesson
    some(:due_again) => :due_again
    none => :not_taught
  }
}

fn Model.board(self, team: Team, subject: Subject) -> CourseState {
  if @open.get((team, subject)) is some(class) {
    return if class.called.is_empty() { :ready } else { :checking }
  }

  if @undrawn.has((team, subject)) { return :teaching }
  crew = everyone.filter(name => @teams[name] == team).map(name => @status(name, subject))
  checks = @signed.filter(it => it.team == team and it.subject == subject)
  if crew.is_empty() { return :not_taught }
  if crew.all(status => status is :cleared) { return :cleared }
  if checks.any(it => it.is_sent_back) and crew.has(:needs_lesson) { return :sent_back }
  if checks.last()?.is_sent_back == true { return :sent_back }
  if crew.has(:cleared) or checks.last()?.is_rechecks == true { :catching_up } else { :not_taught }
}

fn Model.check_overview(self, team: Team) {
  :overview(shown) =
    @classroom(team, :fire).leader.send(Server.home.show()) else panic("a leader gets the overview")
  expect shown.crews[0].courses.map(it => it.state) == Subject.all.map(it => @board(team, it))

  to_teach_again = Subject.all.filter(it => @board(team, it) is :sent_back).filter_map(subject => {
    @signed.last_where(it => it.team == team and it.subject == subject and it.is_sent_back)?.id
  })

  closed = shown.tasks.filter(task => task.lesson.stage is not :teaching | :ready | :checking)
  expect closed.map(task => task.lesson.id).sorted() == to_teach_again.sorted()
}

fn Model.classroom(self, team: Team, subject: Subject) -> Classroom {
  topic_id = @topic_ids[Int(subject)]
  if team is :tower { @hotel.tower_on(topic_id) } else { @hotel.lobby_on(topic_id) }
}

fn Model.suffer(edit self, upset: Upset, subject: Subject) {
  match upset {
    :move(place, team) => @move(everyone[place], team)
    :swap(place) =>
      @move(everyone[place], if @teams[everyone[place]] == :tower { :lobby } else { :tower })
    :remove(place) => @remove(place)
    :edit_topic(sample_size, is_strict) => {
      was = copy @topics[Int(subject)]
      topic = topics.Details {
        ..was,
        sample_size,
        failure_limit: if is_strict { 0 } else { sample_size - 1 },
      }

      @topics[Int(subject)] =
        @hotel.manager.send(Server.topics.update(@topic_ids[Int(subject)], Edit.of(was, topic)))
    }
    :restart => {
      kill()
      start([])
    }
    :new_season(keeps, workers_leave) => @start_season(keeps, workers_leave)
  }
}

fn Model.start_season(edit self, keeps: [Bool; 2], workers_leave: Bool) {
  name = Name("Season {@season + 1}")
  kept = Subject.all.filter(it => keeps[Int(it)]).map(it => @topic_ids[Int(it)])
  if @open.any((_, class) => not class.called.is_empty()) {
    expect @hotel.start_season(name, kept, workers_leave: workers_leave) fails e
      and e.message.starts_with("Sign off")
    return
  }

  lapsing = @marks.keys().filter(key => @marks[key] is :cleared and not keeps[Int(key.1)])
  expect @hotel.start_season(name, kept, workers_leave: workers_leave) == Effects {
    lapsed: lapsing.size,
    failures: @marks.count((_, mark) => mark is :failed),
    discarded: @undrawn.size,
    leaving: @teams.count((_, team) => workers_leave and team is not none),
  }

  for key in lapsing { @marks[key] = :due_again }
  @open = Map()
  @undrawn = Set()
  @signed = []
  @season += 1
  if not workers_leave { return }

  // All but Emad come back, in other crews.
  @teams["Emad"] = none
  for place, worker in everyone[..4] {
    team = Team.all[(place + @season) % 2]
    row = "{place + 1}, {worker}"
    expect @hotel.paste(@classroom(team, :fire).crew_id, row).came_back == 1
    @teams[worker] = team
  }
}

fn Model.move(edit self, name: Text, team: Team?) {
  @hotel.move(name, team.map(it => @classroom(it, :fire).crew_id))
  if @teams[name] == team { return }
  @teams[name] = team
  @untick(name)
}

// A namesake then takes their number, in Tower.
fn Model.remove(edit self, place: Place) {
  name = everyone[place]
  if @on_frozen_list.has(name) {
    expect @hotel.remove(name) fails e and e.message.contains("can't be removed")
    return
  }

  @hotel.remove(name)
  @untick(name)
  expect @hotel.paste(@hotel.tower, "{place + 1}, {name}").added == 1
  @teams[name] = :tower
}

fn Model.untick(edit self, name: Text) {
  for key in @open.keys() {
    var class = copy @open[key]
    if class.called.is_empty() { class.attendees.retain(it => it != name) }
    if class.attendees.is_empty() { @open.swap_remove(key) } else { @open[key] = class }
  }
}

fn Model.advance(edit self, turn: Turn) {
  class = copy @open.get((turn.team, turn.subject)) else return @teach(turn)
  if class.called.is_empty() { @draw(turn, class) } else { @check(turn, class) }
}

fn Model.teach(edit self, turn: Turn) {
  (classroom, subject) = (@classroom(turn.team, turn.subject), turn.subject)
  uncleared =
    everyone.filter(name => @teams[name] == turn.team and @marks.get((name, subject)) != :cleared)
  if uncleared.is_empty() { return }

  id = classroom.start()
  @undrawn.add((turn.team, subject))
  var attendees = List<Text>()
  for place, name in everyone {
    if turn.stays_away == place { continue }
    if uncleared.has(name) and @class_of(name, subject) is none {
      classroom.tick(id, [name])
      attendees.push(name)
    } else {
      expect classroom.tick(id, [name]) fails e and e.kind is :invalid
    }
  }

  if attendees.is_empty() { return }
  classroom.leader.send(Server.teaching.declare_ready(classroom.seen(id)))
  @open[(turn.team, subject)] = Class { id, attendees }
}

fn Model.draw(edit self, turn: Turn, class: Class) {
  @hotel.manager.send(Server.checking.draw(@hotel.seen(class.id)))
  @undrawn.swap_remove((turn.team, turn.subject))
  for name in class.attendees { @on_frozen_list.add(name) }
  (called, topic) = (@hotel.called(class.id), copy @topics[Int(turn.subject)])
  owing = class.attendees.filter(name => @marks.get((name, turn.subject)) == :failed)
  expect called.all(name => class.attendees.has(name)) and owing.all(name => called.has(name))
  expect called.size == min(topic.sample_size, class.attendees.size - owing.size) + owing.size
  at_random = called.filter(name => not owing.has(name))
  limit = min(topic.failure_limit, at_random.size - 1)
  @open[(turn.team, turn.subject)] = Class { ..class, called, at_random, limit }
}

fn Model.check(edit self, turn: Turn, take class: Class) {
  for i, slot in @hotel.slots(class.id) {
    name = copy class.called[i]
    place = everyone.find(name) else panic("only workers are called")
    outcome = if turn.is_good_day { Outcome.passed } else { turn.would[place] else continue }
    @hotel.manager.send(Server.checking.record(Seen.of(slot), Finding { outcome }))
    class.results[name] = outcome
  }

  failures =
    class.results.count((name, outcome) => class.at_random.has(name) and outcome is not :passed)
  is_sent_back = not class.at_random.is_empty() and failures > class.limit
  if not is_sent_back and class.results.size < class.called.size {
    expect @hotel.sign_off(class.id) fails e and e.message.contains("needs a result")
    @open[(turn.team, turn.subject)] = class
    return
  }

  @hotel.sign_off(class.id)
  @open.swap_remove((turn.team, turn.subject))
  @signed.push(Signed {
    id: class.id,
    team: turn.team,
    subject: turn.subject,
    is_sent_back,
    is_rechecks: class.at_random.is_empty(),
  })

  for name in class.attendees {
    has_failure = if class.results.get(name) is some(outcome) {
      outcome is not :passed
    } else {
      @marks.get((name, turn.subject)) == :failed
    }

    @marks[(name, turn.subject)] = if has_failure {
      :failed
    } else if is_sent_back {
      :needs_lesson
    } else {
      :cleared
    }
  }
}
