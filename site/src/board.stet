// The crews down the side, and the topics along the top.
import fields
import extra/data_table
import ../../src/overview { TopicHeading }
import ../../src/progress { Course, CrewProgress }
import ./badges { CourseBadge }

data Row { id: Text, name: Text }

Row is fields.Fields

pub view Board(crews: List<CrewProgress>, topics: List<TopicHeading>) {
  live rows = crews.map(crew => Row { id: crew.listed.id, name: crew.listed.details.name })
  live columns = [data_table.column("name", "Crew")]
    + topics.map(topic => data_table.column(topic.id, topic.title, has_data: false))
  live table = data_table.table(@rows, row => row.id, @columns)

  <data_table.Table table={@table} label="Crews and topics" class="pin-first matrix" cards={false}>
    view cell(row, field) {
      crew = crews.first_where(it => it.listed.id == row.id) else return
      if field == "name" {
        <a href="/crews/{row.id}"><bdi>{row.name}</bdi></a>
      } else if crew.courses.first_where(it => it.topic_id == field) is some(course) {
        <Cell crew_id={row.id} course={course}/>
      } else {
        <span class="muted" role="img" aria-label="Not needed">"–"</span>
      }
    }
  </data_table.Table>
  if @table.page_count > 1 { <data_table.Footer table={@table}/> }
}

view Cell(crew_id: Text, course: Course) {
  if course.lesson is some(lesson) and course.state is not :not_taught {
    <a href="/lessons/{lesson.id}"><CourseBadge course={course}/></a>
  } else {
    <a href="/crews/{crew_id}"><CourseBadge course={course}/></a>
  }
}
