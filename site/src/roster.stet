// A crew's workers down the side, and its topics along the top.
import extra/data_table
import ../../src/progress { Course, Member }
import ./badges { StatusBadge }

pub view Roster(members: List<Member>, courses: List<Course>) {
  live columns = [data_table.column("name", "Worker", cell_class: "wrap")]
    + courses.map(course => data_table.column(course.topic_id, course.title, has_data: false))
  live table = data_table.table(members, member => member.id, @columns, default_sort: "name")

  <data_table.Table
    table={@table}
    label="Workers"
    class="pin-first matrix"
    cards={false}
    empty="Nobody is in this crew yet."
  >
    view cell(member, field) {
      if courses.find_where(course => course.topic_id == field) is some(i) {
        if member.statuses.get(i) is some(status) { <StatusBadge status={status}/> }
      } else {
        <a class="row-link" href="/workers/{member.id}"><bdi>{member.name}</bdi></a>
        <small class="muted">" {member.staff_number}"</small>
      }
    }
  </data_table.Table>
  if @table.page_count > 1 { <data_table.Footer table={@table}/> }
}
