// Everyone on the roster for the manager, and their own crews' workers for a leader.
import extra/data_table { DataTable, FilterOption }
import ../../src/workers { Readiness }
import ./badges { ReadinessBadge }
import ./layout { Shell }

view WorkersScreen() at "/workers" in Shell {
  live all = await Server.workers.list()
  live columns = [
    data_table.column("name", "Name"),
    data_table.column("staff_number", "Staff number"),
    data_table.column("crew", "Crew", filter: true),
    data_table.column("cleared", "Topics cleared"),
    data_table.column(
      "readiness",
      "Status",
      options: Readiness.all.map(it => FilterOption {
        value: it.name,
        label: badges.readiness_look(it).0,
      }),
      cell_class: "card-top",
    ),
  ]
  live table = data_table.table(@all, worker => worker.id, @columns, default_sort: "name")

  <title>"Workers"</title>
  <header><h1>"Workers"</h1></header>
  <DataTable table={@table} label="Workers" empty="Workers are added from their crew's screen.">
    view cell(worker, field) {
      match field {
        "name" => <a class="row-link" href="/workers/{worker.id}"><bdi>{worker.name}</bdi></a>
        "cleared" => if worker.needed > 0 { "{worker.cleared} of {worker.needed}" }
        "readiness" => <ReadinessBadge readiness={worker.readiness}/>
        else => "{@table.cell_text(worker, field)}"
      }
    }
  </DataTable>
}
