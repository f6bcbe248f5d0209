type Separator = tab | comma | arabic_comma

// A cell that has nothing in it may still have spaces, or may be left out with its separator.
type Cell = filled | empty | spaces | left_out

// A first name would pass for a staff number, and an address for a name.
data Row { staff_number: Cell, name: Cell, email: Cell }

fn written(row: Row, separator: Separator) -> Text {
  columns: List<(Cell, Text)> = [
    (row.staff_number, "7"),
    (row.name, "Ghada"),
    (row.email, "ghada@example.com"),
  ]
  cells = columns.filter(((cell, _)) => cell is not :left_out).map(((cell, text)) => match cell {
    :filled => text
    :spaces => "  "
    else => ""
  })

  cells.join(match separator {
    :tab => "\t"
    :comma => ", "
    :arabic_comma => "،"
  })
}

test "a row is read as its writer meant it, or is refused if it has no number or no name" {
  row = Row { staff_number: each(Cell.all), name: each(Cell.all), email: each(Cell.all) }
  list = "6, Farid\n{written(row, each(Separator.all))}"
  if row.staff_number is :filled and row.name is :filled {
    email = if row.email is :filled { Email.read("ghada@example.com") } else { none }
    expect parse(list)[1] == Line { number: 2, staff_number: "7", name: "Ghada", email }
  } else if [row.staff_number, row.name, row.email].has(:filled) {
    expect parse(list) fails e and e.message.starts_with("Line 2: ")
  }
}

test "a row with no digit in its first column is refused, and the first may be a heading" {
  row = each(
    "ID, Name",
    "ID\tName\tEmail",
    "Staff no., Name",
    "الرقم، الاسم",
    "Workers",
    "ID, Name, Crew, Email",
    "Farid, 104",
    "-, Farid",
  )
  expect parse("{row}\n801, Ali") fails e
    and e.message.starts_with("Line 1: ")
    and e.message.contains("heading")
  expect parse("\n{row}\n801, Ali") fails e
    and e.message.starts_with("Line 2: ")
    and e.message.contains("heading")
  expect parse("801, Ali\n{row}") fails e
    and e.message.starts_with("Line 2: ")
    and not e.message.contains("heading")
}
