// Reads a list of workers that was typed, or pasted from a spreadsheet.
import calls
import email { Email }
import unicode
import ./state { Name, NewStaffNumber, StaffNumber }

pub data Line { number: Int, staff_number: NewStaffNumber, name: Name, email: Email? = none }

const max_lines = 200

pub const needs_digit = "A staff number needs at least one digit."

// Each line has a staff number, a name and perhaps an email address, with tabs or commas between.
pub fn parse(text: Str) -> List<Line> {
  var lines = List<Line>()
  for index, line in text.lines() {
    if not unicode.trim(line).is_empty() {
      lines.push(parse_line(index + 1, line, is_first: lines.is_empty()))
    }
  }

  if lines.is_empty() {
    fail calls.invalid("Enter at least one worker.", field: "list")
  }

  if lines.size > max_lines {
    fail calls.invalid("Add up to {max_lines} workers at a time.", field: "list")
  }

  lines
}

fn parse_line(number: Int, line: Str, is_first: Bool) -> Line {
  parts = cells(line)

  // A heading may have any number of columns, so this comes before those are counted.
  if is_first and parts.first() is some(cell) and not cell.bytes.any(byte => byte.is_digit()) {
    fail refusal(number, "{needs_digit} Leave out any heading.")
  }

  // If a number or a name is left out, the address would take the name's place.
  if not (2 <= parts.size <= 3) or parts[..2].has("") or parts[1].has('@') {
    fail refusal(number, "Write a staff number, a name and perhaps an email, with commas between.")
  }

  typed_number = StaffNumber.of(parts[0])
    else fail refusal(number, "A staff number has up to 20 letters, digits or hyphens.")
  staff_number = NewStaffNumber.of(typed_number) else fail refusal(number, needs_digit)
  name = Name.of(parts[1]) else fail refusal(number, "A name has up to 100 characters.")
  email = parts.get(2).map(address => {
    Email.read(address) else fail refusal(number, "“{address}” isn't an email address.")
  })

  Line { number, staff_number, name, email }
}

// A spreadsheet puts tabs between its cells, which may then have commas in them. An Arabic keyboard
// has a comma of its own. Blank cells are only dropped from the end, so the rest keep their
// columns.
fn cells(line: Str) -> List<Text> {
  tabbed = if line.has('\t') { Text(line) } else { line.replace("،", "\t").replace(",", "\t") }
  var found = tabbed.split('\t').list().map(cell => Text(unicode.trim(cell)))
  while found.last() == "" { _ = found.pop() }
  found
}

pub fn refusal(line_number: Int, reason: Str) -> calls.CallError {
  calls.invalid("Line {line_number}: {reason}", field: "list")
}

expect parse("101, Ali Khan\n\n A-2\tRahman, Abdul\t\r\n7، سارة") == [
  Line { number: 1, staff_number: "101", name: "Ali Khan" },
  Line { number: 3, staff_number: "A-2", name: "Rahman, Abdul" },
  Line { number: 4, staff_number: "7", name: "سارة" },
]

expect parse("101, Ali\nOmar") fails e and e.message.starts_with("Line 2: Write")
expect parse("Ali Khan, 101") fails e and e.message.starts_with("Line 1: A staff number")
expect parse(" \n") fails e and e.message == "Enter at least one worker."
expect parse("1, Ali\n".repeat(201)) fails e and e.message.starts_with("Add up to 200")
expect parse("1, Ali, ali@example.com")[0].email?.local_part == "ali"
expect parse("1, Khan, Ali") fails e and e.message == "Line 1: “Ali” isn't an email address."
