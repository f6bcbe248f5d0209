// A crew works in one department. A topic is for one department, or for all of them.
pub table Department | label: Str {
  front_desk         | "Front desk"
  housekeeping       | "Housekeeping"
  dining             | "Kitchen and dining"
  transport          | "Luggage and transport"
  security           | "Security"
  maintenance        | "Maintenance"
}
