// Why a request was rejected. The client gets "ERR", the case's name and its message. No message
// holds anything from a table.
pub table Rejection | message: Str {
  unknown           | "there's no such command; try HELP"
  usage             | "those aren't the command's arguments; try HELP"
  token             | "that token isn't valid"
  denied            | "only statisticians may do that; LOGIN first"
  busy              | "the desk is busy; try again later"
  name              | "a table's name has 1 to 40 of a-z, 0-9 and -"
  dataset           | "there's no such dataset"
  dimension         | "the dataset has no such dimension"
  same              | "the rows and the columns need different dimensions"
  category          | "the table has no such category"
  merge             | "name two or more of the table's rows, or two or more of its columns"
  unmerged          | "that category isn't merged with another"
  fixed             | "a zero is always shown, and a small count is always hidden"
  uninstructed      | "that cell has no instruction"
  missing           | "there's no such table"
  unreleased        | "there's no such release"
  exists            | "a table already has that name"
  changed           | "the table was edited meanwhile; REVIEW it again"
  unreviewed        | "the table needs a review first"
  stale             | "that isn't the table's latest review; see its DRAFT"
  overtaken         | "its dataset has had a release since; REVIEW it again"
  released          | "the table hasn't been edited since it was released"
  full              | "the desk has no room for more"
}
