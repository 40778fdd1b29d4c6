// Every refusal that the desk sends. The client gets "ERR", the case's name and its message. A "_"
// in a message is filled in from what the case holds. No message has a count.
pub table Rejection      | message: Str {
  unknown                | "there's no such command; try HELP"
  usage                  | "those aren't the command's arguments; try HELP"
  long(max_bytes: Int)   | "a line has at most _ bytes"
  token                  | "that token isn't valid"
  denied                 | "only statisticians may do that; LOGIN first"
  busy                   | "the desk is busy; try again later"
  name                   | "a table's name has 1 to 40 of a-z, 0-9 and -"
  dataset                | "there's no such dataset"
  dimension              | "the dataset has no such dimension"
  same                   | "the rows and the columns need different dimensions"
  category               | "the table has no such category"
  merge                  | "name two or more of the table's rows, or two or more of its columns"
  unmerged               | "that category isn't merged with another"
  fixed                  | "a zero is always shown, and a small count is always hidden"
  uninstructed           | "that cell has no instruction"
  instructed(cell: Text) | "the instruction for _ would be lost; CLEAR it first"
  missing                | "there's no such table"
  unreleased             | "there's no such release"
  exists                 | "a table already has that name"
  exposed(cell: Text)    | "earlier releases would give away _; merge it with more"
  conflict(cell: Text)   | "the instruction for _ can't be followed safely"
  changed                | "the table was edited meanwhile; REVIEW it again"
  unreviewed             | "the table needs a review first"
  stale                  | "that isn't the table's latest review; see its DRAFT"
  overtaken              | "its dataset has had a release since; REVIEW it again"
  released               | "the table hasn't been edited since it was released"
  full                   | "the desk has no room for more"
  down(is_lost: Bool)    | "the change _"
}

pub fn Rejection.line(self) -> Text {
  detail: Text = match self {
    :long(max_bytes) => "{max_bytes}"
    :instructed(cell) | :exposed(cell) | :conflict(cell) => cell
    :down(is_lost) => if is_lost { "wasn't saved" } else { "may or may not have been saved" }
    else => ""
  }

  "ERR {@name} {@message.replace("_", detail)}\n"
}
