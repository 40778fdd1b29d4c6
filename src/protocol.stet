// Parses a line into a request. README.md lists the commands.
//
// This runs for the public too, so it looks nothing up.
import ./drafts { Edition, ReviewNumber }
import ./instructions { Change }
import ./rejection { Rejection }

pub type Name = Text where is_name(it)

fn is_name(text: Str) -> Bool {
  1 <= text.size <= 40 and text.bytes.all(c => c is 'a'..='z' | '0'..='9' | '-')
}

pub type Request =
  | help
  | quit
  | login(token: Text)
  | logout
  | public(PublicRequest)
  | staff(StaffRequest)

pub type PublicRequest =
  | releases
  | show(name: Name, edition: Edition?)
  | download(name: Name, edition: Edition?)
  | shares(name: Name, edition: Edition?)

pub type StaffRequest =
  | datasets
  | tables
  | new(name: Name, dataset: Text, rows: Text, columns: Text)
  | draft(name: Name)
  | change(name: Name, change: Change)
  | review(name: Name)
  | approve(name: Name, review: ReviewNumber)

table Verb | usage: Str                         | about: Str {
  help     | "HELP"                             | "list the commands"
  quit     | "QUIT"                             | "end the session"
  releases | "RELEASES"                         | "list the released tables"
  show     | "SHOW table [edition]"             | "show a released table"
  download | "DOWNLOAD table [edition]"         | "get a released table as CSV"
  shares   | "SHARES table [edition]"           | "show a released table as percentages of each row's total"
  login    | "LOGIN token"                      | "sign in as a statistician, for the commands below"
  logout   | "LOGOUT"                           | "go back to being a member of the public"
  datasets | "DATASETS"                         | "list the datasets, with their dimensions and categories"
  tables   | "TABLES"                           | "list all tables, released or not"
  new      | "NEW table dataset rows columns"   | "start a table from two of a dataset's dimensions"
  draft    | "DRAFT table"                      | "show a table with its true counts"
  pick     | "PICK table rows columns"          | "pick the dimensions again"
  merge    | "MERGE table category category..." | "count several rows or columns as one"
  split    | "SPLIT table category"             | "undo a merge"
  keep     | "KEEP table row column"            | "have reviews show a cell"
  withhold | "WITHHOLD table row column"        | "have reviews hide a cell"
  clear    | "CLEAR table row column"           | "remove a cell's instruction"
  review   | "REVIEW table"                     | "work out which cells to hide, and show why"
  approve  | "APPROVE table review"             | "release the table as the review with that number left it"
}

// Each command's usage, and what it does.
pub fn help() -> List<List<Text>> { Verb.all.map(verb => [verb.usage, verb.about]) }

pub fn parse(line: [u8]) -> Request {
  text = line.utf8() else fail Rejection.unknown
  words = text.words().list()
  first = words.first() else fail Rejection.unknown
  verb = Verb.from_name(first.lower_ascii()) else fail Rejection.unknown
  match (verb, words[1..]) {
    (:help, []) => :help
    (:quit, []) => :quit
    (:releases, []) => :public(:releases)
    (:show, [name, ..]) => :public(:show(parse_name(name), parse_edition(words[2..])))
    (:download, [name, ..]) => :public(:download(parse_name(name), parse_edition(words[2..])))
    (:shares, [name, ..]) => :public(:shares(parse_name(name), parse_edition(words[2..])))
    (:login, [_, ..]) => :login(text.trim().trim_prefix(first).trim())
    (:logout, []) => :logout
    (:datasets, []) => :staff(:datasets)
    (:tables, []) => :staff(:tables)
    (:new, [name, dataset, rows, columns]) => :staff(:new(parse_name(name), dataset, rows, columns))
    (:draft, [name]) => :staff(:draft(parse_name(name)))
    (:pick, [name, rows, columns]) =>
      :staff(:change(parse_name(name), :reshape(:pick(rows, columns))))
    (:merge, [name, _, _, ..]) =>
      :staff(:change(parse_name(name), :reshape(:merge(words[2..].map(word => copy word)))))
    (:split, [name, category]) => :staff(:change(parse_name(name), :reshape(:split(category))))
    (:keep, [name, row, column]) => :staff(:change(parse_name(name), :instruct(row, column, :keep)))
    (:withhold, [name, row, column]) =>
      :staff(:change(parse_name(name), :instruct(row, column, :withhold)))
    (:clear, [name, row, column]) => :staff(:change(parse_name(name), :clear(row, column)))
    (:review, [name]) => :staff(:review(parse_name(name)))
    (:approve, [name, review]) =>
      :staff(:approve(parse_name(name), ReviewNumber(parse_number(review))))
    else => fail Rejection.usage
  }
}

fn parse_name(word: Str) -> Name { Name.of(word) else fail Rejection.name }

fn parse_number(word: Str) -> Int { word.parse_digits(10) else fail Rejection.usage }

fn parse_edition(words: [Str]) -> Edition? {
  match words {
    [] => none
    [word] => Edition(parse_number(word))
    else => fail Rejection.usage
  }
}
