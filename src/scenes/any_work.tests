// What holds after any commands from statisticians.
import server/scenarios
import ../main { review_number, send, status, with_server }

with scenarios

type Table = one | two
type Command = new | pick | merge | split | keep | withhold | clear | review | approve
type Work = List<(Command, Table)> where it.size <= 12

// Returns whether the command made a release.
fn carry_out(command: Command, name: Str) -> Bool {
  request: Text = match command {
    :new => "NEW {name} commuting region mode"
    :pick => "PICK {name} mode shift"
    :merge => "MERGE {name} bus ferry"
    :split => "SPLIT {name} bus"
    :keep => "KEEP {name} Holm walk"
    :withhold => "WITHHOLD {name} Total Total"
    :clear => "CLEAR {name} Holm walk"
    :review => "REVIEW {name}"
    :approve => "APPROVE {name} {review_number(send("ann", "DRAFT {name}")) else "0"}"
  }

  status("ann", request) == "OK" and command is :approve
}

// The replies to every command that leaves a public session open, for tables at every stage.
fn all_public_replies(connection: Str) -> Text {
  var requests: List<Text> = ["HELP", "RELEASES", "DATASETS", "TABLES", "LOGOUT"]
  for name in ["one", "two", "none"] {
    for verb in ["SHOW", "DOWNLOAD", "SHARES", "DRAFT", "REVIEW", "APPROVE", "SPLIT"] {
      for rest in ["", "1", "2", "bus"] { requests.push("{verb} {name} {rest}") }
    }

    for verb in ["KEEP", "WITHHOLD", "CLEAR"] { requests.push("{verb} {name} Holm walk") }
    requests.push("NEW {name} housing region age\nPICK {name} mode shift\nMERGE {name} car bus")
  }

  send(connection, requests.join("\n"))
}

test "whatever statisticians do, only an approval changes any reply to the public" (work: Work) {
  set_time_limit(120s)
  with_server(() => {
    expect status("bo", "TABLES") == "OK" and status("bo", "LOGOUT") == "OK"

    var seen = all_public_replies("visitor")
    opening: Work = [(:new, :one), (:review, :one)]
    for (command, name) in opening + work {
      has_released = carry_out(command, name.name)
      replies = all_public_replies("visitor")
      expect (replies != seen) == has_released
      seen = replies
    }

    expect all_public_replies("bo") == seen
  })
}

test "whatever statisticians do, a review is said to await approval just if it can be approved" (
  work: Work,
) {
  set_time_limit(120s)
  asked = each(Table.all)
  with_server(() => {
    opening: Work = [
      (:new, :one),
      (:new, :two),
      (:review, :one),
      (:review, :two),
      (each(Command.approve, Command.merge), :one),
    ]
    for (command, name) in opening + work { _ = carry_out(command, name.name) }

    draft = send("ann", "DRAFT {asked.name}")
    listed = send("ann", "TABLES").lines().filter(line => line.starts_with(asked.name)).join("")
    for number in 1..=opening.size + work.size {
      is_approved = status("ann", "APPROVE {asked.name} {number}") == "OK"
      for text in [draft, listed] {
        expect text.contains("review {number} awaits approval") == is_approved
      }
    }
  })
}
