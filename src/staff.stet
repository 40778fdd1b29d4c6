// The statisticians' commands. A change gets its reply only once it's on disk.
import server/rules
import ./layout { Layout }
import ./protocol { StaffRequest }
import ./sign_in { Statistician }
import ./state { database }

// Returns the lines of the reply.
pub fn run(_who: Statistician, request: StaffRequest) -> List<Text> {
  match request {
    :new(name, dataset, rows, columns) => {
      layout = Layout(dataset, rows, columns)
      database.change(rules.no_caller(), (state, _) => state.create(name, layout))
      ["created {name}"]
    }
  }
}
