// The costume that the workroom is copying.
import calls { Edit }
import time
import server/backend { Staff, User }
import ../share/amounts { Copies }
import ./state { Name, State }

pub data Costume { name: Name, copies: Copies, parade: time.Date? }

pub fn shown(db: State) -> Costume? {
  db.costume.map(saved => Costume { name: saved.name, copies: saved.copies, parade: saved.parade })
}

// Gives none until the designer has described it.
export query details(_: User, db: State) -> Costume? { shown(db) }

export mutation describe(_: Staff, edit db: State, change: Edit<Costume?>) -> Costume? {
  Costume { name, copies, parade } =
    change.over(shown(db)) else fail calls.invalid("Enter the costume's name and its copies.")
  if copies < db.finished {
    fail calls.invalid("The tables have already finished {db.finished}.", field: "copies")
  }

  if copies < db.finished + db.under_way() {
    fail calls.invalid(
      "The tables have finished {db.finished}, and have {db.under_way()} more under way.",
      field: "copies",
    )
  }

  db.costume = state.Costume { name, copies, parade }
  shown(db)
}
