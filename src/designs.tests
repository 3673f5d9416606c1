// Rows that were saved before designs had numbers are read with their fields' defaults.
const saved_trim = Trim {
  name: "Plumes",
  kind: :feathers,
  color: :pink,
  unit: :pieces,
  per_costume: 10,
}

fn saved_tally(costumes: Portion) -> Entry {
  recorded = Signature { user_id: "ana", at: Moment.epoch() }
  Entry { kind: :finish, table_id: "window", trim_id: none, amount: costumes, recorded }
}

fn measured(db: State) -> List<Int> {
  db.trims.all().keys().map(id => db.measured_at("window", id))
}

test "the costumes in older data count for every trim in it, and for none that's added later" {
  var db = State { costume: Costume { name: "Firebird", copies: 100, parade: none } }
  db.worktables.insert("window", Worktable { name: "Window", leader_ids: ["ana"] })
  db.trims.insert("1 kept", saved_trim)
  db.trims.insert("2 dropped", Trim { ..saved_trim, is_dropped: true })
  db.record("a", saved_tally(50))
  expect measured(db) == [50, 50]

  db.start_new_design()
  db.trims.insert("3 added", Trim { ..saved_trim, past_designs: [] })
  expect measured(db) == [50, 50, 0]

  db.record("b", Entry { ..saved_tally(10), design: db.design })
  expect measured(db) == [60, 50, 10]
  expect db.trims.all().keys().map(id => db.last_tally_with("window", id) else "")
    == ["b", "a", "b"]

  db.start_new_design()
  db.strike_out("a", Signature { user_id: "ana", at: Moment.epoch() })
  expect measured(db) == [10, 0, 10]
}

type Design = Int where 0 <= it <= 2
type Material = plumes | braid
type Few = Int where 1 <= it <= 9

data Tally {
  is_at_window: Bool,
  design: Design,
  costumes: Few,
  is_struck_out: Bool,
  unused: List<Material>,
}

type Tallies = List<Tally> where it.size <= 30

fn Tally.table_id(self) -> Text {
  if @is_at_window { "window" } else { "door" }
}

// This is `index_adds_up`, which the proofs about measured costumes take as given.
test "the index adds up each table's costumes to each design" (tallies: Tallies) {
  var db = State { costume: Costume { name: "Firebird", copies: 100_000, parade: none } }
  for i, tally in tallies {
    db.record("{i}", Entry {
      ..saved_tally(tally.costumes),
      table_id: tally.table_id(),
      design: tally.design,
      unused_trims: tally.unused.map(it => Text(it.name)),
    })
  }

  for i, tally in tallies {
    if tally.is_struck_out {
      db.strike_out("{i}", Signature { user_id: "ana", at: Moment.epoch() })
    }
  }

  for table_id in ["window", "door"] {
    for design in 0..=3 {
      made = tallies.filter(
        it => it.table_id() == table_id and it.design == design and not it.is_struck_out
      )
      for trim in Material.all {
        expect db.made_at(table_id, design, trim.name)
          == made.filter(it => not it.unused.has(trim)).sum(it => it.costumes)
      }
    }
  }
}
