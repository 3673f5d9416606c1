// Rows that were saved before designs had numbers are read with their fields' defaults.
const saved_trim = Trim {
  name: "Plumes",
  kind: :feathers,
  color: :pink,
  unit: :pieces,
  per_costume: 10,
}

fn saved_batch(costumes: Portion) -> Entry {
  recorded = Signature { user_id: "ana", at: Moment.epoch() }
  Entry { kind: :finish, table_id: "window", trim_id: none, amount: costumes, recorded }
}

fn measured(db: State) -> List<Int> {
  db.trims.all().keys().map(id => db.measured_at("window", id))
}

test "the costumes in older data count for every trim in it, and for none that's added later" {
  var db = State { costume: Costume { name: "Firebird", copies: 100, parade: none } }
  db.worktables.insert("window", Worktable { name: "Window", leader_ids: ["ana"] })
  db.trims.insert("1 kept", saved_trim)
  db.trims.insert("2 dropped", Trim { ..saved_trim, is_dropped: true })
  db.record("a", saved_batch(50))
  expect measured(db) == [50, 50]

  db.start_new_design()
  db.trims.insert("3 added", Trim { ..saved_trim, past_designs: [] })
  expect measured(db) == [50, 50, 0]

  db.record("b", Entry { ..saved_batch(10), design: db.design })
  expect measured(db) == [60, 50, 10]
  expect db.trims.all().keys().map(id => db.last_measured_at("window", id) else "")
    == ["b", "a", "b"]

  db.start_new_design()
  db.strike_out("a", Signature { user_id: "ana", at: Moment.epoch() })
  expect measured(db) == [10, 0, 10]
}
