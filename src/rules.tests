// These tests break each rule on purpose. The mutations never do, so nothing else would notice if a
// rule were weakened or removed.

const plumes = Trim {
  name: "Plumes",
  kind: :feathers,
  color: :pink,
  unit: :pieces,
  per_costume: 10,
}

fn sample_state() -> State {
  var sample = State {}
  sample.trims.insert("plumes", plumes)
  sample.worktables.insert("window", Worktable { name: "Window", leader_ids: ["ana"] })
  sample.worktables.insert("door", Worktable { name: "Door", leader_ids: ["beto"] })
  sample
}

// Returns whether the rules let someone make this edit. Dora is the designer.
fn is_allowed(user_id: Str, make_edit: fn(edit State)) -> Bool {
  role: Role = if user_id == "dora" { :designer } else { :leader }
  before = sample_state()
  var after = copy before, tx = saved_state.fake_tx(user_id, Moment.epoch(), role.rank())
  make_edit(edit after)
  saved_state.run_rules(before, after, edit tx)
  tx.broken_rule is none
}

fn is_only_for_designers(make_edit: fn(edit State)) -> Bool {
  is_allowed("dora", make_edit) and not is_allowed("ana", make_edit)
}

test "only a designer can set someone else's name" {
  expect is_allowed("ana", db => db.names.put("ana", "Ana"))
  expect is_only_for_designers(db => db.names.put("beto", "Beto"))
}

test "only a designer changes the plan" {
  expect is_only_for_designers(db => db.costume = Costume {
    name: "Macaw",
    copies: 50,
    parade: none,
  })

  expect is_only_for_designers(db => db.trims.put("plumes", Trim { ..plumes, per_costume: 9 }))
  expect is_only_for_designers(db => db.trims.put("more", plumes))
  expect is_only_for_designers(db => db.worktables.put("door", Worktable {
    name: "Door",
    leader_ids: ["ana"],
  }))
}

test "a trim is never removed, and keeps its unit" {
  expect not is_allowed("dora", db => db.trims.remove("plumes"))
  expect not is_allowed("dora", db => db.trims.put("plumes", Trim { ..plumes, unit: :meters }))
}
