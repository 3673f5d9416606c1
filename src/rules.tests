// These tests break each rule on purpose. The mutations never do, so nothing else would notice if a
// rule were weakened or removed.
import ../share/entry_kinds { EntryKind }

const plumes = Trim {
  name: "Plumes",
  kind: :feathers,
  color: :pink,
  unit: :pieces,
  per_costume: 10,
  past_designs: [],
}

const stones = Trim { ..plumes, name: "Stones" }

fn signed(user_id: Str) -> Signature { Signature { user_id, at: Moment.epoch() } }

// An entry about the plumes, or about the Window table, or both.
fn entry_by(user_id: Str, kind: EntryKind, amount: Portion) -> Entry {
  Entry {
    kind,
    table_id: if kind is :delivery | :write_off { none } else { some("window") },
    trim_id: if kind is :finish { none } else { some("plumes") },
    amount,
    recorded: signed(user_id),
    design: if kind is :finish { 1 } else { 0 },
  }
}

// Ana leads the Window table, which has drawn 30 of the 100 plumes and finished 2 of 10 costumes.
fn sample_state() -> State {
  var sample = State {}
  sample.trims.insert("plumes", plumes)
  sample.worktables.insert("window", Worktable { name: "Window", leader_ids: ["ana"] })
  sample.worktables.insert("door", Worktable { name: "Door", leader_ids: ["beto"] })
  sample.costume = Costume { name: "Firebird", copies: 10, parade: none }
  sample.record("delivered", entry_by("dora", :delivery, 100))
  sample.record("drawn", entry_by("ana", :draw, 30))
  sample.record("finished", entry_by("ana", :finish, 2))
  sample
}

fn add_trim(edit db: State, trim: Trim) {
  db.start_new_design()
  db.trims.insert("added", trim)
}

fn drop_plumes(edit db: State) {
  db.start_new_design()
  _ = db.trims.update("plumes", trim => trim.is_dropped = true)
}

// Returns the name of the rule that stops someone from making this edit, or "" if none does. Dora
// is the designer.
fn broken_rule(user_id: Str, make_edit: fn(edit State), before: State = sample_state()) -> Text {
  role: Role = if user_id == "dora" { :designer } else { :leader }
  var after = copy before, tx = saved_state.fake_tx(user_id, Moment.epoch(), role.rank())
  make_edit(edit after)
  saved_state.run_rules(before, after, edit tx)
  tx.broken_rule.map(rule => "{rule.text()}") else ""
}

fn is_allowed(user_id: Str, make_edit: fn(edit State)) -> Bool {
  broken_rule(user_id, make_edit) == ""
}

fn is_only_for_designers(make_edit: fn(edit State)) -> Bool {
  is_allowed("dora", make_edit) and not is_allowed("ana", make_edit)
}

test "only a designer can set someone else's name" {
  expect is_allowed("ana", db => db.names.put("ana", "Ana"))
  expect is_only_for_designers(db => db.names.put("beto", "Beto"))
}

test "nobody changes their name to someone else's" {
  var named = sample_state()
  named.names.put("ana", "Ana")
  named.names.put("second ana", "Ana")
  named.names.put("beto", "Béto")
  for (name, is_free) in [("Ana", true), (" ANA", true), ("Beto", true), (" BÉTO ", false)] {
    expect broken_rule("ana", db => db.names.put("ana", name), before: named)
      == if is_free { "" } else { "nobody changes their name to someone else's" }
  }
}

test "only a designer changes the plan" {
  expect is_only_for_designers(db => db.costume = Costume {
    name: "Macaw",
    copies: 50,
    parade: none,
  })

  expect is_only_for_designers(db => db.trims.put("plumes", Trim { ..plumes, per_costume: 9 }))
  expect is_only_for_designers(db => db.start_new_design())
  expect is_only_for_designers(db => add_trim(edit db, stones))
  expect is_only_for_designers(db => db.worktables.put("door", Worktable {
    name: "Door",
    leader_ids: ["ana"],
  }))
}

test "a trim is never removed, and keeps its unit" {
  expect not is_allowed("dora", db => db.trims.remove("plumes"))
  expect not is_allowed("dora", db => db.trims.put("plumes", Trim { ..plumes, unit: :meters }))
}

test "only a new amount restarts a trim's pace" {
  expect broken_rule("dora", db => db.restart_pace("plumes", 10, 20, "now"))
    == "only a new amount restarts a trim's pace"
  expect is_only_for_designers(db => {
    db.restart_pace("plumes", 10, 20, "now")
    _ = db.trims.update("plumes", trim => trim.per_costume = 20)
  })

  expect is_only_for_designers(db => db.old_paces.put(("plumes", 5), OldPace {
    start: PaceStart {},
    ended: 1,
  }))
}

test "leaders record only for their own tables" {
  kind = each(EntryKind.draw, EntryKind.hand_back, EntryKind.finish)
  user_id = each("ana", "beto", "dora")
  expect is_allowed(user_id, db => db.record("new", entry_by(user_id, kind, 1)))
    == (user_id == "ana")
  expect is_allowed(user_id, db => db.strike_out("drawn", signed(user_id))) == (user_id == "ana")
}

test "only a designer changes the supply" {
  kind = each(EntryKind.delivery, EntryKind.write_off)
  expect is_allowed("dora", db => db.record("new", entry_by("dora", kind, 1)))
  expect not is_allowed("ana", db => db.record("new", entry_by("ana", kind, 1)))
}

test "an entry is signed by its author, and can only be struck out" {
  expect not is_allowed("ana", db => db.record("new", entry_by("beto", :draw, 1)))
  expect not is_allowed("ana", db => db.strike_out("drawn", signed("beto")))
  expect not is_allowed("ana", db => db.ledger.put("drawn", Entry {
    ..entry_by("ana", :draw, 30),
    note: "Hm",
  }))

  expect not is_allowed("ana", db => {
    db.strike_out("drawn", signed("ana"))
    db.ledger.remove("drawn")
  })
}

test "a dropped trim can't be drawn" {
  var dropped = sample_state()
  drop_plumes(edit dropped)
  expect broken_rule("ana", db => db.record("new", entry_by("ana", :draw, 1)), before: dropped)
    == "a dropped trim can't be drawn"
  expect broken_rule("ana", db => db.record("new", entry_by("ana", :hand_back, 1)), before: dropped)
    == ""
  expect broken_rule("ana", db => db.strike_out("drawn", signed("ana")), before: dropped) == ""
  amount = each(29, 30, 31)
  expect broken_rule(
    "ana",
    db => db.correct("drawn", "new", amount, signed("ana")),
    before: dropped,
  ) == if amount > 30 { "a dropped trim can't be drawn" } else { "" }
}

test "no two trims in the costume have the same name" {
  rule = "no two trims in the costume have the same name"
  twin = Trim { ..plumes, name: each("Plumes", " PLUMES ") }
  expect broken_rule("dora", db => add_trim(edit db, twin)) == rule

  var with_stones = sample_state()
  add_trim(edit with_stones, stones)
  expect broken_rule("dora", db => {
    _ = db.trims.update("added", trim => trim.name = twin.name)
  }, before: with_stones) == rule

  // A dropped trim frees its name, and can't then be restored.
  var replaced = sample_state()
  drop_plumes(edit replaced)
  expect broken_rule("dora", db => add_trim(edit db, twin), before: replaced) == ""
  add_trim(edit replaced, twin)
  expect broken_rule("dora", db => {
    _ = db.trims.update("plumes", trim => trim.is_dropped = false)
  }, before: replaced) == rule
}

test "no two tables have the same name" {
  id = each("door", "new")
  expect broken_rule("dora", db => db.worktables.put(id, Worktable {
    name: " WINDOW ",
    leader_ids: [],
  })) == "no two tables have the same name"

  expect is_allowed("dora", db => db.worktables.put(id, Worktable { name: "Hall", leader_ids: [] }))
}

test "costumes are made to the present design" {
  design = each(0, 1, 2)
  expect is_allowed("ana", db => db.record("new", Entry { ..entry_by("ana", :finish, 1), design }))
    == (design == 1)
}

test "a correction takes the place of a table's entry that it strikes out" {
  rule = "a correction takes the place of a table's entry that it strikes out"
  right = entry_by("ana", :finish, 2).corrected("finished", 3, signed("ana"))
  expect broken_rule("ana", db => db.record("new", right)) == rule

  var moved = copy right
  if edit moved.correction is some(correction) { correction.place = "new" }
  redrawn = entry_by("ana", :draw, 30).corrected("drawn", 3, signed("ana"))
  for entry in [
    right,
    moved,
    redrawn,
    Entry { ..right, design: 0 },
    Entry { ..right, unused_trims: ["plumes"] },
    Entry { ..redrawn, batch_id: "first" },
    Entry { ..redrawn, kind: :finish, trim_id: none },
  ] {
    expect broken_rule("ana", db => {
      db.strike_out(entry.correction?.replaces else "", signed("ana"))
      db.record("new", entry)
    }) == if entry == right or entry == redrawn { "" } else { rule }
  }

  expect broken_rule("dora", db => db.correct("delivered", "new", 99, signed("dora"))) == rule

  var corrected = sample_state()
  corrected.correct("drawn", "first", 4, signed("ana"))
  expect broken_rule("ana", db => db.record("second", redrawn), before: corrected) == rule
}

test "a finished costume never gains or loses a trim" {
  expect not is_allowed("dora", db => db.trims.put("stones", stones))
  expect not is_allowed("dora", db => db.trims.put("plumes", Trim { ..plumes, is_dropped: true }))
  expect not is_allowed("dora", db => db.design += 1)
  expect is_allowed("dora", db => drop_plumes(edit db))
}

test "designs are numbered in order" {
  rule = "designs are numbered in order"
  var later = sample_state()
  later.design = 5
  later.trims.put("plumes", Trim { ..plumes, past_designs: [1] })
  for (past_designs, is_in_order) in [
    ([1, 2, 4], true),
    ([1, 2, 2], false),
    ([1, 3, 2], false),
    ([1, 2, 5], false),
  ] {
    expect broken_rule(
      "dora",
      db => db.trims.put("plumes", Trim { ..plumes, past_designs }),
      before: later,
    ) == if is_in_order { "" } else { rule }
  }

  expect broken_rule("dora", db => db.design = 4, before: later) == rule
}

test "each total is the sum of its entries" {
  expect not is_allowed("dora", db => db.stock.put("plumes", Stock { supply: 101, used: 30 }))
  expect not is_allowed("dora", db => db.stock.put("plumes", Stock { supply: 100, used: 29 }))
  expect not is_allowed("dora", db => db.table_use.put(("door", "plumes"), 1))
  expect not is_allowed("dora", db => db.table_output.put("door", 1))
  expect not is_allowed("dora", db => db.finished = 3)
}

test "no more costumes are finished than are to be made" {
  copies = each(1, 2)
  expect is_allowed("dora", db => db.costume = Costume { name: "Firebird", copies, parade: none })
    == (copies == 2)
}

test "an entry's trim and table exist" {
  expect not is_allowed("dora", db => db.record("new", Entry {
    ..entry_by("dora", :delivery, 1),
    trim_id: "beads",
  }))

  expect not is_allowed("dora", db => db.worktables.remove("window"))
  expect is_allowed("dora", db => db.worktables.remove("door"))
}

test "the totals take an entry that just fits, and refuse one more" {
  (kind, most, refusal) = each(
    (EntryKind.draw, 70, Refusal.store_too_low),
    (EntryKind.write_off, 70, Refusal.store_too_low),
    (EntryKind.hand_back, 30, Refusal.table_too_low),
    (EntryKind.finish, 8, Refusal.too_many_costumes),
    (EntryKind.delivery, max_amount - 100, Refusal.supply_too_large),
  )
  var fitting = sample_state(), overfull = sample_state()
  fitting.record("new", entry_by("ana", kind, most))
  expect overfull.record("new", entry_by("ana", kind, most + 1)) fails e and e == refusal
}

// Window has taken on 5 of the last 8 costumes.
fn with_batch() -> State {
  var sample = sample_state()
  sample.start_batch("window", "first", 5)
  sample
}

fn in_batch(kind: EntryKind, amount: Portion) -> Entry {
  Entry { ..entry_by("ana", kind, amount), batch_id: "first" }
}

test "only a table's leaders run its batches" {
  user_id = each("ana", "beto", "dora")
  rule = if user_id == "ana" { "" } else { "only a table's leaders run its batches" }
  expect broken_rule(user_id, db => db.start_batch("window", "first", 5)) == rule
  expect broken_rule(user_id, db => db.resize_batch("window", 4), before: with_batch()) == rule
  expect broken_rule(user_id, db => db.close_batch("window"), before: with_batch()) == rule
}

test "a batch never reopens" {
  rule = "a batch never reopens"
  var closed = with_batch()
  closed.close_batch("window")
  for id in ["first", "one that would be forgotten"] {
    expect broken_rule(
      "ana",
      db => db.open_batches.put("window", Batch { id, size: 5 }),
      before: closed,
    ) == rule
  }

  expect broken_rule("ana", db => db.batch_output.remove(("window", "first")), before: closed)
    == rule
  expect broken_rule("ana", db => db.start_batch("window", "second", 5), before: closed) == ""
}

test "an entry belongs to its table's open batch" {
  rule = "an entry belongs to its table's open batch"
  kind = each(EntryKind.draw, EntryKind.hand_back, EntryKind.finish)
  (inside, outside) = (in_batch(kind, 1), entry_by("ana", kind, 1))
  expect broken_rule("ana", db => db.record("new", inside), before: with_batch()) == ""
  expect broken_rule("ana", db => db.record("new", outside), before: with_batch()) == rule
  expect broken_rule("ana", db => db.record("new", inside)) == rule
}

test "a batch's finished costumes are the sum of its entries" {
  expect broken_rule("ana", db => db.batch_output.put(("window", "first"), 1), before: with_batch())
    == "a batch's finished costumes are the sum of its entries"
}

test "an open batch's table exists" {
  var busy = sample_state()
  busy.start_batch("door", "first", 5)
  expect broken_rule("dora", db => db.worktables.remove("door"), before: busy)
    == "an open batch's table exists"
}

test "no more costumes are finished or under way than are to be made" {
  is_over = each(false, true)
  rule = if is_over {
    "no more costumes are finished or under way than are to be made"
  } else {
    ""
  }

  batch = Batch { id: "first", size: if is_over { 9 } else { 8 } }
  expect broken_rule("ana", db => db.open_batches.put("window", batch), before: with_batch())
    == rule
  costume = Costume { name: "Firebird", copies: if is_over { 6 } else { 7 }, parade: none }
  expect broken_rule("dora", db => db.costume = costume, before: with_batch()) == rule
}
