// Why adding up the costumes by design, and then by table, gives what adding up the ledger would.
part of state

proof fn adds_up_by_design(db: State, table_id: Str, trim_id: Str, designs: [Int]) {
  spec first = db.pace_start(trim_id).design
  claim if is_increasing(designs)
      and (every design: Int { designs.has(design) == db.design_has(design, trim_id) }) {
    designs.sum(design => if design < first {
      0
    } else {
      db.costumes_made_to(table_id, design, trim_id)
    }) == db.costumes_with_at(table_id, trim_id) + db.costumes_waiting_at(table_id, trim_id)
  }

  if not is_increasing(designs) { return }
  prove db.costumes_with_at(table_id, trim_id) + db.costumes_waiting_at(table_id, trim_id)
    == db.rows()
      .sum(row => if row.value.table_id == table_id and db.would_count(row.value, trim_id) {
        row.value.amount
      } else {
        0
      })

  adds_up_by_key(
    designs,
    db.rows(),
    row => row.value.design,
    row => if row.value.table_id == table_id
        and is_tally(row.value)
        and row.value.design >= first
        and not row.value.unused_trims.has(trim_id) {
      row.value.amount
    } else {
      0
    },
  )
}

pub proof fn adds_up_by_table(db: State, trim_id: Str, table_ids: [Text]) {
  require every j in 0..table_ids.size {
    every i in 0..j { table_ids[i] != table_ids[j] }
  }

  require every id: Text { table_ids.has(id) == (db.worktables.row(id) is not none) }

  claim if db.is_valid() {
    table_ids.sum(table_id => db.costumes_with_at(table_id, trim_id)) == db.costumes_with(trim_id)
  }

  prove db.costumes_with(trim_id) == db.rows().sum(row => db.counted(row.value, trim_id))
  prove every row in db.rows() { identical(db.ledger.row(row.key), some(row.value)) }

  adds_up_by_key(
    table_ids,
    db.rows(),
    row => row.value.table_key(),
    row => db.counted(row.value, trim_id),
  )
}

proof fn adds_up_by_key<K: Equal + Exact, R: Exact>(
  keys: [K],
  rows: [R],
  key: fn(R) -> K,
  amount: fn(R) -> Int,
) {
  require every j in 0..keys.size {
    every i in 0..j { keys[i] != keys[j] }
  }

  claim keys.sum(it => rows.sum(row => if key(row) == it { amount(row) } else { 0 }))
    == rows.sum(row => if keys.has(key(row)) { amount(row) } else { 0 })

  if keys.size > 0 { adds_up_by_key(keys[..keys.size - 1], rows, key, amount) }
}

// Two maps have the same sum if each key adds as much to one as to the other.
pub proof fn sums_agree<V: Copy + Owned>(
  a: SpecMap<Text, V>,
  b: SpecMap<Text, V>,
  in_a: fn(MapEntry<Text, V>) -> Int,
  in_b: fn(MapEntry<Text, V>) -> Int,
) {
  require every key: Text {
    (if a.get(key) is some(value) { in_a(MapEntry { key, value }) } else { 0 })
      == (if b.get(key) is some(value) { in_b(MapEntry { key, value }) } else { 0 })
  }

  claim a.entry_list().sum(in_a) == b.entry_list().sum(in_b)
  decreases a.size()

  if a.entry_list().first() is some(row) {
    sums_agree(a.without(row.key), b.without(row.key), in_a, in_b)
  } else {
    prove every it in b.entry_list() { identical(b.get(it.key), some(it.value)) }
    prove every it in b.entry_list() { in_b(it) == 0 }
  }
}
