// The terms in which the claims say how many costumes are under way.
part of state

// `output` has the finished costumes, by table and batch.
spec fn to_go(table_id: Text, batch: Batch?, output: SpecMap<(Text, Text), Count>) -> Int {
  open = batch else return 0
  max(0, open.size - (output.get((table_id, open.id)) else 0))
}

spec fn sum_to_go(open: SpecMap<Text, Batch>, output: SpecMap<(Text, Text), Count>) -> Int {
  open.entry_list().sum(row => to_go(row.key, row.value, output))
}

pub spec fn State.all_to_go(self) -> Int {
  sum_to_go(@open_batches.contents(), @batch_output.contents())
}

// Nothing that happens to one table's batches changes what the others have to go.
proof fn others_are_unmoved(was: State, db: State, table_id: Text) {
  require db.open_batches.differs_only_at(was.open_batches, table_id)
  require every key: (Text, Text) {
    if key.0 != table_id { db.batch_output.row(key) == was.batch_output.row(key) }
  }

  claim db.all_to_go() - db.to_go_at(table_id) == was.all_to_go() - was.to_go_at(table_id) >= 0

  (earlier, later) = (was.batch_output.contents(), db.batch_output.contents())
  sums_agree(
    was.open_batches.contents().without(table_id),
    db.open_batches.contents().without(table_id),
    row => to_go(row.key, row.value, earlier),
    row => to_go(row.key, row.value, later),
  )
}
