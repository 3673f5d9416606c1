// The costumes that the tables have taken on. Only this code opens, resizes or closes a batch.
part of state

// The id sorts between the ledger's earlier entries and those that belong to the batch.
pub data Batch { id: Text, size: Copies }

pub fn State.open_batch_id(self, table_id: Str) -> Text? { @open_batches.get(table_id)?.id }

pub fn State.finished_in(self, table_id: Str, batch_id: Str) -> Count {
  claim result == (@batch_output.row((table_id, batch_id)) else 0)

  @batch_output.get((table_id, batch_id)) else 0
}

// This is 0 for a table that has no open batch.
pub fn State.to_go_at(self, table_id: Str) -> Count {
  claim result == to_go(table_id, @open_batches.row(table_id), @batch_output.contents())

  batch = @open_batches.get(table_id) else return 0
  max(0, batch.size - @finished_in(table_id, batch.id))
}

// The costumes that all the open batches have to go.
pub fn State.under_way(self) -> Int {
  claim result == @all_to_go()

  var total = 0
  spec var unread = @open_batches.contents()
  for row in @open_batches.all() {
    invariant every id: Text { identical(_rest.rows_left().get(id), unread.get(id)) }
    invariant every id: Text {
      if unread.has(id) { identical(unread.get(id), @open_batches.row(id)) }
    }

    invariant total + sum_to_go(unread, @batch_output.contents()) == @all_to_go()

    total += @to_go_at(row.key())
    spec unread = unread.without(row.key())
  }

  prove every it in unread.entry_list() { identical(unread.get(it.key), some(it.value)) }
  prove unread.entry_list().is_empty()
  total
}

// The remaining costumes that no batch has.
pub fn State.unclaimed(self) -> Int { @copies() - @finished - @under_way() }

// What the costumes under way would be, if a tally's count were `change` more.
pub fn State.under_way_after(self, tally: Entry, change: Int) -> Int {
  table_id = tally.table_key()
  batch = @open_batches.get(table_id) else return @under_way()
  if tally.batch_id != batch.id { return @under_way() }
  made = @finished_in(table_id, batch.id) + change
  @under_way() - @to_go_at(table_id) + max(0, batch.size - made)
}

pub fn State.start_batch(edit self, table_id: Str, id: Str, size: Copies) {
  proved require @open_batches.row(table_id) is none

  if size > @unclaimed() { fail Refusal.too_many_costumes }
  @batch_output.insert((table_id, id), 0)
  @open_batches.insert(table_id, Batch { id, size })
  proof others_are_unmoved(old self, self, table_id)
}

pub fn State.resize_batch(edit self, table_id: Str, size: Copies) {
  claim if old @open_batches.row(table_id) is some(was) {
    elsewhere = (old self).all_to_go() - (old self).to_go_at(table_id)
    here = max(0, size - (old self).finished_in(table_id, was.id))
    succeeds == (old @finished + elsewhere + here <= old (@costume?.copies else 0))
      and if succeeds { @all_to_go() == elsewhere + here }
  }

  batch = @open_batches.get(table_id) else panic("the caller has just found it")
  left = max(0, size - @finished_in(table_id, batch.id))
  if left - @to_go_at(table_id) > @unclaimed() { fail Refusal.too_many_costumes }
  @open_batches.put(table_id, Batch { ..batch, size })
  proof others_are_unmoved(old self, self, table_id)
}

pub fn State.close_batch(edit self, table_id: Str) {
  @open_batches.remove(table_id)
  proof others_are_unmoved(old self, self, table_id)
}
