// The terms in which designs.stet and rules.stet say which costumes count for a trim.
part of state

pub spec fn is_tally(entry: Entry) -> Bool { entry.kind is :finish and entry.struck_out is none }

spec fn State.is_tally_of(self, id: Str, table_id: Str, design: Int) -> Bool {
  @ledger.row(id) is some(entry)
    and is_tally(entry)
    and entry.table_id == table_id
    and entry.design == design
}

spec fn State.has_tally_at(self, place: Str, table_id: Str, design: Int) -> Bool {
  any id: Text {
    @is_tally_of(id, table_id, design)
      and @ledger.row(id) is some(tally)
      and tally.place(id) == place
  }
}

pub spec fn State.is_in_costume(self, trim_id: Str) -> Bool {
  @trims.row(trim_id) is some(trim) and not trim.is_dropped
}

pub spec fn State.design_has(self, design: Int, trim_id: Str) -> Bool {
  has_trim(design, @trims.row(trim_id), @design)
}

spec fn has_trim(design: Int, row: Trim?, present_design: Int) -> Bool {
  row is some(trim)
    and (trim.past_designs.has(design) or (design == present_design and not trim.is_dropped))
}

pub spec fn State.is_made_with(self, entry: Entry, trim_id: Str) -> Bool {
  is_tally(entry) and @design_has(entry.design, trim_id)
}

// Whether it counts for a trim once every batch is closed.
pub spec fn State.would_count(self, entry: Entry, trim_id: Str) -> Bool {
  @is_made_with(entry, trim_id)
    and entry.design >= @pace_start(trim_id).design
    and not entry.unused_trims.has(trim_id)
}

// `open` has the open batches, by table.
spec fn is_waiting(entry: Entry, trim_id: Str, open: SpecMap<Text, Batch>) -> Bool {
  (open.get(entry.table_key()) is some(batch) and entry.batch_id == batch.id)
    or awaits_others(entry, trim_id, open)
}

spec fn awaits_others(entry: Entry, trim_id: Str, open: SpecMap<Text, Batch>) -> Bool {
  (any it in entry.awaited { it.trim_id == trim_id }) and every it in entry.awaited {
    if it.trim_id == trim_id { open.get(it.table_id)?.id == it.batch_id }
  }
}

pub spec fn State.counts_for(self, entry: Entry, trim_id: Str) -> Bool {
  @would_count(entry, trim_id) and not is_waiting(entry, trim_id, @open_batches.contents())
}

// How many of an entry's costumes count for a trim.
pub spec fn State.counted(self, entry: Entry, trim_id: Str) -> Int {
  if @counts_for(entry, trim_id) { entry.amount } else { 0 }
}

// The pace that a trim had with an amount, if no costume has been made with the trim since.
pub spec fn State.restorable_pace(self, trim_id: Str, amount: Int) -> PaceStart? {
  earlier = try @old_paces.row((trim_id, amount))
  is_too_late = any id: Text {
    @ledger.row(id) is some(entry)
      and @is_made_with(entry, trim_id)
      and entry.design >= earlier.ended
  }

  if is_too_late { none } else { earlier.start }
}

spec fn State.rows(self) -> [MapEntry<Text, Entry>] { @ledger.contents().entry_list() }

// The finished costumes that count for a trim, added up from the whole ledger.
pub spec fn State.costumes_with(self, trim_id: Str) -> Int {
  (trim, present, first) = (@trims.row(trim_id), @design, @pace_start(trim_id).design)
  open = @open_batches.contents()
  @ledger.sum(
    entry => if is_tally(entry)
        and has_trim(entry.design, trim, present)
        and entry.design >= first
        and not entry.unused_trims.has(trim_id)
        and not is_waiting(entry, trim_id, open) {
      entry.amount
    } else {
      0
    }
  )
}

pub spec fn State.costumes_with_at(self, table_id: Str, trim_id: Str) -> Int {
  @rows()
    .sum(row => if row.value.table_key() == table_id { @counted(row.value, trim_id) } else { 0 })
}

// Those that would count too, if every batch were closed.
spec fn State.costumes_waiting_at(self, table_id: Str, trim_id: Str) -> Int {
  @rows().sum(row => @waiting(row.value, table_id, trim_id))
}

spec fn State.waiting(self, entry: Entry, table_id: Str, trim_id: Str) -> Int {
  is_left_out = @would_count(entry, trim_id) and not @counts_for(entry, trim_id)
  if entry.table_id == table_id and is_left_out { entry.amount } else { 0 }
}

spec fn State.costumes_made_to(self, table_id: Str, design: Int, trim_id: Str) -> Int {
  @rows()
    .sum(
      row => if row.value.table_id == table_id
          and is_tally(row.value)
          and row.value.design == design
          and not row.value.unused_trims.has(trim_id) {
        row.value.amount
      } else {
        0
      }
    )
}

// That the store's index adds up the tallies' amounts. This is only tested, at `made_at`.
pub spec fn State.index_adds_up(self) -> Bool {
  every table_id: Text {
    every design: Int {
      every trim_id: Text {
        @made_at(table_id, design, trim_id) == @costumes_made_to(table_id, design, trim_id)
      }
    }
  }
}

// A new tally has just the trims that are in the costume, and an older one has those that it had.
// A correction has those of the tally that it replaces.
spec fn tallies_keep_their_trims(before: State, after: State) -> Bool {
  every id: Text {
    every trim_id: Text {
      if after.ledger.row(id) is some(tally) and is_tally(tally) {
        after.design_has(tally.design, trim_id) == match before.ledger.row(id) {
          some(earlier) => before.design_has(earlier.design, trim_id)
          none => if tally.correction is some(correction) {
            before.ledger.row(correction.replaces) is some(wrong)
              and before.design_has(wrong.design, trim_id)
          } else {
            after.is_in_costume(trim_id)
          }
        }
      }
    }
  }
}

spec fn is_increasing(numbers: [Int]) -> Bool {
  every j in 0..numbers.size {
    every i in 0..j { numbers[i] < numbers[j] }
  }
}

spec fn State.designs_are_in_order(self) -> Bool {
  every trim_id: Text {
    if @trims.row(trim_id) is some(trim) {
      is_increasing(trim.past_designs) and every design in trim.past_designs { design < @design }
    }
  }
}

// What the claims about designs take as given. `invariants` shows that it's true of any saved
// State.
pub spec fn State.is_valid(self) -> Bool {
  @designs_are_in_order()
    and @design >= 0
    and (every id: Text {
      if @pace_starts.row(id) is some(start) { start.design <= @design }
    })
    and @finished == @ledger.sum(entry => entry.effect().finished)
    and every id: Text {
      if @ledger.row(id) is some(entry) and is_tally(entry) {
        entry.design <= @design and @worktables.row(entry.table_key()) is not none
      }
    }
}

pub proof fn new_state_is_valid() { claim State {}.is_valid() }

// A trim for which every tally counts is measured on every finished costume.
pub proof fn no_costume_is_left_out(db: State, trim_id: Str) {
  require db.is_valid()
  require every id: Text {
    if db.ledger.row(id) is some(entry) and is_tally(entry) { db.counts_for(entry, trim_id) }
  }

  claim db.costumes_with(trim_id) == db.finished

  prove db.costumes_with(trim_id) == db.rows().sum(row => db.counted(row.value, trim_id))
  prove every row in db.rows() { identical(db.ledger.row(row.key), some(row.value)) }
  prove db.finished == db.rows().sum(row => row.value.effect().finished)
}
