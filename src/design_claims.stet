// The terms in which designs.stet and rules.stet say which costumes count for a trim.
part of state

pub spec fn is_batch(entry: Entry) -> Bool { entry.kind is :finish and entry.struck_out is none }

pub spec fn State.is_in_costume(self, trim_id: Str) -> Bool {
  @trims.row(trim_id) is some(trim) and not trim.is_dropped
}

pub spec fn State.design_has(self, design: Int, trim_id: Str) -> Bool {
  @trims.row(trim_id) is some(trim)
    and (trim.past_designs.has(design) or (design == @design and not trim.is_dropped))
}

// A new batch has just the trims that are in the costume, and an older one has those that it had.
spec fn batches_keep_their_trims(before: State, after: State) -> Bool {
  every id: Text {
    every trim_id: Text {
      if after.ledger.row(id) is some(batch) and is_batch(batch) {
        after.design_has(batch.design, trim_id) == match before.ledger.row(id) {
          some(earlier) => before.design_has(earlier.design, trim_id)
          none => after.is_in_costume(trim_id)
        }
      }
    }
  }
}

spec fn is_increasing(numbers: [Int]) -> Bool {
  every j in 0..numbers.size {
    every i in 0..j { numbers[i] < numbers[j] }
  }
}

spec fn State.designs_are_in_order(self) -> Bool {
  every trim_id: Text {
    if @trims.row(trim_id) is some(trim) {
      is_increasing(trim.past_designs) and every design in trim.past_designs { design < @design }
    }
  }
}

// What the claims about designs take as given. `invariants` shows that it's true of any saved
// State.
pub spec fn State.is_valid(self) -> Bool {
  @designs_are_in_order() and every id: Text {
    if @ledger.row(id) is some(entry) and is_batch(entry) {
      entry.design <= @design and @worktables.row(entry.table_key()) is not none
    }
  }
}

pub proof fn new_state_is_valid() { claim State {}.is_valid() }
