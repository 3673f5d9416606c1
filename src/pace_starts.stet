// Where each trim's pace starts, which is when its amount on the prototype was last changed.
part of state

// The defaults are for a pace that has never been restarted.
pub data PaceStart {
  design: Int = 0,  // The first whose costumes count.
  // An id that sorts between the ledger's earlier entries and its later ones.
  moment: Text? = none,

  // By table, the place of the last tally that it had recorded. What it drew after that was still
  // on it. This is saved, so that striking out the tally can't bring older use into the pace.
  last_tallies: Map<Text, Text?> = Map(),

  // By table, the batch that it had open. Nothing counts there until after that one is closed.
  open_batch_ids: Map<Text, Text> = Map(),
}

// A tally was called a batch before tables had batches, and saved rows still have that name.
pub PaceStart is store.Row { last_tallies as "last_batches" }

// A pace that was left for another amount. `ended` is the first design that had the other.
pub data OldPace { start: PaceStart, ended: Int }

pub fn State.pace_start(self, trim_id: Str) -> PaceStart {
  @pace_starts.get(trim_id) else PaceStart {}
}

// Whether a table's open batch is one that a trim's pace started in, and will never go by.
pub fn State.is_batch_outdated(self, table_id: Str, trim_id: Str) -> Bool {
  batch_id = @open_batch_id(table_id) else return false
  @pace_start(trim_id).open_batch_ids.get(table_id) == batch_id
}

// Call this when a trim's amount changes from `was` to `amount`. `moment` is a new id.
pub fn State.restart_pace(edit self, trim_id: Str, was: Int, amount: Int, moment: Str) {
  @start_new_design()
  start = @pace_to_restore(trim_id, amount) else PaceStart {
    design: @design,
    moment: Text(moment),
    last_tallies: Map.of(@worktables.all().keys(), id => (id, @last_tally_with(id, trim_id))),
    open_batch_ids: Map.of(@open_batches.all().to_list(), ((id, batch)) => (id, batch.id)),
  }

  if start.design > @design { panic("a pace never starts in the future") }
  @old_paces.put((trim_id, was), OldPace { start: @pace_start(trim_id), ended: @design })
  @pace_starts.put(trim_id, start)
}

fn State.pace_to_restore(self, trim_id: Str, amount: Int) -> PaceStart? {
  earlier = try @old_paces.get((trim_id, amount))
  is_too_late =
    @designs_with(trim_id).any(design => design >= earlier.ended and @has_costumes(design))
  if is_too_late { none } else { earlier.start }
}
