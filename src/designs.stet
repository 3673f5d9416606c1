// Which finished costumes count toward a trim's pace. A *design* is the set of trims that were in
// the costume for a time, with their amounts. Designs are numbered, and each tally
// bears the number of its own. Design 0 is that of the tallies that were saved before there were
// numbers, and it has every trim that was saved by then.
part of state

// Call this before adding, dropping or restoring a trim, so that the costumes which are already
// finished keep the trims that they had. A design that has no costumes is just changed in place.
pub fn State.start_new_design(edit self) {
  claim every design: Int {
    every trim_id: Text {
      design > old @design or @design_has(design, trim_id) == (old self).design_has(design, trim_id)
    }
  }

  claim if (old self).is_valid() {
    @is_valid() and every id: Text {
      if @ledger.row(id) is some(entry) and is_tally(entry) { entry.design < @design }
    }
  }

  if not @has_costumes(@design) { return }
  spec start = self
  ids = @trims.all().keys()
  for done, id in ids {
    invariant every other: Text {
      if ids[..done].has(other) {
        start.trims.row(other) is some(was)
          and @trims.row(other) is some(closed)
          and identical(closed, Trim { ..was, past_designs: closed.past_designs })
          and closed.past_designs
            == if was.is_dropped { was.past_designs } else { was.past_designs + [@design] }
      } else {
        identical(@trims.row(other), start.trims.row(other))
      }
    }

    past_designs = @designs_with(id)
    _ = @trims.update(id, trim => trim.past_designs = past_designs)
  }

  @design += 1
}

// A table's finished costumes that count toward a trim's pace.
pub fn State.measured_at(self, table_id: Str, trim_id: Str) -> Count {
  claim if @is_valid() and @index_adds_up() { result == @costumes_with_at(table_id, trim_id) }

  first = @pace_start(trim_id).design
  designs = @designs_with(trim_id)
  proof adds_up_by_design(self, table_id, trim_id, designs)
  costumes =
    designs.sum(design => if design < first { 0 } else { @made_at(table_id, design, trim_id) })
  waiting = @waiting_at(table_id, trim_id)
  Count.of(costumes - waiting) else panic("they're among the finished costumes")
}

// The place in the ledger of a table's latest tally that has a trim, whether or not it counts.
pub fn State.last_tally_with(self, table_id: Str, trim_id: Str) -> Text? {
  claim if result is some(place) {
    any id: Text {
      @ledger.row(id) is some(tally)
        and tally.place(id) == place
        and tally.table_id == table_id
        and @is_made_with(tally, trim_id)
    }
  }

  // No such tally has a later design, or the same design and a later place.
  claim if @is_valid() {
    every id: Text {
      if @ledger.row(id) is some(tally)
          and tally.table_id == table_id
          and @is_made_with(tally, trim_id) {
        result is some(place) and any design: Int {
          @has_tally_at(place, table_id, design)
            and (tally.design < design or (tally.design == design and tally.place(id) <= place))
        }
      }
    }
  }

  design = try @designs_with(trim_id).last_where(it => @has_tallies(table_id, it))

  // The designs are in order, so the last that has a tally is also the newest.
  prove if @is_valid() {
    every other: Int {
      if other > design and @design_has(other, trim_id) { not @has_tallies(table_id, other) }
    }
  }

  last = @last_tally(table_id, design)
  prove last is some(place) and @has_tally_at(place, table_id, design)
  prove if @is_valid() {
    every id: Text {
      if @ledger.row(id) is some(tally)
          and tally.table_id == table_id
          and @is_made_with(tally, trim_id) {
        tally.design < design
          or (tally.design == design and last is some(place) and tally.place(id) <= place)
      }
    }
  }

  last
}

// Gives the oldest first.
fn State.designs_with(self, trim_id: Str) -> List<Int> {
  claim every design: Int { result.has(design) == @design_has(design, trim_id) }
  claim if @designs_are_in_order() { is_increasing(result) }

  trim = @trims.get(trim_id) else return []
  if trim.is_dropped { trim.past_designs } else { trim.past_designs + [@design] }
}

// A table's costumes to one design, less those that were recorded with no use of a trim.
fn State.made_at(self, table_id: Str, design: Int, trim_id: Str) -> Int {
  // A proof can't see how the store keeps this sum, so the others suppose `index_adds_up`.
  tested claim result == @costumes_made_to(table_id, design, trim_id)

  @ledger.sum_by(it => it.tallies, (table_id, design))
    - @ledger.sum_by(it => it.unused, (table_id, design, trim_id))
}

// Keeps the designs that any costumes have been finished to.
fn State.made_so_far(self, designs: [Int]) -> List<Int> {
  designs.filter(design => design <= @design and @has_costumes(design))
}

fn State.has_costumes(self, design: Int) -> Bool {
  claim every id: Text {
    if @ledger.row(id) is some(entry)
        and is_tally(entry)
        and entry.design == design
        and @worktables.row(entry.table_key()) is not none {
      result
    }
  }

  @worktables.all().keys().any(table_id => @has_tallies(table_id, design))
}

fn State.has_tallies(self, table_id: Str, design: Int) -> Bool {
  claim result == any id: Text { @is_tally_of(id, table_id, design) }

  @ledger.count_by(it => it.tallies, (table_id, design)) > 0
}

fn State.last_tally(self, table_id: Str, design: Int) -> Text? {
  claim if result is some(place) { @has_tally_at(place, table_id, design) }
  claim every id: Text {
    if @is_tally_of(id, table_id, design) and @ledger.row(id) is some(tally) {
      result is some(last) and tally.place(id) <= last
    }
  }

  original = @last_original(table_id, design)
  corrected = @last_corrected(table_id, design) else return original
  if original is some(id) and id > corrected { original } else { corrected }
}

fn State.last_original(self, table_id: Str, design: Int) -> Text? {
  claim if result is some(id) {
    @is_tally_of(id, table_id, design) and @ledger.row(id)?.correction is none
  }

  claim every id: Text {
    if @is_tally_of(id, table_id, design) and @ledger.row(id)?.correction is none {
      result is some(last) and id <= last
    }
  }

  @ledger.all_with_key(it => it.originals, (table_id, design)).reversed().first()?.key()
}

fn State.last_corrected(self, table_id: Str, design: Int) -> Text? {
  claim if result is some(place) { @has_tally_at(place, table_id, design) }
  claim every id: Text {
    if @is_tally_of(id, table_id, design) and @ledger.row(id)?.correction is some(correction) {
      result is some(last) and correction.place <= last
    }
  }

  ids = @ledger.all_with_key(it => it.corrections, (table_id, design)).keys()
  ids.map(id => (@ledger.get(id) else panic("it's in the index")).place(id)).max()
}
