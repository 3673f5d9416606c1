// The rules that every change has to follow, whichever mutation or job makes it. If one is broken,
// nothing is saved. `stet prove` shows that no mutation breaks one, and rules.tests that each
// refuses what it should.
part of state

pub State is saved_state.Stored {
  keeps_members = true
  keeps_jobs = true
  staff_role = Role.designer.rank()  // The lowest rank for an export that takes `Staff`.

  fn rules(before: State, after: State, edit tx: saved_state.Tx) {
    // A new table won't compile until it's listed here. `invariants` looks after the totals.
    State {
      names,
      costume,
      trims,
      worktables,
      design,
      pace_starts,
      old_paces,
      open_batches,
      ledger,
      stock: _,
      table_use: _,
      table_output: _,
      finished: _,
      batch_output,
    } = after

    is_designer = tx.role >= Role.designer.rank()

    only_own_name = names.all_changes(before.names, (member_id, _, _) => member_id == tx.user_id)
    kept_names =
      tx.keeps_rule("only a designer can set someone else's name", only_own_name or is_designer)
    proved require kept_names

    no_impostor = names.all_changes(before.names, (id, old_name, new_name) => {
      (some(was), some(name)) = (old_name, new_name) else return true
      key = unicode.name_key(name)
      id != tx.user_id
        or key == unicode.name_key(was)
        or names.all().keys().all(other => other == id or name_of_person(names.get(other)) != key)
    })

    kept_apart = tx.keeps_rule("nobody changes their name to someone else's", no_impostor)
    proved require kept_apart

    same_plan = costume == before.costume
      and design == before.design
      and trims.all_changes(before.trims, (_, _, _) => false)
      and pace_starts.all_changes(before.pace_starts, (_, _, _) => false)
      and old_paces.all_changes(before.old_paces, (_, _, _) => false)
      and worktables.all_changes(before.worktables, (_, _, _) => false)
    kept_plan = tx.keeps_rule("only a designer changes the plan", is_designer or same_plan)
    proved require kept_plan

    // Amounts are saved in steps of the unit, so another unit would change what they all mean.
    same_units = trims.all_changes(before.trims, (_, old_trim, new_trim) => {
      old_trim is none or new_trim?.unit == old_trim?.unit
    })

    kept_units = tx.keeps_rule("a trim is never removed, and keeps its unit", same_units)
    proved require kept_units

    follows_amount = pace_starts.all_changes(before.pace_starts, (id, _, _) => {
      trims.get(id)?.per_costume != before.trims.get(id)?.per_costume
    })

    kept_pace = tx.keeps_rule("only a new amount restarts a trim's pace", follows_amount)
    proved require kept_pace

    // This covers striking an entry out, as well as adding one.
    own_tables = ledger.all_changes(before.ledger, (_, _, entry) => {
      table_id = entry?.table_id else return true
      before.worktables.get(table_id) is some(worktable) and worktable.leader_ids.has(tx.user_id)
    })

    kept_own_tables = tx.keeps_rule("leaders record only for their own tables", own_tables)
    proved require kept_own_tables

    own_batches = open_batches.all_changes(before.open_batches, (table_id, _, _) => {
      before.worktables.get(table_id) is some(worktable) and worktable.leader_ids.has(tx.user_id)
    })

    kept_own_batches = tx.keeps_rule("only a table's leaders run its batches", own_batches)
    proved require kept_own_batches

    // `batch_output` remembers every batch that was started.
    never_reopens = batch_output.all_changes(before.batch_output, (_, _, made) => made is not none)
      and open_batches.all_changes(before.open_batches, (table_id, old_batch, new_batch) => {
        id = new_batch?.id else return true
        old_batch?.id == id
          or (batch_output.has((table_id, id)) and not before.batch_output.has((table_id, id)))
      })

    kept_closed = tx.keeps_rule("a batch never reopens", never_reopens)
    proved require kept_closed

    // A correction is a copy of the old entry, and so has its batch.
    is_in_open_batch = ledger.all_changes(before.ledger, (_, old_entry, entry) => {
      table_id = entry?.table_id else return true
      old_entry is not none
        or entry?.correction is not none
        or entry?.batch_id == open_batches.get(table_id)?.id
    })

    kept_batch = tx.keeps_rule("an entry belongs to its table's open batch", is_in_open_batch)
    proved require kept_batch

    same_supply = ledger.all_changes(before.ledger, (_, _, entry) => entry?.table_id is not none)
    kept_supply = tx.keeps_rule("only a designer changes the supply", is_designer or same_supply)
    proved require kept_supply

    is_honest = ledger.all_changes(before.ledger, (_, old_entry, new_entry) => {
      is_added_or_struck_out_by(tx.user_id, old_entry, new_entry)
    })

    kept_history =
      tx.keeps_rule("an entry is signed by its author, and can only be struck out", is_honest)
    proved require kept_history

    // Correcting a draw to no more than it was takes nothing from the store.
    is_in_costume = ledger.all_changes(before.ledger, (_, old_entry, new_entry) => {
      entry = new_entry else return true
      old_entry is not none
        or entry.kind is not :draw
        or trims.get(entry.trim_key())?.is_dropped != true
        or (entry.correction is some(correction)
          and before.ledger.get(correction.replaces) is some(wrong)
          and entry.amount <= wrong.amount)
    })

    kept_dropped = tx.keeps_rule("a dropped trim can't be drawn", is_in_costume)
    proved require kept_dropped

    is_present_design = ledger.all_changes(before.ledger, (_, old_entry, entry) => {
      old_entry is not none
        or entry?.kind != :finish
        or entry?.correction is not none
        or entry?.design == design
    })

    kept_design = tx.keeps_rule("costumes are made to the present design", is_present_design)
    proved require kept_design

    stands_in_place = ledger.all_changes(before.ledger, (_, old_entry, new_entry) => {
      entry = new_entry else return true
      id = entry.correction?.replaces else return true
      old_entry is not none
        or (before.ledger.get(id) is some(wrong)
          and wrong.table_id is not none
          and wrong.struck_out is none
          and ledger.get(id)?.struck_out is not none
          and entry == wrong.corrected(id, entry.amount, entry.recorded))
    })

    kept_place = tx.keeps_rule(
      "a correction takes the place of a table's entry that it strikes out",
      stands_in_place,
    )
    proved require kept_place

    same_past = same_plan or trims.all().keys().all(id => keeps_its_past(before, after, id))
    kept_past = tx.keeps_rule("a finished costume never gains or loses a trim", same_past)
    proved require kept_past

    // This says the same of each tally in the ledger, without the lookups that the code uses.
    if not tx.skips_proof {
      proved require if before.is_valid() { tallies_keep_their_trims(before, after) }
    }
  }

  fn invariants(before: State, after: State, edit checks: saved_state.Checks) {
    State { costume, trims, worktables, ledger, stock, table_use, table_output, finished, .. } =
      after

    // A Stock can't have more used than supplied, so with these two nobody overdraws the store.
    supply_adds_up = ledger.totals_match(
      before.ledger,
      key: entry => entry.trim_key(),
      amount: entry => entry.effect().supply,
      totals: stock,
      totals_before: before.stock,
      total: total => total.supply,
    )
    kept_supply = checks.keeps_rule("a trim's supply is the sum of its entries", supply_adds_up)
    proved require kept_supply

    use_adds_up = ledger.totals_match(
      before.ledger,
      key: entry => entry.trim_key(),
      amount: entry => entry.effect().used,
      totals: stock,
      totals_before: before.stock,
      total: total => total.used,
    )
    kept_use = checks.keeps_rule("a trim's use is the sum of its entries", use_adds_up)
    proved require kept_use

    // An Amount can't be negative, so with this no table hands back more than it drew.
    table_use_adds_up = ledger.totals_match(
      before.ledger,
      key: entry => (entry.table_key(), entry.trim_key()),
      amount: entry => entry.effect().used,
      totals: table_use,
      totals_before: before.table_use,
      total: total => total,
    )
    kept_table_use = checks.keeps_rule("a table's use is the sum of its entries", table_use_adds_up)
    proved require kept_table_use

    output_adds_up = ledger.totals_match(
      before.ledger,
      key: entry => entry.table_key(),
      amount: entry => entry.effect().finished,
      totals: table_output,
      totals_before: before.table_output,
      total: total => total,
    )
      and ledger.total_change(before.ledger, entry => entry.effect().finished)
        == i128(finished) - i128(before.finished)
    kept_output =
      checks.keeps_rule("the finished costumes are the sum of their entries", output_adds_up)
    proved require kept_output

    is_within_copies = finished <= (costume?.copies else 0)
      or (finished == before.finished and costume == before.costume)
    kept_copies =
      checks.keeps_rule("no more costumes are finished than are to be made", is_within_copies)
    proved require kept_copies

    names_exist = ledger.all_new_values(
      before.ledger,
      entry => entry.trim_id,
      id => id is none or trims.has(id else ""),
    )
      and ledger.all_new_values(
        before.ledger,
        entry => entry.table_id,
        id => id is none or worktables.has(id else ""),
      )
      and worktables.all_changes(before.worktables, (id, _, _) => {
        worktables.has(id) or ledger.count_by(it => it.by_table, id) == 0
      })

    kept_references = checks.keeps_rule("an entry's trim and table exist", names_exist)
    proved require kept_references

    trims_differ = trims.all_changes(before.trims, (id, old_trim, new_trim) => {
      name = name_in_costume(new_trim) else return true
      name_in_costume(old_trim) == name
        or trims.all().keys().all(other => other == id or name_in_costume(trims.get(other)) != name)
    })

    kept_trim_names =
      checks.keeps_rule("no two trims in the costume have the same name", trims_differ)
    proved require kept_trim_names

    tables_differ = worktables.all_changes(before.worktables, (id, old_table, new_table) => {
      name = name_of_table(new_table) else return true
      name_of_table(old_table) == name
        or worktables.all()
          .keys()
          .all(other => other == id or name_of_table(worktables.get(other)) != name)
    })

    kept_table_names = checks.keeps_rule("no two tables have the same name", tables_differ)
    proved require kept_table_names

    // Otherwise a tally could count twice for a trim, or for one that's added later.
    designs_in_order = after.design >= before.design
      and after.pace_starts.all_new_values(
        before.pace_starts,
        start => start.design,
        first => first <= after.design,
      )
      and trims.all_changes(before.trims, (_, old_trim, new_trim) => {
        trim = new_trim else return true
        are_in_order(trim.past_designs, after.design)
          or (old_trim is some(was) and not are_in_order(was.past_designs, before.design))
      })
      and ledger.all_changes(before.ledger, (_, _, new_entry) => {
        entry = new_entry else return true
        entry.kind is not :finish or entry.struck_out is not none or entry.design <= after.design
      })

    kept_order = checks.keeps_rule("designs are numbered in order", designs_in_order)
    proved require kept_order

    // The rules above look only at what changed. This shows that they're enough for all the rows.
    proved require if before.is_valid() and checks.have_passed() { after.is_valid() }

    // `is_valid` says nothing of batches, so their rules come after it, out of its proof's way.
    State { open_batches, batch_output, .. } = after
    batches_add_up = ledger.totals_match(
      before.ledger,
      key: entry => entry.batch_key(),
      amount: entry => if entry.batch_id is none { 0 } else { entry.effect().finished },
      totals: batch_output,
      totals_before: before.batch_output,
      total: total => total,
    )
    kept_batch_output =
      checks.keeps_rule("a batch's finished costumes are the sum of its entries", batches_add_up)
    proved require kept_batch_output

    has_room = finished + after.under_way() <= (costume?.copies else 0)
      or (finished == before.finished
        and costume == before.costume
        and after.under_way() <= before.under_way())
    kept_room =
      checks.keeps_rule("no more costumes are finished or under way than are to be made", has_room)
    proved require kept_room

    has_table = open_batches.all_changes(before.open_batches, (id, _, batch) => {
      batch is none or worktables.has(id)
    })
      and worktables.all_changes(before.worktables, (id, _, _) => {
        worktables.has(id) or not open_batches.has(id)
      })

    kept_batch_tables = checks.keeps_rule("an open batch's table exists", has_table)
    proved require kept_batch_tables
  }
}

fn is_added_or_struck_out_by(user_id: Str, old_entry: Entry?, new_entry: Entry?) -> Bool {
  entry = new_entry else return false
  earlier = old_entry else return entry.recorded.user_id == user_id and entry.struck_out is none
  entry.struck_out?.user_id == user_id and earlier == Entry { ..entry, struck_out: none }
}

fn keeps_its_past(before: State, after: State, trim_id: Str) -> Bool {
  // These are the two ways in which `start_new_design` leaves a trim.
  claim if before.trims.row(trim_id) is some(earlier) and after.trims.row(trim_id) is some(later) {
    (past, present) = (earlier.past_designs, before.design)
    is_in_place =
      after.design == present and not before.has_costumes(present) and later.past_designs == past
    is_closed = after.design > present
      and later.past_designs == if earlier.is_dropped { past } else { past + [present] }
    if is_in_place or is_closed { result }
  }

  (was, now) = (before.designs_with(trim_id), after.designs_with(trim_id))

  // The first test saves looking up every design's costumes, and implies the second.
  now.filter(it => it <= before.design) == was or before.made_so_far(now) == before.made_so_far(was)
}

// These give a name in the form that's compared. A dropped trim has given up its own.
fn name_in_costume(row: Trim?) -> Text? {
  trim = try row
  if trim.is_dropped { none } else { unicode.name_key(trim.name) }
}

fn name_of_person(row: UserName?) -> Text? { unicode.name_key(try row) }
fn name_of_table(row: Worktable?) -> Text? { unicode.name_key((try row).name) }

fn are_in_order(past: [Int], present: Int) -> Bool {
  claim result == (is_increasing(past) and every design in past { design < present })

  for i, design in past {
    if design >= present or (i > 0 and past[i - 1] >= design) { return false }
  }

  true
}
