// The rules that every change has to follow, whichever mutation or job makes it. If one is broken,
// nothing is saved. `stet prove` shows that no mutation breaks one, and rules.tests that each
// refuses what it should.
part of state

pub State is saved_state.Stored {
  keeps_members = true
  keeps_jobs = true
  staff_role = Role.designer.rank()  // The lowest rank for an export that takes `Staff`.

  fn rules(before: State, after: State, edit tx: saved_state.Tx) {
    // A new table won't compile until it's listed here.
    State { names, costume, trims, worktables } = after
    is_designer = tx.role >= Role.designer.rank()

    only_own_name = names.all_changes(before.names, (member_id, _, _) => member_id == tx.user_id)
    tx.guard_rule("only a designer can set someone else's name", only_own_name or is_designer)

    same_plan = costume == before.costume
      and trims.all_changes(before.trims, (_, _, _) => false)
      and worktables.all_changes(before.worktables, (_, _, _) => false)
    kept_plan = tx.keeps_rule("only a designer changes the plan", is_designer or same_plan)
    proved require kept_plan

    // Amounts are saved in steps of the unit, so another unit would change what they all mean.
    same_units = trims.all_changes(before.trims, (_, old_trim, new_trim) => {
      old_trim is none or new_trim?.unit == old_trim?.unit
    })

    tx.guard_rule("a trim is never removed, and keeps its unit", same_units)
  }
}
