// One trim in depth: how each table uses it, and how its use has grown.
import fields
import json { Json }
import server/backend { User }
import ../share/amounts { Amount, Count }
import ../share/forecast { Standing }
import ./counted_use { measured_use }
import ./entry { Effect }
import ./on_tables { on_table }
import ./overview
import ./state { State }
import ./trims

// `measured` and `measured_use` are the costumes and the use that count toward its pace.
pub data TableUse {
  id: Text,
  name: Text,
  used: Amount,
  finished: Count,
  measured: Count,
  measured_use: Amount,
  has_trim_on_it: Bool,
}

pub TableUse is fields.Fields

// A page that was opened before a deploy knows the field by its old name.
pub TableUse is Json { has_trim_on_it as "is_mid_batch" }

// How much had been used when so many costumes were finished.
pub data Milestone { finished: Int = 0, used: Int = 0 }

pub data TrimReport {
  trim: trims.Trim,
  standing: Standing,
  tables: List<TableUse>,
  history: List<Milestone>,
}

export query one(_: User, db: State, id: Text) -> TrimReport {
  claim if succeeds {
    result.trim.id == id and overview.is_standing_of(db, result.trim, result.standing)
  }

  claim if succeeds {
    every row in result.tables {
      overview.is_use_at(db, row.id, id, row.used, row.measured, row.measured_use)
        and row.finished == db.finished_at(row.id)
    }
  }

  whole = overview.trim_standing(db, id)
  tables = db.worktables.all().map(row => TableUse {
    id: row.key(),
    name: row.value().name,
    used: db.used_at(row.key(), id),
    finished: db.finished_at(row.key()),
    measured: db.measured_at(row.key(), id),
    measured_use: measured_use(db, row.key(), id),
    has_trim_on_it: on_table(db, row.key(), id) > 0,
  })

  TrimReport { trim: whole.trim, standing: whole.standing, tables, history: history(db, id) }
}

// Gives the start, each tally, and the present. What's handed back after a tally
// is taken off that tally, and a correction is drawn in the old entry's place.
fn history(db: State, trim_id: Str) -> List<Milestone> {
  corrections = db.ledger.all_by(it => it.corrections).to_list()
    + db.ledger.all_by(it => it.transfer_corrections).to_list()
  corrected = Map.of(corrections, ((id, entry)) => (entry.place(id), entry.effect()))
  var milestones: List<Milestone> = [Milestone {}], now = Milestone {}
  for row in db.ledger.all() {
    entry = row.value()
    if entry.correction is not none { continue }
    effect = if entry.struck_out is none {
      entry.effect()
    } else {
      corrected.get(row.key()) else Effect {}
    }

    now.finished += effect.finished
    if effect.finished > 0 { milestones.push(Milestone { ..now, used: max(0, now.used) }) }
    if entry.trim_id == trim_id {
      now.used += effect.used
      edit latest = milestones[milestones.size - 1]
      latest.used = max(0, min(latest.used, now.used))
    }
  }

  if milestones.last() != now { milestones.push(now) }
  milestones
}
