// Where the workroom stands. The page makes the forecast from this, with share/forecast.stet.
import fields
import server/backend { User }
import ../share/amounts { Amount, Count }
import ../share/forecast { Standing }
import ./costume
import ./state
import ./state { State }
import ./trims
import ./worktables

pub data TrimStanding { trim: trims.Trim, standing: Standing }

pub TrimStanding is fields.Fields

// `trims` leaves out those that were dropped.
pub data Overview {
  costume: costume.Costume?,
  finished: Count,
  trims: List<TrimStanding>,
  tables: List<worktables.Worktable>,
}

// `used` and `measured` are the table's own, and `standing` is the whole workroom's.
pub data TableTrim { trim: trims.Trim, standing: Standing, used: Amount, measured: Count }

pub TableTrim is fields.Fields

// `left` is the costumes that the workroom has still to make.
pub data TableReport { worktable: worktables.Worktable, trims: List<TableTrim>, left: Int }

export query everything(user: User, db: State) -> Overview {
  standings = db.trims.all().keys().map(id => trim_standing(db, id))
  Overview {
    costume: costume.shown(db),
    finished: db.finished,
    trims: standings.filter(it => not it.trim.is_dropped),
    tables: db.worktables.all().keys().map(id => worktables.shown(db, user, id)),
  }
}

// A dropped trim is listed as long as the table has some that it could hand back.
export query of_table(user: User, db: State, id: Text) -> TableReport {
  rows = db.trims.all().keys().map(trim_id => {
    whole = trim_standing(db, trim_id)
    TableTrim {
      trim: whole.trim,
      standing: whole.standing,
      used: db.used_at(id, trim_id),
      measured: db.measured_at(id, trim_id),
    }
  })

  TableReport {
    worktable: worktables.shown(db, user, id),
    trims: rows.filter(row => row.used > 0 or not row.trim.is_dropped),
    left: db.copies() - db.finished,
  }
}

pub fn trim_standing(db: State, id: Str) -> TrimStanding {
  // The forecast is made from this trim's own totals.
  claim if succeeds {
    result.standing.in_store == db.stock_of(id).supply - db.stock_of(id).used
      and result.standing.used == db.stock_of(id).used
      and result.standing.prototype == db.trims.get(id)?.per_costume
      and result.standing.finished == db.finished
      and result.standing.copies == (db.costume?.copies else 0)
  }

  claim if succeeds and db.is_valid() and db.index_adds_up() {
    result.standing.measured == db.costumes_with(id)
  }

  (saved, stock) = (trims.find(db, id), db.stock_of(id))
  if db.finished > db.copies() { panic("an invariant rules this out") }
  table_ids = db.worktables.all().keys()
  proof state.adds_up_by_table(db, id, table_ids)
  measured = table_ids.sum(table_id => db.measured_at(table_id, id))
  if measured > db.finished { panic("they're among the finished costumes") }
  standing = Standing {
    copies: db.copies(),
    finished: db.finished,
    measured,
    prototype: saved.per_costume,
    used: stock.used,
    in_store: stock.in_store(),
    on_tables: min(stock.used, table_ids.sum(table_id => on_table(db, table_id, id))),
  }

  TrimStanding { trim: trims.shown(id, saved), standing }
}

// What a table has drawn of a trim, and kept, since it last finished a costume that has it.
pub fn on_table(db: State, table_id: Str, trim_id: Str) -> Int {
  claim result >= 0

  last_batch = db.last_measured_at(table_id, trim_id)
  var kept = 0
  for row in db.ledger.all_with_key(it => it.slips, (table_id, trim_id)).after(last_batch) {
    kept += row.value().effect().used
  }

  kept.clamp(0, db.used_at(table_id, trim_id))
}
