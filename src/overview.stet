// Where the workroom stands. The page makes the forecast from this, with share/forecast.stet.
import fields
import server/backend { User }
import ../share/amounts { Amount, Count, max_amount }
import ../share/forecast { OpenBatch, Standing }
import ./costume
import ./counted_use { measured_use }
import ./on_tables { on_table, open_batch }
import ./state
import ./state { State }
import ./trims
import ./worktables

pub data TrimStanding { trim: trims.Trim, standing: Standing }

pub TrimStanding is fields.Fields

// `trims` leaves out those that were dropped.
pub data Overview {
  costume: costume.Costume?,
  finished: Count,
  under_way: Int,
  trims: List<TrimStanding>,
  tables: List<worktables.Worktable>,
}

// `standing` is the whole workroom's, and the other figures are the table's own.
pub data TableTrim {
  trim: trims.Trim,
  standing: Standing,
  used: Amount,
  measured: Count,
  measured_use: Amount,
  on_table: Int,
  batch: OpenBatch?,
}

pub TableTrim is fields.Fields

// `left` is the costumes that the workroom has still to make.
pub data TableReport { worktable: worktables.Worktable, trims: List<TableTrim>, left: Int }

export query everything(user: User, db: State) -> Overview {
  // "Everything will last" is only true if no trim is left out.
  claim if succeeds {
    every id: Text {
      db.is_in_costume(id) == any row in result.trims { row.trim.id == id }
    }
  }

  claim if succeeds {
    every row in result.trims { is_standing_of(db, row.trim, row.standing) }
  }

  claim if succeeds {
    result.finished == db.finished
      and result.under_way == db.all_to_go()
      and result.costume?.copies == db.costume?.copies
  }

  standings = db.trims.all().keys().map(id => trim_standing(db, id))
  Overview {
    costume: costume.shown(db),
    finished: db.finished,
    under_way: db.under_way(),
    trims: standings.filter(it => not it.trim.is_dropped),
    tables: db.worktables.all().keys().map(id => worktables.shown(db, user, id)),
  }
}

// A dropped trim is listed as long as the table has some that it could hand back.
export query of_table(user: User, db: State, id: Text) -> TableReport {
  claim if succeeds {
    every row in result.trims {
      is_standing_of(db, row.trim, row.standing)
        and is_use_at(db, id, row.trim.id, row.used, row.measured, row.measured_use)
        and row.on_table == on_table(db, id, row.trim.id)
        and row.batch == open_batch(db, id, row.trim.id)
    }
  }

  // A leader has a line for all that they may draw or hand back.
  claim if succeeds {
    every trim_id: Text {
      if db.is_in_costume(trim_id)
          or (db.trims.row(trim_id) is not none and db.used_at(id, trim_id) > 0) {
        any row in result.trims { row.trim.id == trim_id }
      }
    }
  }

  claim if succeeds { db.finished + result.left == (db.costume?.copies else 0) }

  rows = db.trims.all().keys().map(trim_id => table_trim(db, id, trim_id))
  TableReport {
    worktable: worktables.shown(db, user, id),
    trims: rows.filter(row => row.used > 0 or not row.trim.is_dropped),
    left: db.copies() - db.finished,
  }
}

fn table_trim(db: State, table_id: Str, trim_id: Str) -> TableTrim {
  claim if succeeds {
    result.trim.id == trim_id
      and is_standing_of(db, result.trim, result.standing)
      and is_use_at(db, table_id, result.trim.id, result.used, result.measured, result.measured_use)
      and result.on_table == on_table(db, table_id, trim_id)
      and result.batch == open_batch(db, table_id, trim_id)
  }

  whole = trim_standing(db, trim_id)
  TableTrim {
    trim: whole.trim,
    standing: whole.standing,
    used: db.used_at(table_id, trim_id),
    measured: db.measured_at(table_id, trim_id),
    measured_use: measured_use(db, table_id, trim_id),
    on_table: on_table(db, table_id, trim_id),
    batch: open_batch(db, table_id, trim_id),
  }
}

pub fn trim_standing(db: State, id: Str) -> TrimStanding {
  claim succeeds == (db.trims.row(id) is not none)
  claim if succeeds {
    result.trim.id == id and is_standing_of(db, result.trim, result.standing)
  }

  (saved, stock) = (trims.find(db, id), db.stock_of(id))
  if db.finished > db.copies() { panic("an invariant rules this out") }
  table_ids = db.worktables.all().keys()
  proof state.adds_up_by_table(db, id, table_ids)
  measured = table_ids.sum(table_id => db.measured_at(table_id, id))
  prove if db.is_valid() and db.index_adds_up() { measured == db.costumes_with(id) }
  if measured > db.finished { panic("they're among the finished costumes") }
  shares = table_ids.map(table_id => (on_table(db, table_id, id), measured_use(db, table_id, id)))
  batches = table_ids.filter_map(table_id => open_batch(db, table_id, id))
  standing = Standing {
    copies: db.copies(),
    finished: db.finished,
    measured,
    prototype: saved.per_costume,
    used: stock.used,
    measured_use: min(shares.sum(((_, counted)) => counted), max_amount),
    in_store: stock.in_store(),
    on_tables: shares.sum(((lying, _)) => lying),
    measured_on_tables: shares.sum(((lying, counted)) => min(lying, counted)),
    kept_by_batches: batches.sum(batch => batch.kept),
    batches,
  }

  TrimStanding { trim: trims.shown(id, saved), standing }
}

// The forecast is made from this trim's own figures.
pub spec fn is_standing_of(db: State, trim: trims.Trim, standing: Standing) -> Bool {
  saved = db.trims.row(trim.id) else return false
  stock = db.stock_of(trim.id)
  table_ids = db.worktables.all().keys()
  on_tables = table_ids.sum(id => on_table(db, id, trim.id))
  counted = table_ids.sum(id => measured_use(db, id, trim.id))
  both = table_ids.sum(id => min(on_table(db, id, trim.id), measured_use(db, id, trim.id)))
  trim.name == saved.name
    and trim.unit == saved.unit
    and trim.per_costume == saved.per_costume
    and trim.is_dropped == saved.is_dropped
    and standing.prototype == saved.per_costume
    and standing.in_store == stock.supply - stock.used
    and standing.used == stock.used
    and standing.on_tables == on_tables
    and standing.measured_use == min(counted, max_amount)
    and standing.measured_on_tables == both
    and standing.batches == table_ids.filter_map(id => open_batch(db, id, trim.id))
    and standing.finished == db.finished
    and standing.copies == (db.costume?.copies else 0)
    and if db.is_valid() and db.index_adds_up() { standing.measured == db.costumes_with(trim.id) }
}

// A table's pace is made from its own figures.
pub spec fn is_use_at(
  db: State,
  table_id: Str,
  trim_id: Str,
  used: Int,
  measured: Int,
  counted: Int,
) -> Bool {
  used == db.used_at(table_id, trim_id)
    and counted == measured_use(db, table_id, trim_id)
    and if db.is_valid() and db.index_adds_up() {
      measured == db.costumes_with_at(table_id, trim_id)
    }
}
