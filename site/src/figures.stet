// The ways in which several screens show a forecast's figures.
import locale
import ../../share/amounts { Portion, Unit }
import ../../share/forecast { Pace, Standing }
import ../../src/overview { TrimStanding }
import ../../src/trims { Trim }

// Gives the amount for one costume, to the nearest tenth of a piece, gram or centimeter. If that
// would look whole when it isn't, it has as many more decimals as it takes.
pub fn per_costume(unit: Unit, pace: Pace) -> Text {
  var decimals = 1
  while pace.amount % pace.costumes != 0 and rounded(pace, decimals) % Int(10).pow(decimals) == 0 {
    decimals += 1
  }

  places = if unit is :meters { decimals + 2 } else { decimals }
  number = F64(rounded(pace, decimals)) / F64(Int(10).pow(places))
  "{locale.number(number, max_decimals: places)} {unit.symbol}"
}

// Gives 1004 for a pace of 10.04 and two decimals.
fn rounded(pace: Pace, decimals: Int) -> Int {
  (2 * pace.amount * Int(10).pow(decimals) + pace.costumes) / (2 * pace.costumes)
}

// A real pace, and how far it is from the prototype's amount.
pub view RealPace(unit: Unit, pace: Pace?, prototype: Portion) {
  if pace is some(real) {
    percent = real.percent_over(prototype)
    {per_costume(unit, real)}
    if percent > 0 {
      " " <small class="drift" class.danger={percent >= 5}>"+{percent.with_commas()}%"</small>
    } else if percent < 0 {
      " " <small class="drift success">"−{-percent}%"</small>
    }
  } else {
    <span class="muted">"None yet"</span>
  }
}

// `used` and `finished` are the table's totals, which the screen shows too.
pub view TablePace(unit: Unit, pace: Pace?, prototype: Portion, used: Int, finished: Int) {
  <RealPace unit={unit} pace={pace} prototype={prototype}/>
  if pace is some(real) and (real.amount != used or real.costumes != finished) {
    " "
    <small class="muted goes-by">
      "{unit.show(real.amount)} on {real.costumes.with_noun("costume", "costumes")}"
    </small>
  }
}

pub view Verdict(standing: Standing) {
  if standing.runs_out_at(standing.pace()) is some(costume) {
    <span class="badge danger verdict">"Runs out at costume {costume.with_commas()}"</span>
  } else if standing.left() == 0 {
    <span class="badge success verdict">"Lasted"</span>
  } else if standing.outlook() is :tight {
    <span class="badge warning verdict">"Only just lasts"</span>
  } else {
    <span class="badge success verdict">"Lasts"</span>
  }
}

pub fn suggestion(unit: Unit, standing: Standing) -> Text {
  standing.suggested().map(each => unit.show(each)) else "—"
}

// What goes under "Each can have".
pub view EachCanHave(unit: Unit, standing: Standing) {
  {suggestion(unit, standing)}
  if standing.lower_suggestion() is some(lower) {
    " "
    <small class="lower-amount">
      <strong class="warning">"Only {unit.show(lower)}"</strong>
      " if open batches' finished costumes took {per_costume(unit, standing.pace())} each"
    </small>
  }
}

pub view InBatches(unit: Unit, standing: Standing) {
  live held = standing.in_batches(standing.pace())

  if @held > 0 {
    " " <small class="muted in-batches">"+{unit.show(@held)} in batches"</small>
  }
}

pub view OnTables(unit: Unit, standing: Standing) {
  if standing.leaning() is not :neither {
    " "
    <small class="muted on-tables">"+{unit.show(standing.on_tables)} on tables"</small>
  }
}

pub view OnTablesNote(rows: [TrimStanding]) {
  live leanings = rows.map(row => row.standing.leaning())

  if @leanings.has(:cautious) and not @leanings.has(:hopeful) {
    <p class="muted on-tables-note">
      "Trim that's on the tables counts as used, so these figures are on the cautious side until those costumes are finished. Open a trim to see the best case."
    </p>
  }
}

pub view LowPaceWarning(name: Str, standing: Standing) {
  live best = standing.at_best()

  if standing.leaning() is :hopeful {
    <p class="alert warning">
      "The real pace of {name} may be too low: costumes are finished, but all that was drawn is still on the tables."
      if @best.runs_out_at(@best.pace()) is some(costume) {
        " At the prototype's amount, it runs out by costume {costume.with_commas()}."
      }
    </p>
  }
}

pub view LowPaceWarnings(rows: [TrimStanding]) {
  for row in rows key row.trim.id {
    <LowPaceWarning name={row.trim.name} standing={row.standing}/>
  }
}

// Where there's a LowPaceWarning, that one is enough.
pub view PrototypeWarning(trim: Trim, standing: Standing) {
  if standing.leaning() is not :hopeful and standing.hidden_shortage() is some(costume) {
    <p class="alert warning">
      "At the prototype's {trim.unit.show(standing.prototype)} each, {trim.name} would run out at costume {costume.with_commas()}."
    </p>
  }
}
