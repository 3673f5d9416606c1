// One trim: its forecast, its history, and how each table uses it.
import extra/data_table
import ../../share/amounts { Quantity }
import ../../share/forecast
import ../../share/forecast { Pace }
import ../../src/account
import ../../src/trim_report { TrimReport }
import ./figures {
  EachCanHave, InBatches, LowPaceWarning, PrototypeWarning, RealPace, TablePace, Verdict,
  per_costume, suggestion,
}
import ./layout { Field, Shell }
import ./short_table { ShortTable }
import ./supply_forms { DeliveryButton, WriteOffButton }
import ./swatch { TrimName }
import ./use_chart { UseChart }

view TrimScreen(id: Text) at "/trims/{id}" in Shell {
  live report = await Server.trim_report.one(id)
  live is_designer = await Server.account.is_designer()
  live trim = @report.trim
  live standing = @report.standing
  live has_forecast = @standing.copies > 0 and not @trim.is_dropped
  live excess = @standing.excess(@standing.pace())

  <title>{@trim.name}</title>
  <header>
    <div class="row title">
      <h1><TrimName trim={@trim}/></h1>
      if @has_forecast { <Verdict standing={@standing}/> }
      if @trim.is_dropped { <span class="badge">"Dropped from the costume"</span> }
    </div>
    if @is_designer {
      <WriteOffButton trim={@trim}/>
      <DeliveryButton trim={@trim}/>
    }
  </header>
  <dl class="stats">
    <div>
      <dt>"In the store"</dt>
      <dd>
        {@trim.unit.show(@standing.in_store)}
        if @has_forecast { <InBatches unit={@trim.unit} standing={@standing}/> }
      </dd>
    </div>
    <div><dt>"On the prototype"</dt><dd>{@trim.unit.show(@standing.prototype)}</dd></div>
    <div>
      <dt>"Real pace"</dt>
      <dd>
        <RealPace unit={@trim.unit} pace={@standing.real_pace()} prototype={@standing.prototype}/>
      </dd>
    </div>
    if @has_forecast {
      <div>
        <dt>"Each can have"</dt>
        <dd><EachCanHave unit={@trim.unit} standing={@standing}/></dd>
      </div>
    }
  </dl>
  if @standing.measured < @standing.finished {
    <p class="muted">
      "Measured on {@standing.measured.with_commas()} of the {@standing.finished.with_noun("finished costume", "finished costumes")}."
    </p>
  }
  if @has_forecast {
    <LowPaceWarning name={@trim.name} standing={@standing}/>
    <PrototypeWarning trim={@trim} standing={@standing}/>
    if @excess > 0 {
      <p class="alert">"Open batches drew {@trim.unit.show(@excess)} more than they need."</p>
    }
    <div class="columns forecast">
      <div class="card wide">
        <UseChart unit={@trim.unit} standing={@standing} history={@report.history}/>
      </div>
      if @standing.left() > 0 { <Advice report={@report}/> }
    </div>
  }
  <div class="row">
    <h2>"Table by table"</h2>
    <a class="end" href="/ledger?filter=trim:{id}">"See it in the ledger"</a>
  </div>
  <ByTable report={@report}/>
}

view Advice(report: TrimReport) {
  live unit = report.trim.unit
  live standing = report.standing
  live each = @standing.suggested() else 0
  live spare = @standing.left_over(@each)
  live to_buy = @standing.to_buy(@standing.pace())

  <div class="card stack advice">
    <h2>"To reach costume {@standing.copies.with_commas()}"</h2>
    <p>
      "With {@standing.left().with_noun("costume", "costumes")} to go, each can have "
      <strong>{@unit.show(@each)}</strong>
      if @spare > 0 {
        ", which leaves {@unit.show(@spare)} over."
      } else {
        ", which leaves none over."
      }
    </p>
    if @standing.lower_suggestion() is some(lower) {
      <p>
        "If open batches' finished costumes took {per_costume(@unit, @standing.pace())} each, the rest can have "
        <strong class="warning">"only {@unit.show(lower)}"</strong>
        "."
      </p>
    }
    if @to_buy > 0 {
      <p>
        "To go on at {per_costume(@unit, @standing.pace())} each, buy "
        <strong>{@unit.show(@to_buy)}</strong>
        " more."
      </p>
    }
    if @standing.on_tables > 0 { <BestCase report={report}/> }
    <WhatIf report={report}/>
  </div>
}

view BestCase(report: TrimReport) {
  live unit = report.trim.unit
  live best = report.standing.at_best()
  live takers = if report.standing.batches.is_empty() {
    "costumes that aren't finished"
  } else {
    "tables with no open batch"
  }

  live fate: Text = match @best.runs_out_at(@best.pace()) {
    some(costume) => "runs out at costume {costume.with_commas()}"
    none => "lasts"
  }

  <p class="muted best-case">
    "Another {@unit.show(report.standing.on_tables)} went to {@takers}. If that counts as remaining, each can have {suggestion(@unit, @best)}, and at the pace so far it {@fate}."
  </p>
}

view WhatIf(report: TrimReport) {
  var tried: Quantity? = none
  live unit = report.trim.unit
  live standing = report.standing

  <Field
    label="Try an amount per costume ({@unit.symbol})"
    inputmode="decimal"
    value={edit @tried}
    data-never-store=""
  />
  <p role="status">
    if @tried is some(quantity) {
      if @unit.steps(quantity) is some(amount) {
        pace = Pace { amount }
        match @standing.runs_out_at(pace) {
          some(costume) => <strong class="danger">
            "That runs out at costume {costume.with_commas()}."
          </strong>
          none => <strong class="success">
            "That lasts, with {@unit.show(@standing.left_over(amount))} to spare."
          </strong>
        }
      } else {
        "Enter a whole number of {@unit.name}."
      }
    }
  </p>
}

view ByTable(report: TrimReport) {
  live trim = report.trim
  live columns = [
    data_table.column("name", "Table"),
    data_table.column("finished", "Costumes finished"),
    data_table.column("used", "Used"),
    data_table.column("pace", "Real pace", numeric: true, has_data: false),
  ]
  live table = data_table.table(report.tables, row => row.id, @columns)

  <ShortTable table={@table} label="Table by table" empty="There are no tables yet.">
    view cell(row, field) {
      match field {
        "name" => {
          <a href="/tables/{row.id}">{row.name}</a>
          if row.has_trim_on_it { " " <span class="badge">"Trim on the table"</span> }
        }
        "finished" => "{row.finished.with_commas()}"
        "used" => "{@trim.unit.show(row.used)}"
        else => <TablePace
          unit={@trim.unit}
          pace={forecast.real_pace(row.measured_use, row.measured)}
          prototype={@trim.per_costume}
          used={row.used}
          finished={row.finished}
        />
      }
    }
  </ShortTable>
}
