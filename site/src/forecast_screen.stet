// The first screen, which answers the question in the app's name.
import icons { Icon }
import locale
import time
import ../../src/account
import ../../src/costume { Costume }
import ../../src/overview { Overview, TrimStanding }
import ./figures { LowPaceWarnings, OnTablesNote, PrototypeWarning }
import ./layout { Shell }
import ./runway { RunwayLegend, RunwayRow }

view ForecastScreen() at "/" in Shell {
  live workroom = await Server.overview.everything()
  live is_designer = await Server.account.is_designer()
  live rows = @workroom.trims.sorted_by(urgency)

  <title>"Forecast"</title>
  if @workroom.costume is some(prototype) and not @rows.is_empty() {
    <div class="banner sequined">
      <Answer prototype={prototype} finished={@workroom.finished} rows={@rows}/>
      <Progress
        prototype={prototype}
        finished={@workroom.finished}
        under_way={@workroom.under_way}
      />
    </div>
    <LowPaceWarnings rows={@rows}/>
    for row in @rows key row.trim.id {
      <PrototypeWarning trim={row.trim} standing={row.standing}/>
    }
    <OwnTables workroom={@workroom}/>
    if @is_designer and @workroom.tables.is_empty() {
      <p class="alert">
        <span>"Next, " <a href="/tables">"add the tables and their leaders"</a> "."</span>
      </p>
    }
    <div class="row">
      <h2>"Trim by trim"</h2>
      <div class="end"><RunwayLegend has_batches={@workroom.under_way > 0}/></div>
    </div>
    <ul class="runways">
      for row in @rows key row.trim.id { <RunwayRow row={row}/> }
    </ul>
    <OnTablesNote rows={@rows}/>
  } else {
    <GettingStarted workroom={@workroom} is_designer={@is_designer}/>
  }
}

view OwnTables(workroom: Overview) {
  live own = workroom.tables.filter(it => it.is_mine)

  if not @own.is_empty() {
    <div class="row">
      for worktable in @own {
        <a class="button primary" href="/tables/{worktable.id}">
          <Icon name={icons.scissors}/>"Record for {worktable.details.name}"
        </a>
      }
    </div>
  }
}

// What runs out first comes first.
fn urgency(row: TrimStanding) -> (Int, Int) {
  (Int(row.standing.outlook()), row.standing.runs_out_at(row.standing.pace()) else 0)
}

// `rows` is in order of urgency.
view Answer(prototype: Costume, finished: Int, rows: List<TrimStanding>) {
  live short_count = rows.count(row => row.standing.outlook() is :short)
  live last = prototype.copies.with_commas()

  <hgroup>
    <p class="eyebrow">{prototype.name}</p>
    if rows.first() is some(worst)
        and worst.standing.runs_out_at(worst.standing.pace()) is some(number) {
      <h1>"{worst.trim.name} will run out at costume {number.with_commas()}"</h1>
      <p>
        "{@short_count} of {rows.size.with_noun("trim", "trims")} won't reach costume {@last} at this pace."
        if rows.all(row => row.standing.at_best().outlook() is not :short) {
          " Counting what's on the tables, everything would last."
        }
      </p>
    } else if finished == prototype.copies {
      <h1>"The sequins lasted!"</h1>
      <p>"Every costume is finished. See you on the avenue."</p>
    } else {
      if rows.any(row => row.standing.hidden_shortage() is not none) {
        <h1>"Yes, if the tables keep to this pace"</h1>
      } else {
        <h1>"Yes, everything will last"</h1>
      }
      <p>"At this pace, every trim reaches costume {@last}."</p>
    }
  </hgroup>
}

view Progress(prototype: Costume, finished: Int, under_way: Int) {
  var today = locale.local_date(Clock.now())
  live left = prototype.copies - finished

  // This screen may be left open on the workroom's wall.
  task keep_the_date {
    loop {
      await sleep(10m)
      @today = locale.local_date(Clock.now())
    }
  }

  <div class="progress">
    <p><strong>{finished.with_commas()}</strong> " of {prototype.copies.with_commas()} finished"</p>
    <progress aria-label="Costumes finished" value="{finished}" max="{prototype.copies}"></progress>
    if under_way > 0 { <p>"{under_way.with_commas()} under way"</p> }
    if @left > 0 and prototype.parade is some(parade) and @today is some(day) {
      <p>{countdown(time.days_between(day, parade), @left)}</p>
    }
  </div>
}

fn countdown(days: Int, left: Int) -> Text {
  if days < 0 { return "The parade day has passed." }
  if days == 0 { return "The parade is today!" }
  "{days.with_noun("day", "days")} to the parade: finish {left.ceil_div(days).with_commas()} a day."
}

expect countdown(10, 81) == "10 days to the parade: finish 9 a day."
expect countdown(1, 4) == "1 day to the parade: finish 4 a day."
expect countdown(0, 4) == "The parade is today!"

view GettingStarted(workroom: Overview, is_designer: Bool) {
  <div class="banner sequined">
    <hgroup>
      <h1>"Will the sequins last?"</h1>
      <p>
        "There'll be an answer here once the designer has described the prototype and its trims."
      </p>
    </hgroup>
  </div>
  if is_designer {
    <ul class="list">
      <Step is_done={workroom.costume is not none}>
        <a href="/prototype">"Say how many copies to make"</a>
      </Step>
      <Step is_done={not workroom.trims.is_empty()}>
        <a href="/prototype">"List the prototype's trims and their supply"</a>
      </Step>
      <Step is_done={workroom.tables.any(it => not it.leaders.is_empty())}>
        <span>
          <a href="/people">"Invite the leaders"</a>
          " and "
          <a href="/tables">"give them tables"</a>
        </span>
      </Step>
    </ul>
  }
}

view Step(is_done: Bool, children: view()) {
  <li>
    <Icon
      name={if is_done { icons.circle_check } else { icons.circle_dashed }}
      class={if is_done { "success" } else { "muted" }}
    />
    <div>children()</div>
    if is_done { <span class="badge success">"Done"</span> }
  </li>
}
