// Compares the model of season.tests with the figures that the server sends, and with the screens'
// paces, chart, warnings, suggested amounts, wording and questions.
import test_tabs { BrowserTab, css }
import /share/forecast { Pace }
import /src/trim_report
import /src/helpers/forms { start_on_screen }
import /src/helpers/screens {
  column, figure, headline, plain_yes, points, question, table_paces, under, verdict, warning,
  window_screen,
}
import ./season { Diary, Season, Table, at, copies, costumes, held_at, used }
import ./season_moves { Game }

pub fn check_figures(game: Game) {
  model = game.model
  for trim, diary in model.diaries {
    report = game.room.dora.send(Server.trim_report.one(game.trim_ids[trim]))
    (standing, history, tallies) = (report.standing, report.history, model.tallies)
    expect standing.pace() == diary.pace() and standing.measured == diary.measured()
    expect standing.on_tables == Table.all.sum(table => model.on_table(diary, table))
    expect standing.batches == model.open_batches(diary)
    expect standing.at_best().pace() == model.best_pace(diary)
    expect standing.finished == costumes(tallies)
    for i in 0..=tallies.size { expect history[i].finished == costumes(tallies[..i]) }
    for i in 0..tallies.size { expect history[i + 1].used == charted_use(model, diary, i) }
  }
}

// The chart gives each tally the least that was in use from then until the next one.
fn charted_use(model: Season, diary: Diary, tally: Int) -> Int {
  until = model.tallies.get(tally + 1)?.time else model.time + 1
  var least = Int.max_value()
  for time in model.tallies[tally].time..until {
    least = min(least, used(diary.happenings.filter(it => it.time <= time)))
  }

  max(0, least)
}

// A table's pace is shown on the trim's screen, and on the table's own.
pub fn check_paces(game: Game, tab: BrowserTab) {
  model = game.model
  for trim, diary in model.diaries {
    tab.visit("/trims/{game.trim_ids[trim]}")
    paces = table_paces(tab)
    for table in Table.all { expect shows_pace(paces[Int(table)], model, diary, table) }
    if diary.is_in_costume {
      expect points(tab, "planned") == prototype_line(model, diary)
    }
  }

  for table in Table.all {
    tab.visit("/tables/{game.table_id(table)}")
    paces = column(tab, "Pace here")
    listed = model.diaries.filter(diary => diary.is_in_costume or used(diary.at(table)) > 0)
    for i, diary in listed { expect shows_pace(paces[i], model, diary, table) }
  }
}

// Whether a cell such as "11.3 pcs +13%" gives a table's pace, to a tenth or better, and is whole
// only if that is. It has to say what was divided, unless that's all of the table's use and
// costumes.
fn shows_pace(cell: Str, model: Season, diary: Diary, table: Table) -> Bool {
  (amount, made) = (diary.use_that_counts(table), diary.costumes_that_count(table))
  if amount == 0 or made == 0 { return cell == "None yet" }
  shown = cell.cut(' ').0.to_float() else return false
  is_all = amount == used(diary.at(table)) and made == costumes(at(model.tallies, table))
  note: Text = " {amount} pcs on {made.with_noun("costume", "costumes")}"
  (shown - F64(amount) / F64(made)).abs() < 0.0501
    and (shown == shown.floor()) == (amount % made == 0)
    and if is_all { not cell.contains(" on ") } else { cell.ends_with(note) }
}

// The line starts at what the pace leaves out, less what batches hold. The chart is as high as its
// end, or as the supply.
fn prototype_line(model: Season, diary: Diary) -> Text {
  first = costumes(model.tallies) - diary.measured()
  each = diary.start.amount
  held = model.open_batches(diary).sum(it => held_at(it, Pace { amount: each }))
  low = max(0, used(diary.happenings) - diary.measured_use() - held)
  high = low + (copies - first) * each
  top = max(high, diary.supply)
  heights = [low, high].map(amount => (100.0 - 100.0 * F64(amount) / F64(top)).to_fixed(1))
  "{first}.0,{heights[0]} 100.0,{heights[1]}"
}

// No trim's verdict is that it lasts, with no warning, if it would run out at the prototype's
// amount. Nor is any other warned of in that way.
pub fn check_warnings(game: Game, tab: BrowserTab) {
  model = game.model
  tab.visit("/")
  (said, on_forecast) = (headline(tab), tab.texts(css(".alert.warning")))
  var on_trims = List<Text>(), is_any_at_risk = false
  for trim, diary in model.diaries {
    if not diary.is_in_costume { continue }
    tab.visit("/trims/{game.trim_ids[trim]}")
    (name, warnings) = (diary.name, tab.texts(css(".alert.warning")))
    on_trims.extend(warnings)
    lasts = model.first_short(diary, diary.pace()) is none
    expect verdict(tab).starts_with("Runs out") != lasts

    is_low = warnings.any(it => it.starts_with("The real pace of {name} may be too low"))
    each = diary.start.amount
    if lasts and model.first_short(diary, Pace { amount: each }) is some(costume) {
      is_any_at_risk = true
      expect warnings.size == 1
      expect is_low or warnings == [warning(each, costume, trim: name)]
    } else {
      expect warnings.size == Int(is_low)
    }
  }

  expect on_forecast.sorted() == on_trims.sorted()
  if said.starts_with("Yes") { expect (said == plain_yes) != is_any_at_risk }
}

// Wherever it says "Each can have", the last amount is one that there's enough for, even if the
// open batches' finished costumes took the forecast's pace.
pub fn check_suggestions(game: Game, tab: BrowserTab) {
  model = game.model
  if model.left() == 0 { return }
  tab.visit("/")
  on_forecast = under(tab, "Each can have")
  tab.visit("/tables/{game.room.door}")
  on_table = column(tab, "Each can have")
  var on_trims = List<Text>()
  for trim, diary in model.diaries {
    if not diary.is_in_costume { continue }
    var suggested = 0, at_this_pace = 0
    for each in 1..=diary.supply {
      if model.can_have(diary, each, Pace { amount: each }) { suggested = each }
      if model.can_have(diary, each, diary.pace()) { at_this_pace = each }
    }

    tab.visit("/trims/{game.trim_ids[trim]}")
    shown = figure(tab, "Each can have")
    if at_this_pace < suggested {
      expect shown.starts_with("{suggested} pcs Only {at_this_pace} pcs if open batches' finished")
      expect tab.has_text(css(".advice"), "the rest can have only {at_this_pace} pcs.")
    } else {
      expect shown == "{suggested} pcs" and not tab.has_text(css(".advice"), "can have only")
    }

    on_trims.push(shown)
  }

  expect on_forecast.sorted() == on_trims.sorted()
  expect on_table.filter(it => it != "Dropped") == on_trims
}

// While no batch is open, no screen speaks of one, apart from the form that would start it.
pub fn check_wording(game: Game) {
  if Table.all.any(table => game.model.has_batch(table)) { return }
  tab = window_screen(game.room)
  var shown = ""
  for job in ["Draw", "Hand back", "Finish"] {
    tab.click(job)
    shown.add(tab.screen())
  }

  addresses: List<Text> = ["/", "/shopping", "/tables", "/ledger", "/prototype"]
  for address in addresses + game.trim_ids.map(id => Text("/trims/{id}")) {
    tab.visit(address)
    shown.add(tab.screen())
  }

  tab.close()
  rest = shown.replace("Size of a new batch", "").replace("Start a batch", "")
  expect rest.lines().filter(line => line.lower_ascii().contains("batch")) == []
}

// Nobody starts or closes a batch without being told of each trim that then counts as used. This
// has to come last, since a leader who isn't asked anything goes ahead.
pub fn check_question(game: Game, table: Table) {
  model = game.model
  var at_stake = List<Text>()
  for diary in model.diaries.filter(it => it.is_in_costume) {
    amount = if model.has_batch(table) {
      held_at(model.open_batch(diary, table), diary.pace()) / diary.pace().costumes
    } else {
      model.on_table(diary, table)
    }

    if amount > 0 { at_stake.push("{amount} pcs of {diary.name}") }
  }

  tab = game.leader(table).open_tab("/tables/{game.table_id(table)}")
  if model.has_batch(table) { tab.click("Close the batch") } else { start_on_screen(tab, 1) }
  asked = question(tab) else ""
  expect (asked != "") == (not at_stake.is_empty() or model.to_go(table) > 0)
  expect asked.split_text(" pcs of ").list().size == at_stake.size + 1
  for it in at_stake { expect " {asked}".contains(" {it}") }
  expect asked.contains("will count as used") != at_stake.is_empty()
}
