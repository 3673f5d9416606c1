// Plays generated seasons, in which the design changes while the tables work, and compares every
// pace with a plain model. The model keeps a diary for each trim, and writes a tally
// only in the diaries of the trims that they have. So no other costume can affect a trim's figures.
import random
import test_tabs { BrowserTab, css }
import server/scenarios { TestClient }
import ../share/amounts { Hundredths, Quantity }
import ../share/forecast { OpenBatch, Pace }
import ./ledger
import ./main { play }
import ./recording
import ./trim_report
import ./trims
import ./helpers/forms { start_on_screen }
import ./helpers/lookups { batch_at, in_store, newest_id }
import ./helpers/requests {
  add_stones, closing, drawing, handing_back, refusal, resize_refusal, set_amount, starting,
}
import ./helpers/screens { column, figure, headline, points, question, table_paces, under, verdict }
import ./helpers/workroom { Workroom, open_workroom }

with scenarios, test_tabs

type Place = window | door
type Few = Int where 1 <= it <= 6
type Tens = Int where 1 <= it <= 3

// A u8 picks one of the trims, entries or tallies that there are by then.
type Move =
  | add_trim
  | drop_or_restore(u8)
  | set_amount(u8, Tens)
  | draw(Place, u8, Few)
  | hand_back(Place, u8, Few)
  | finish(Place, Few)
  | strike_out(u8)
  | correct(u8, Few)
  | correct_slip(u8, u8, Few)
  | start_or_resize(Place, Few)
  | close(Place)

// `time` is the number of the move. `had_use` says whether any use of the trim counted at the time,
// or would have with no batches, and `awaits` has the other table if that was all in its open
// batch.
data Happening {
  entry_id: Text,
  time: Int,
  place: Place,
  used: Int = 0,
  costumes: Int = 0,
  had_use: Bool = false,
  is_in_open_batch: Bool = false,
  awaits: Place? = none,
}

fn settled(happenings: [Happening]) -> List<Happening> {
  happenings.filter(it => not it.is_in_open_batch)
}

fn batched(happenings: [Happening]) -> List<Happening> {
  happenings.filter(it => it.is_in_open_batch)
}

const not_yet = 1_000_000

// When a trim was given an amount, and when each table had last recorded a tally by then.
// `closings` has when each closed the batch that it had open then, or 0 if it had none.
data Start {
  amount: Int = 10,
  time: Int = 0,
  last_tallies: List<Int> = [0, 0],
  closings: List<Int> = [0, 0],
}

fn Start.note_closing(edit self, place: Place, time: Int) {
  if @closings[Int(place)] == not_yet { @closings[Int(place)] = time }
}

// `given_up` has each start that was left for another amount, and when that was.
data Diary {
  trim_id: Text,
  name: Text,
  is_in_costume: Bool = true,
  happenings: List<Happening> = [],
  start: Start = Start {},
  given_up: List<(Start, Int)> = [],
}

fn Diary.at(self, place: Place) -> List<Happening> { @happenings.filter(it => it.place == place) }

fn used(happenings: [Happening]) -> Int { happenings.sum(it => it.used) }
fn costumes(happenings: [Happening]) -> Int { happenings.sum(it => it.costumes) }

fn last_tally(happenings: [Happening]) -> Int {
  happenings.last_where(it => it.costumes > 0)?.time else 0
}

// A table can't have more lying on it than it has drawn in all, and not handed back.
fn lying_since(happenings: [Happening], time: Int) -> Int {
  max(0, min(used(happenings.filter(it => it.time > time)), used(happenings)))
}

fn Season.on_table(self, diary: Diary, place: Place) -> Int {
  if @has_batch(place) { 0 } else { lying_since(diary.at(place), last_tally(diary.at(place))) }
}

fn Diary.use_that_counts(self, place: Place) -> Int { @use_in(settled(@at(place)), place) }
fn Diary.use_once_closed(self, place: Place) -> Int { @use_in(@at(place), place) }

fn Diary.use_in(self, happenings: [Happening], place: Place) -> Int {
  closed = @start.closings[Int(place)]
  if closed > 0 {
    return max(0, used(happenings.filter(it => it.time > closed)))
  }

  earlier = happenings.filter(it => it.time < @start.time)
  later = happenings.filter(it => it.time > @start.time)
  max(0, lying_since(earlier, @start.last_tallies[Int(place)]) + used(later))
}

fn Diary.costumes_that_count(self, place: Place) -> Int {
  from = max(@start.time, @start.closings[Int(place)])
  costumes(settled(@at(place)).filter(it => it.time > from and it.had_use and it.awaits is none))
}

fn Diary.set_amount(edit self, amount: Int, time: Int, sizes: [Int]) {
  if amount == @start.amount { return }
  @given_up.push((@start, time))
  @start = Start {
    amount,
    time,
    last_tallies: Place.all.map(place => last_tally(@at(place))),
    closings: sizes.map(size => if size > 0 { not_yet } else { 0 }),
  }

  for (start, ended) in @given_up {
    if start.amount == amount and last_tally(@happenings) < ended { @start = start }
  }
}

fn Diary.pace(self, amount: Int, made: Int) -> Pace {
  if amount == 0 or made == 0 {
    Pace { amount: @start.amount }
  } else {
    Pace { amount, costumes: made }
  }
}

// Whether a cell such as "11.3 pcs +13%" gives a table's pace, to a tenth or better, and is whole
// only if that is. It has to say what was divided, unless that's all of the table's use and
// costumes.
fn Season.shows_pace(self, cell: Str, diary: Diary, place: Place) -> Bool {
  (amount, made) = (diary.use_that_counts(place), diary.costumes_that_count(place))
  if amount == 0 or made == 0 { return cell == "None yet" }
  shown = cell.cut(' ').0.to_float() else return false
  is_all =
    amount == used(diary.at(place)) and made == costumes(@tallies.filter(it => it.place == place))
  note: Text = " {amount} pcs on {made.with_noun("costume", "costumes")}"
  (shown - F64(amount) / F64(made)).abs() < 0.0501
    and (shown == shown.floor()) == (amount % made == 0)
    and if is_all { not cell.contains(" on ") } else { cell.ends_with(note) }
}

fn leader(room: Workroom, place: Place) -> TestClient {
  if place is :window { copy room.ana } else { copy room.beto }
}

fn table_id(room: Workroom, place: Place) -> Text {
  if place is :window { room.window } else { room.door }
}

fn pieces(count: Int) -> Quantity { Hundredths.units(count * 100) }

type Season {
  room: Workroom,
  diaries: List<Diary>,
  entries: List<(Text, Place)> = [],
  tallies: List<Happening> = [],
  sizes: List<Int> = [0, 0],  // Each table's open batch, or 0 if it has none.
  time: Int = 0,
}

fn Season.has_batch(self, place: Place) -> Bool { @sizes[Int(place)] > 0 }

fn made_in_batch(tallies: [Happening], place: Place) -> Int {
  costumes(batched(tallies).filter(it => it.place == place))
}

fn to_go(tallies: [Happening], sizes: [Int], place: Place) -> Int {
  max(0, sizes[Int(place)] - made_in_batch(tallies, place))
}

fn fits(tallies: [Happening], sizes: [Int]) -> Bool {
  costumes(tallies) + Place.all.sum(place => to_go(tallies, sizes, place)) <= 100
}

fn Season.open_batches(self, diary: Diary) -> List<OpenBatch> {
  Place.all.filter(place => @has_batch(place)).map(place => @open_batch(diary, place))
}

fn Season.open_batch(self, diary: Diary, place: Place) -> OpenBatch {
  OpenBatch {
    kept: max(0, min(used(batched(diary.at(place))), used(diary.at(place)))),
    finished: made_in_batch(@tallies, place),
    to_go: to_go(@tallies, @sizes, place),
  }
}

// Notes the entry that was just recorded, and gives its id.
fn Season.note_entry(edit self, place: Place) -> Text {
  id = newest_id(@room)
  @entries.push((id, place))
  id
}

// model.tests checks which entries are refused. Here, one that's refused is just left out.
fn Season.make(edit self, move: Move) {
  @time += 1
  match move {
    :add_trim => {
      if @diaries.size == 3 { return }  // With so few, the moves often meet on one trim.
      name = "Stones {@diaries.size}"
      trim_id = add_stones(@room, name, 1000)
      @diaries.push(Diary { trim_id, name })
    }
    :drop_or_restore(choice) => {
      edit diary = @diaries[choice % @diaries.size]
      @room.dora.send(Server.trims.set_dropped(diary.trim_id, diary.is_in_costume))
      diary.is_in_costume = not diary.is_in_costume
    }
    :set_amount(choice, tens) => {
      edit diary = @diaries[choice % @diaries.size]
      set_amount(@room, diary.trim_id, pieces(10 * tens))
      diary.set_amount(10 * tens, @time, @sizes)
    }
    :draw(place, choice, tens) => @move_trim(place, choice % @diaries.size, 10 * tens)
    :hand_back(place, choice, count) => @move_trim(place, choice % @diaries.size, -count)
    :finish(place, count) => {
      refused =
        refusal(leader(@room, place), Server.recording.finish(table_id(@room, place), count))
      var tally = Happening { ..@happening(place), costumes: count }
      expect (refused == "") == fits(@tallies + [tally], @sizes)
      if refused != "" { return }
      tally.entry_id = @note_entry(place)
      @tallies.push(tally)
      for edit diary in @diaries {
        had_use = Place.all.any(anywhere => diary.use_once_closed(anywhere) > 0)
        other = Place.all[1 - Int(place)]
        is_alone = diary.use_once_closed(place) == 0 and diary.use_that_counts(other) == 0
        awaits = if is_alone { some(other) } else { none }
        if diary.is_in_costume {
          diary.happenings.push(Happening { ..tally, had_use, awaits })
        }
      }
    }
    :strike_out(choice) => {
      if @entries.is_empty() { return }
      (id, place) = copy @entries[choice % @entries.size]
      if refusal(leader(@room, place), Server.ledger.strike_out(id)) != "" { return }
      for edit diary in @diaries { diary.happenings.retain(it => it.entry_id != id) }
      @tallies.retain(it => it.entry_id != id)
    }
    :correct(choice, count) => if not @tallies.is_empty() {
      @correct(choice % @tallies.size, count)
    }
    :correct_slip(trim, choice, few) => @correct_slip(trim % @diaries.size, choice, few)
    :start_or_resize(place, few) => @start_or_resize(place, 2 * few * few)
    :close(place) => if @has_batch(place) { @close(place) }
  }
}

fn Season.happening(self, place: Place) -> Happening {
  Happening { entry_id: "", time: @time, place, is_in_open_batch: @has_batch(place) }
}

fn Season.start_or_resize(edit self, place: Place, size: Int) {
  (client, at) = (leader(@room, place), table_id(@room, place))
  refused = if @has_batch(place) {
    resize_refusal(client, at, batch_at(@room, at), size)
  } else {
    refusal(client, starting(at, size))
  }

  var sizes = copy @sizes
  sizes[Int(place)] = size
  expect (refused == "") == fits(@tallies, sizes)
  if refused == "" { @sizes = sizes }
}

// The model then forgets that there ever was a batch, unless an amount changed in it.
fn Season.close(edit self, place: Place) {
  leader(@room, place).send(closing(@room, table_id(@room, place)))
  @sizes[Int(place)] = 0
  settle(edit @tallies, place)
  for edit diary in @diaries {
    settle(edit diary.happenings, place)
    diary.start.note_closing(place, @time)
    for edit given_up in diary.given_up { given_up.0.note_closing(place, @time) }
  }
}

fn settle(edit happenings: List<Happening>, place: Place) {
  for edit happening in happenings {
    if happening.place == place { happening.is_in_open_batch = false }
    if happening.awaits == place { happening.awaits = none }
  }
}

// The model just rubs out the number, as if the right one had been typed in the first place.
fn Season.correct(edit self, which: Int, count: Few) {
  wrong = copy @tallies[which]
  refused = refusal(leader(@room, wrong.place), Server.ledger.correct(wrong.entry_id, count))
  var corrected = copy @tallies
  corrected[which].costumes = count
  expect (refused == "") == fits(corrected, @sizes)
  if refused != "" { return }
  right = Happening { ..wrong, entry_id: @note_entry(wrong.place), costumes: count }
  @tallies[which] = right
  for edit diary in @diaries {
    for edit happening in diary.happenings {
      if happening.entry_id == wrong.entry_id {
        (happening.entry_id, happening.costumes) = (right.entry_id, count)
      }
    }
  }
}

// So it does for a draw or a hand-back. Each tally keeps its `had_use` and `awaits`.
fn Season.correct_slip(edit self, which: Int, choice: u8, few: Few) {
  var diary = copy @diaries[which]
  slips = diary.happenings.filter(it => it.used != 0)
  if slips.is_empty() { return }
  wrong = copy slips[choice % slips.size]
  amount = if wrong.used > 0 { 2 * few * few } else { few * few }
  call = Server.ledger.correct_slip(wrong.entry_id, pieces(amount))
  at = diary.happenings.find(wrong) else panic("it's one of them")
  diary.happenings[at].used = if wrong.used > 0 { amount } else { -amount }
  is_allowed = used(diary.at(wrong.place)) >= 0
    and used(diary.happenings) <= @supply(diary)
    and (diary.is_in_costume or wrong.used < 0 or amount <= wrong.used)
  expect (refusal(leader(@room, wrong.place), call) == "") == is_allowed
  if not is_allowed { return }
  diary.happenings[at].entry_id = @note_entry(wrong.place)
  @diaries[which] = diary
}

fn Season.supply(self, diary: Diary) -> Int {
  if diary.trim_id == @room.plumes { 1050 } else { 1000 }
}

// The chart gives each tally the least that was in use from then until the next one.
fn Season.charted_use(self, diary: Diary, tally: Int) -> Int {
  until = @tallies.get(tally + 1)?.time else @time + 1
  var least = Int.max_value()
  for time in @tallies[tally].time..until {
    least = min(least, used(diary.happenings.filter(it => it.time <= time)))
  }

  max(0, least)
}

fn Season.move_trim(edit self, place: Place, which: Int, amount: Int) {
  (at, trim_id) = (table_id(@room, place), copy @diaries[which].trim_id)
  call = if amount > 0 {
    drawing(at, trim_id, pieces(amount))
  } else {
    handing_back(at, trim_id, pieces(-amount))
  }

  if refusal(leader(@room, place), call) != "" { return }
  entry_id = @note_entry(place)
  happening = Happening { ..@happening(place), entry_id, used: amount }
  @diaries[which].happenings.push(happening)
}

fn Season.check_forecasts(self) {
  for diary in @diaries {
    report = @room.dora.send(Server.trim_report.one(diary.trim_id))
    standing = report.standing
    amount = Place.all.sum(place => diary.use_that_counts(place))
    made = Place.all.sum(place => diary.costumes_that_count(place))
    expect standing.pace() == diary.pace(amount, made) and standing.measured == made
    expect standing.on_tables == Place.all.sum(place => @on_table(diary, place))
    expect standing.batches == @open_batches(diary)

    // In the best case, each table hands back what's lying on it.
    sewn_on = Place.all.sum(place => max(0, diary.use_that_counts(place) - @on_table(diary, place)))
    expect standing.at_best().pace() == diary.pace(sewn_on, made)
    expect standing.finished == costumes(@tallies)
    for i in 0..=@tallies.size { expect report.history[i].finished == costumes(@tallies[..i]) }
    for i in 0..@tallies.size { expect report.history[i + 1].used == @charted_use(diary, i) }
  }
}

// The line starts at what the pace leaves out, less what batches hold. The chart is as high as its
// end, or as the supply.
fn Season.prototype_line(self, diary: Diary) -> Text {
  first = costumes(@tallies) - Place.all.sum(place => diary.costumes_that_count(place))
  each = diary.start.amount
  held = @open_batches(diary).sum(it => max(0, min(it.kept - each * it.finished, each * it.to_go)))
  low = max(0, used(diary.happenings) - Place.all.sum(place => diary.use_that_counts(place)) - held)
  high = low + (100 - first) * each
  top = max(high, @supply(diary))
  heights = [low, high].map(amount => (100.0 - 100.0 * F64(amount) / F64(top)).to_fixed(1))
  "{first}.0,{heights[0]} 100.0,{heights[1]}"
}

// A table's pace is shown on the trim's screen, and on the table's own.
fn Season.check_paces(self, tab: BrowserTab) {
  for diary in @diaries {
    tab.visit("/trims/{diary.trim_id}")
    cells = table_paces(tab)
    for place in Place.all { expect @shows_pace(cells[Int(place)], diary, place) }
    if diary.is_in_costume { expect points(tab, "planned") == @prototype_line(diary) }
  }

  for place in Place.all {
    tab.visit("/tables/{table_id(@room, place)}")
    cells = column(tab, "Pace here")
    listed = @diaries.filter(diary => diary.is_in_costume or used(diary.at(place)) > 0)
    for i, diary in listed { expect @shows_pace(cells[i], diary, place) }
  }
}

fn Season.left(self) -> Int { 100 - costumes(@tallies) }
fn Season.in_store(self, diary: Diary) -> Int { @supply(diary) - used(diary.happenings) }

fn Diary.forecast_pace(self) -> Pace {
  amount = Place.all.sum(place => @use_that_counts(place))
  @pace(amount, Place.all.sum(place => @costumes_that_count(place)))
}

// What a batch holds at a pace, multiplied by the pace's costumes.
fn held_at(batch: OpenBatch, pace: Pace) -> Int {
  max(0, min(batch.kept * pace.costumes - pace.amount * batch.finished, pace.amount * batch.to_go))
}

// Makes the remaining costumes one at a time, and gives the first that would go short.
fn Season.first_short(self, diary: Diary, pace: Pace) -> Int? {
  var shelf = @in_store(diary) * pace.costumes + @open_batches(diary).sum(it => held_at(it, pace))
  for costume in costumes(@tallies) + 1..=100 {
    shelf -= pace.amount
    if shelf < 0 { return costume }
  }

  none
}

// No trim is said to last without a warning, if it would run out at the prototype's amount. Nor is
// any other warned of in that way.
fn Season.check_warnings(self, tab: BrowserTab) {
  tab.visit("/")
  (answer, on_forecast) = (headline(tab), tab.texts(css(".alert.warning")))
  diaries = @diaries.filter(it => it.is_in_costume)
  var on_trims = List<Text>(), is_any_at_risk = false
  for diary in diaries {
    tab.visit("/trims/{diary.trim_id}")
    (name, warnings) = (diary.name, tab.texts(css(".alert.warning")))
    on_trims.extend(warnings)
    lasts = @first_short(diary, diary.forecast_pace()) is none
    expect verdict(tab).starts_with("Runs out") != lasts

    is_low = warnings.any(it => it.starts_with("The real pace of {name} may be too low"))
    each = diary.start.amount
    if lasts and @first_short(diary, Pace { amount: each }) is some(costume) {
      is_any_at_risk = true
      expect warnings.size == 1
      expect is_low
        or warnings[0]
          == "At the prototype's {each} pcs each, {name} would run out at costume {costume}."
    } else {
      expect warnings.size == Int(is_low)
    }
  }

  expect on_forecast.sorted() == on_trims.sorted()
  if answer.starts_with("Yes") {
    expect (answer == "Yes, everything will last") != is_any_at_risk
  }
}

// Whether every remaining costume can have `each`, from its own batch's trim and the store, if the
// open batches' finished costumes took `taken`.
fn Season.can_have(self, diary: Diary, each: Int, taken: Pace) -> Bool {
  (batches, per) = (@open_batches(diary), taken.costumes)
  var shelf = (@in_store(diary) - each * (@left() - batches.sum(it => it.to_go))) * per
  for batch in batches {
    own = max(0, batch.kept * per - taken.amount * batch.finished)
    shelf -= max(0, each * batch.to_go * per - own)
  }

  shelf >= 0
}

// Wherever it says "Each can have", the last amount is one that there's enough for, even if the
// open batches' finished costumes took the forecast's pace.
fn Season.check_suggestions(self, tab: BrowserTab) {
  if @left() == 0 { return }
  tab.visit("/")
  on_forecast = under(tab, "Each can have")
  tab.visit("/tables/{@room.door}")
  on_table = column(tab, "Each can have")
  var on_trims = List<Text>()
  for diary in @diaries.filter(it => it.is_in_costume) {
    var suggested = 0, at_this_pace = 0
    for each in 1..=@supply(diary) {
      if @can_have(diary, each, Pace { amount: each }) { suggested = each }
      if @can_have(diary, each, diary.forecast_pace()) { at_this_pace = each }
    }

    tab.visit("/trims/{diary.trim_id}")
    shown = figure(tab, "Each can have")
    if at_this_pace < suggested {
      expect shown.starts_with("{suggested} pcs Only {at_this_pace} pcs if open batches' finished")
      expect tab.has_text(css(".advice"), "the rest can have only {at_this_pace} pcs.")
    } else {
      expect shown == "{suggested} pcs" and not tab.has_text(css(".advice"), "can have only")
    }

    on_trims.push(shown)
  }

  expect on_forecast.sorted() == on_trims.sorted()
  expect on_table.filter(it => it != "Dropped") == on_trims
}

// While no batch is open, no screen speaks of one, apart from the form that would start it.
fn Season.check_wording(self) {
  if Place.all.any(place => @has_batch(place)) { return }
  tab = @room.ana.open_tab("/tables/{@room.window}")
  var shown = ""
  for job in ["Draw", "Hand back", "Finish"] {
    tab.click(job)
    shown.add(tab.screen())
  }

  addresses: List<Text> = ["/", "/shopping", "/tables", "/ledger", "/prototype"]
  for address in addresses + @diaries.map(diary => Text("/trims/{diary.trim_id}")) {
    tab.visit(address)
    shown.add(tab.screen())
  }

  tab.close()
  rest = shown.replace("Size of a new batch", "").replace("Start a batch", "")
  expect rest.lines().filter(line => line.lower_ascii().contains("batch")) == []
}

// Nobody starts or closes a batch without being told of each trim that then counts as used. This
// comes last, since a leader who isn't asked anything goes ahead.
fn Season.check_question(self, place: Place) {
  var at_stake = List<Text>()
  for diary in @diaries.filter(it => it.is_in_costume) {
    pace = diary.forecast_pace()
    amount = if @has_batch(place) {
      held_at(@open_batch(diary, place), pace) / pace.costumes
    } else {
      @on_table(diary, place)
    }

    if amount > 0 { at_stake.push("{amount} pcs of {diary.name}") }
  }

  tab = leader(@room, place).open_tab("/tables/{table_id(@room, place)}")
  if @has_batch(place) { tab.click("Close the batch") } else { start_on_screen(tab, 1) }
  asked = question(tab) else ""
  expect (asked != "") == (not at_stake.is_empty() or to_go(@tallies, @sizes, place) > 0)
  expect asked.split_text(" pcs of ").list().size == at_stake.size + 1
  for it in at_stake { expect " {asked}".contains(" {it}") }
  expect asked.contains("will count as used") != at_stake.is_empty()
}

fn compare_with_model(moves: [Move]) {
  play(() => {
    room = open_workroom()
    room.dora.send(Server.trims.set_dropped(room.braid, true))
    var season = Season { diaries: [Diary { trim_id: room.plumes, name: "Plumes" }], room }
    for move in moves {
      season.make(move)
      season.check_forecasts()
    }

    tab = season.room.dora.open_tab("/")
    season.check_paces(tab)
    season.check_warnings(tab)
    season.check_suggestions(tab)
    season.check_wording()
    season.check_question(Place.all[season.entries.size % 2])
  })
}

test "every pace is measured on just the costumes and the use that count" (moves: [Move; 24]) {
  set_time_limit(5m)
  compare_with_model(moves)
}

// Generated lists repeat their moves a lot, so these are shuffled well, and keep to one trim.
test "so is the pace of one trim, in seasons in which everything happens to it" {
  set_time_limit(5m)
  var dice = random.new(each(1..=20))
  kinds = each(16, 21, 27)  // The first leaves out batches, and only the last corrects slips.
  compare_with_model(List.filled_by(40, _ => {
    (place, choice, few) = (Place.all[dice.below(2)], u8(dice.below(256)), 1 + dice.below(6))
    match dice.below(kinds) {
      0 => Move.drop_or_restore(0)
      1..=3 => Move.set_amount(0, 1 + dice.below(3))
      4..=6 => Move.draw(place, 0, few)
      7..=8 => Move.hand_back(place, 0, few)
      9..=11 => Move.finish(place, few)
      12..=14 => Move.strike_out(choice)
      15 => Move.correct(choice, few)
      16..=18 => Move.start_or_resize(place, few)
      19..=20 => Move.close(place)
      else => Move.correct_slip(0, choice, few)
    }
  }))
}

// The others seldom end with batches that have gone far, or with a trim that's short.
test "the screens are right in seasons that end in the middle of large batches" {
  set_time_limit(5m)
  var dice = random.new(each(1..=12))
  var moves: List<Move> = [:add_trim, :set_amount(0, 1 + dice.below(3))]
  if dice.below(2) == 0 {
    moves.extend([Move.draw(:door, 0, 6), :finish(:door, 1 + dice.below(6))])
  }

  moves.extend([Move.start_or_resize(:window, 5), :start_or_resize(:door, 4)])
  for _ in 0..20 {
    (place, trim, few) = (Place.all[dice.below(2)], u8(dice.below(2)), 1 + dice.below(6))
    moves.push(if dice.below(4) == 0 { :finish(place, few) } else { :draw(place, trim, few) })
  }

  compare_with_model(moves)
}

test "a hand-back whose draw is struck out comes off what's on the table" {
  compare_with_model([
    :draw(:door, 0, 1),
    :hand_back(:door, 0, 1),
    :finish(:door, 1),
    :draw(:door, 0, 1),
    :strike_out(0),
  ])
}

test "a draw that's corrected to less than its hand-back keeps the chart above nothing" {
  compare_with_model([
    :draw(:door, 0, 1),
    :hand_back(:door, 0, 6),
    :finish(:door, 1),
    :finish(:door, 1),
    :draw(:door, 0, 1),
    :correct_slip(0, 0, 1),
  ])
}
