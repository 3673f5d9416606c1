// Plays generated seasons, in which the design changes while the tables work, and compares every
// pace with a plain model. The model keeps a diary for each trim, and writes a batch of costumes
// only in the diaries of the trims that they have. So no other costume can affect a trim's figures.
import test_tabs { css }
import extra/data_table { Query }
import server/scenarios { TestClient }
import ../share/amounts { Hundredths, Quantity }
import ../share/forecast { Pace }
import ./main { play }
import ./trims { TrimDetails }
import ./workroom { Workroom, drawing, handing_back, open_workroom, refusal }
import ./ledger
import ./recording
import ./trim_report

with scenarios, test_tabs

type Place = window | door
type Few = Int where 1 <= it <= 6

// A u8 picks one of the trims, entries or batches that there are by then.
type Move =
  | add_trim
  | drop_or_restore(u8)
  | draw(Place, u8, Few)
  | hand_back(Place, u8, Few)
  | finish(Place, Few)
  | strike_out(u8)
  | correct(u8, Few)

data Happening { entry_id: Text, place: Place, used: Int = 0, costumes: Int = 0 }
data Diary { trim_id: Text, is_in_costume: Bool = true, happenings: List<Happening> = [] }

fn Diary.at(self, place: Place) -> List<Happening> { @happenings.filter(it => it.place == place) }

fn used(happenings: [Happening]) -> Int { happenings.sum(it => it.used) }
fn costumes(happenings: [Happening]) -> Int { happenings.sum(it => it.costumes) }

// A table can't have more lying on it than it has drawn in all, and not handed back.
fn on_table(happenings: [Happening]) -> Int {
  last_batch = happenings.find_last_where(it => it.costumes > 0) else 0
  used(happenings[last_batch..]).clamp(0, used(happenings))
}

// Every trim here has 10 on the prototype.
fn pace(amount: Int, made: Int) -> Pace {
  if amount == 0 or made == 0 { Pace { amount: 10 } } else { Pace { amount, costumes: made } }
}

// Whether a cell such as "11.3 pcs +13%" gives a table's pace, to the nearest tenth.
fn shows_pace(cell: Str, happenings: [Happening]) -> Bool {
  (amount, made) = (used(happenings), costumes(happenings))
  if amount == 0 or made == 0 { return cell == "None yet" }
  shown = cell.cut(' ').0.to_float() else return false
  (shown - F64(amount) / F64(made)).abs() < 0.0501
}

fn leader(room: Workroom, place: Place) -> TestClient {
  if place is :window { copy room.ana } else { copy room.beto }
}

fn table_id(room: Workroom, place: Place) -> Text {
  if place is :window { room.window } else { room.door }
}

fn pieces(count: Int) -> Quantity { Hundredths.units(count * 100) }

type Season {
  room: Workroom,
  diaries: List<Diary>,
  entries: List<(Text, Place)> = [],
  batches: List<Happening> = [],
}

// Notes the entry that was just recorded, and gives its id.
fn Season.note_entry(edit self, place: Place) -> Text {
  id = copy @room.dora.send(Server.ledger.list(Query {})).rows[0].id
  @entries.push((id, place))
  id
}

// model.tests checks which entries are refused. Here, one that's refused is just left out.
fn Season.make(edit self, move: Move) {
  match move {
    :add_trim => {
      if @diaries.size == 3 { return }  // With so few, the moves often meet on one trim.
      name = "Stones {@diaries.size}"
      details = TrimDetails { name, kind: :stones, color: :red, per_costume: 10 }
      @diaries.push(Diary { trim_id: @room.dora.send(Server.trims.add(details, :pieces, 1000)) })
    }
    :drop_or_restore(choice) => {
      edit diary = @diaries[choice % @diaries.size]
      @room.dora.send(Server.trims.set_dropped(diary.trim_id, diary.is_in_costume))
      diary.is_in_costume = not diary.is_in_costume
    }
    :draw(place, choice, tens) => @move_trim(place, choice % @diaries.size, 10 * tens)
    :hand_back(place, choice, count) => @move_trim(place, choice % @diaries.size, -count)
    :finish(place, count) => {
      call = Server.recording.finish(table_id(@room, place), count)
      if refusal(leader(@room, place), call) != "" { return }
      batch = Happening { entry_id: @note_entry(place), place, costumes: count }
      @batches.push(batch)
      for edit diary in @diaries {
        if diary.is_in_costume { diary.happenings.push(batch) }
      }
    }
    :strike_out(choice) => {
      if @entries.is_empty() { return }
      (id, place) = copy @entries[choice % @entries.size]
      if refusal(leader(@room, place), Server.ledger.strike_out(id)) != "" { return }
      for edit diary in @diaries { diary.happenings.retain(it => it.entry_id != id) }
      @batches.retain(it => it.entry_id != id)
    }
    :correct(choice, count) => if not @batches.is_empty() {
      @correct(choice % @batches.size, count)
    }
  }
}

// The model just rubs out the number, as if the right one had been typed in the first place.
fn Season.correct(edit self, which: Int, count: Few) {
  wrong = copy @batches[which]
  refused = refusal(leader(@room, wrong.place), Server.ledger.correct(wrong.entry_id, count))
  expect (refused == "") == (costumes(@batches) - wrong.costumes + count <= 100)
  if refused != "" { return }
  right = Happening { ..wrong, entry_id: @note_entry(wrong.place), costumes: count }
  @batches[which] = right
  for edit diary in @diaries {
    for edit happening in diary.happenings {
      if happening.entry_id == wrong.entry_id {
        (happening.entry_id, happening.costumes) = (right.entry_id, count)
      }
    }
  }
}

fn Season.move_trim(edit self, place: Place, which: Int, amount: Int) {
  (at, trim_id) = (table_id(@room, place), copy @diaries[which].trim_id)
  call = if amount > 0 {
    drawing(at, trim_id, pieces(amount))
  } else {
    handing_back(at, trim_id, pieces(-amount))
  }

  if refusal(leader(@room, place), call) != "" { return }
  happening = Happening { entry_id: @note_entry(place), place, used: amount }
  @diaries[which].happenings.push(happening)
}

fn Season.check_forecasts(self) {
  for diary in @diaries {
    report = @room.dora.send(Server.trim_report.one(diary.trim_id))
    standing = report.standing
    (amount, made) = (used(diary.happenings), costumes(diary.happenings))
    on_tables = Place.all.sum(place => on_table(diary.at(place)))
    expect standing.pace() == pace(amount, made)
    expect standing.on_tables == on_tables
    expect standing.at_best().pace() == pace(amount - on_tables, made)
    expect standing.finished == costumes(@batches)
    for i in 0..=@batches.size { expect report.history[i].finished == costumes(@batches[..i]) }
  }
}

// A table's pace is shown on the trim's screen, and on the table's own.
fn Season.check_screens(self) {
  tab = @room.dora.open_tab("/")
  for diary in @diaries {
    tab.visit("/trims/{diary.trim_id}")
    cells = tab.texts(css("tbody td:last-child"))
    for place in Place.all { expect shows_pace(cells[Int(place)], diary.at(place)) }
  }

  for place in Place.all {
    tab.visit("/tables/{table_id(@room, place)}")
    cells = tab.texts(css("[aria-label=\"This table's use\"] tbody td:nth-child(3)"))
    listed = @diaries.filter(diary => diary.is_in_costume or used(diary.at(place)) > 0)
    for i, diary in listed { expect shows_pace(cells[i], diary.at(place)) }
  }
}

fn compare_with_model(moves: [Move]) {
  play(() => {
    room = open_workroom()
    room.dora.send(Server.trims.set_dropped(room.braid, true))
    var season = Season { diaries: [Diary { trim_id: room.plumes }], room }
    for move in moves {
      season.make(move)
      season.check_forecasts()
    }

    season.check_screens()
  })
}

test "every pace is measured on just the costumes that had the trim" (moves: [Move; 24]) {
  set_time_limit(5m)
  compare_with_model(moves)
}

test "a hand-back whose draw is struck out comes off what's on the table" {
  compare_with_model([
    :draw(:door, 0, 1),
    :hand_back(:door, 0, 1),
    :finish(:door, 1),
    :draw(:door, 0, 1),
    :strike_out(0),
  ])
}
