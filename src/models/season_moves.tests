// Makes each move of a generated season both on the real server and in the model of season.tests.
import calls { ExportCall }
import server/scenarios { TestClient }
import /share/amounts { Hundredths, Quantity }
import /src/ledger
import /src/recording
import /src/trims
import /src/helpers/accounts { id_of }
import /src/helpers/lookups { batch_at, newest_id }
import /src/helpers/requests {
  add_stones, closing, drawing, handing_back, refusal, resize_refusal, set_amount, starting,
}
import /src/helpers/workroom { Workroom, plumes_only }
import ./season { Diary, Happening, Season, Table }

pub type Few = Int where 1 <= it <= 6
pub type Tens = Int where 1 <= it <= 3

// A u8 picks one of the trims, entries or tallies that there are by then.
pub type Move =
  | add_trim
  | drop_or_restore(u8)
  | set_amount(u8, Tens)
  | draw(Table, u8, Few)
  | hand_back(Table, u8, Few)
  | finish(Table, Few)
  | strike_out(u8)
  | correct_tally(u8, Few)
  | correct_transfer(u8, u8, Few)
  | start_or_resize(Table, Few)
  | close(Table)

// An entry on the server, and the time of its happening in the model. A correction has the time of
// the entry that it replaces.
pub data Recorded { id: Text, table: Table, time: Int }

// `trim_ids` are in the order of the model's diaries.
pub data Game { room: Workroom, model: Season, trim_ids: List<Text>, entries: List<Recorded> = [] }

pub fn Game.new() -> Game {
  room = plumes_only()
  model = Season { diaries: [Diary { name: "Plumes", supply: 1050 }] }
  Game { trim_ids: [room.plumes], room, model }
}

pub fn Game.leader(self, table: Table) -> TestClient {
  if table is :window { copy @room.ana } else { copy @room.beto }
}

pub fn Game.table_id(self, table: Table) -> Text {
  if table is :window { @room.window } else { @room.door }
}

fn pieces(count: Int) -> Quantity { Hundredths.units(count * 100) }

pub fn Game.make(edit self, move: Move) {
  @model.time += 1
  trims = @trim_ids.size
  match move {
    :add_trim => if trims < 3 { @add_trim() }  // With so few, the moves often meet on one trim.
    :drop_or_restore(trim) => @drop_or_restore(trim % trims)
    :set_amount(trim, tens) => @set_amount(trim % trims, 10 * tens)
    :draw(table, trim, tens) => @transfer(table, trim % trims, 10 * tens)
    :hand_back(table, trim, count) => @transfer(table, trim % trims, -count)
    :finish(table, count) => @finish(table, count)
    :strike_out(choice) => @strike_out(choice)
    :correct_tally(choice, count) => @correct_tally(choice, count)
    :correct_transfer(trim, choice, few) => @correct_transfer(trim % trims, choice, few)
    :start_or_resize(table, few) => @start_or_resize(table, 2 * few * few)
    :close(table) => if @model.has_batch(table) { @close(table) }
  }
}

fn Game.add_trim(edit self) {
  name = "Stones {@trim_ids.size}"
  @trim_ids.push(add_stones(@room, name, 1000))
  @model.diaries.push(Diary { name, supply: 1000 })
}

fn Game.drop_or_restore(edit self, trim: Int) {
  edit diary = @model.diaries[trim]
  @room.dora.send(Server.trims.set_dropped(@trim_ids[trim], diary.is_in_costume))
  diary.is_in_costume = not diary.is_in_costume
}

fn Game.set_amount(edit self, trim: Int, amount: Int) {
  set_amount(@room, @trim_ids[trim], pieces(amount))
  @model.set_amount(trim, amount)
}

// Has a table's leader make a call that adds an entry. If it's accepted, the model becomes `next`.
fn Game.record(edit self, call: ExportCall<()>, table: Table, time: Int, next: Season) -> Bool {
  if refusal(@leader(table), call) != "" { return false }
  @entries.push(Recorded { id: newest_id(@room), table, time })
  @model = next
  true
}

// totals.tests checks which transfers and strike-outs are refused. Here they're just left out.
fn Game.transfer(edit self, table: Table, trim: Int, amount: Int) {
  call = if amount > 0 {
    drawing(@table_id(table), @trim_ids[trim], pieces(amount))
  } else {
    handing_back(@table_id(table), @trim_ids[trim], pieces(-amount))
  }

  var next = copy @model
  next.transfer(table, trim, amount)
  _ = @record(call, table, next.time, next)
}

fn Game.strike_out(edit self, choice: u8) {
  if @entries.is_empty() { return }
  Recorded { id, table, time } = @entries[choice % @entries.size]
  if refusal(@leader(table), Server.ledger.strike_out(id)) == "" { @model.strike_out(time) }
}

fn Game.finish(edit self, table: Table, count: Few) {
  var next = copy @model
  next.finish(table, count)
  call = Server.recording.finish(@table_id(table), count)
  expect @record(call, table, next.time, next) == next.is_possible()
}

fn Game.id_of(self, happening: Happening) -> Text {
  copy (@entries.last_where(it => it.time == happening.time) else panic("it was recorded")).id
}

fn Game.correct_tally(edit self, choice: u8, count: Few) {
  if @model.tallies.is_empty() { return }
  wrong = copy @model.tallies[choice % @model.tallies.size]
  var next = copy @model
  next.correct(wrong.time, count)
  call = Server.ledger.correct(@id_of(wrong), count)
  expect @record(call, wrong.table, wrong.time, next) == next.is_possible()
}

fn Game.correct_transfer(edit self, trim: Int, choice: u8, few: Few) {
  transfers = @model.diaries[trim].happenings.filter(it => it.used != 0)
  if transfers.is_empty() { return }
  wrong = copy transfers[choice % transfers.size]
  amount = if wrong.used > 0 { 2 * few * few } else { few * few }
  var next = copy @model
  next.correct(wrong.time, amount)
  is_allowed = next.is_possible()
    and (next.diaries[trim].is_in_costume or wrong.used < 0 or amount <= wrong.used)
  call = Server.ledger.correct_slip(@id_of(wrong), pieces(amount))
  expect @record(call, wrong.table, wrong.time, next) == is_allowed
}

fn Game.start_or_resize(edit self, table: Table, size: Int) {
  (leader, table_id) = (@leader(table), @table_id(table))
  refused = if @model.has_batch(table) {
    resize_refusal(leader, table_id, batch_at(@room, table_id), size)
  } else {
    refusal(leader, starting(table_id, size))
  }

  var next = copy @model
  next.size_batch(table, size)
  expect (refused == "") == next.is_possible()
  if refused == "" { @model = next }
}

fn Game.close(edit self, table: Table) {
  @leader(table).send(closing(@room, @table_id(table)))
  @model.close_batch(table)
}
