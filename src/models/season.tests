// A plain model of a season at two tables, which never calls the server. It keeps a diary for each
// trim, and writes a tally only in the diaries of the trims that its costumes have. So no other
// costume can affect a trim's figures.
import /share/forecast { OpenBatch, Pace }

pub const copies = 100

pub type Table = window | door

// A draw, a hand-back or a tally. `time` is the number of its move, and so tells it from the rest.
// `had_use` says whether any use of the trim counted at the time, or would have with no batches,
// and `awaits` has the other table if that was all in its open batch.
pub data Happening {
  time: Int,
  table: Table,
  used: Int = 0,
  costumes: Int = 0,
  had_use: Bool = false,
  is_in_open_batch: Bool = false,
  awaits: Table? = none,
}

pub fn used(happenings: [Happening]) -> Int { happenings.sum(it => it.used) }
pub fn costumes(happenings: [Happening]) -> Int { happenings.sum(it => it.costumes) }

pub fn at(happenings: [Happening], table: Table) -> List<Happening> {
  happenings.filter(it => it.table == table)
}

fn settled(happenings: [Happening]) -> List<Happening> {
  happenings.filter(it => not it.is_in_open_batch)
}

fn batched(happenings: [Happening]) -> List<Happening> {
  happenings.filter(it => it.is_in_open_batch)
}

fn last_tally(happenings: [Happening]) -> Int {
  happenings.last_where(it => it.costumes > 0)?.time else 0
}

// A table can't have more lying on it than it has drawn in all, and not handed back.
fn lying_since(happenings: [Happening], time: Int) -> Int {
  max(0, min(used(happenings.filter(it => it.time > time)), used(happenings)))
}

const not_yet = 1_000_000

// When a trim was given an amount, and when each table had last recorded a tally by then.
// `closings` has when each closed the batch that it had open then, or 0 if it had none.
pub data Start {
  amount: Int = 10,
  time: Int = 0,
  last_tallies: List<Int> = [0, 0],
  closings: List<Int> = [0, 0],
}

fn Start.note_closing(edit self, table: Table, time: Int) {
  if @closings[Int(table)] == not_yet { @closings[Int(table)] = time }
}

// `given_up` has each start that was left for another amount, and when that was.
pub data Diary {
  name: Text,
  supply: Int,
  is_in_costume: Bool = true,
  happenings: List<Happening> = [],
  start: Start = Start {},
  given_up: List<(Start, Int)> = [],
}

pub fn Diary.at(self, table: Table) -> List<Happening> { at(@happenings, table) }
pub fn Diary.in_store(self) -> Int { @supply - used(@happenings) }

pub fn Diary.use_that_counts(self, table: Table) -> Int { @use_in(settled(@at(table)), table) }
fn Diary.use_once_closed(self, table: Table) -> Int { @use_in(@at(table), table) }

fn Diary.use_in(self, happenings: [Happening], table: Table) -> Int {
  closed = @start.closings[Int(table)]
  if closed > 0 {
    return max(0, used(happenings.filter(it => it.time > closed)))
  }

  earlier = happenings.filter(it => it.time < @start.time)
  later = happenings.filter(it => it.time > @start.time)
  max(0, lying_since(earlier, @start.last_tallies[Int(table)]) + used(later))
}

pub fn Diary.costumes_that_count(self, table: Table) -> Int {
  from = max(@start.time, @start.closings[Int(table)])
  costumes(settled(@at(table)).filter(it => it.time > from and it.had_use and it.awaits is none))
}

pub fn Diary.measured_use(self) -> Int { Table.all.sum(table => @use_that_counts(table)) }
pub fn Diary.measured(self) -> Int { Table.all.sum(table => @costumes_that_count(table)) }
pub fn Diary.pace(self) -> Pace { @pace_with(@measured_use()) }

fn Diary.pace_with(self, amount: Int) -> Pace {
  if amount == 0 or @measured() == 0 {
    Pace { amount: @start.amount }
  } else {
    Pace { amount, costumes: @measured() }
  }
}

// A diary is chosen by its position, and a happening by its time.
pub data Season {
  diaries: List<Diary>,
  tallies: List<Happening> = [],
  sizes: List<Int> = [0, 0],  // Each table's open batch, or 0 if it has none.
  time: Int = 0,
}

// What can happen. None of these asks whether it's allowed.

fn Season.happening(self, table: Table) -> Happening {
  Happening { time: @time, table, is_in_open_batch: @has_batch(table) }
}

// `amount` is negative for a hand-back.
pub fn Season.transfer(edit self, table: Table, trim: Int, amount: Int) {
  happening = Happening { ..@happening(table), used: amount }
  @diaries[trim].happenings.push(happening)
}

pub fn Season.finish(edit self, table: Table, count: Int) {
  tally = Happening { ..@happening(table), costumes: count }
  @tallies.push(tally)
  for edit diary in @diaries {
    had_use = Table.all.any(anywhere => diary.use_once_closed(anywhere) > 0)
    other = Table.all[1 - Int(table)]
    is_alone = diary.use_once_closed(table) == 0 and diary.use_that_counts(other) == 0
    awaits = if is_alone { some(other) } else { none }
    if diary.is_in_costume {
      diary.happenings.push(Happening { ..tally, had_use, awaits })
    }
  }
}

pub fn Season.strike_out(edit self, time: Int) {
  @tallies.retain(it => it.time != time)
  for edit diary in @diaries { diary.happenings.retain(it => it.time != time) }
}

// This just rubs out the number, as if the right one had been typed in the first place. Each tally
// keeps its `had_use` and `awaits`.
pub fn Season.correct(edit self, time: Int, number: Int) {
  retype(edit @tallies, time, number)
  for edit diary in @diaries { retype(edit diary.happenings, time, number) }
}

fn retype(edit happenings: List<Happening>, time: Int, number: Int) {
  for edit it in happenings {
    if it.time != time { continue }
    if it.costumes > 0 { it.costumes = number }
    if it.used != 0 {
      it.used = if it.used > 0 { number } else { -number }
    }
  }
}

pub fn Season.set_amount(edit self, trim: Int, amount: Int) {
  edit diary = @diaries[trim]
  if amount == diary.start.amount { return }
  diary.given_up.push((diary.start, @time))
  diary.start = Start {
    amount,
    time: @time,
    last_tallies: Table.all.map(table => last_tally(diary.at(table))),
    closings: @sizes.map(size => if size > 0 { not_yet } else { 0 }),
  }

  for (start, ended) in diary.given_up {
    if start.amount == amount and last_tally(diary.happenings) < ended { diary.start = start }
  }
}

// This starts a batch if the table has none.
pub fn Season.size_batch(edit self, table: Table, size: Int) { @sizes[Int(table)] = size }

// The model then forgets that there ever was a batch, unless an amount changed in it.
pub fn Season.close_batch(edit self, table: Table) {
  @sizes[Int(table)] = 0
  settle(edit @tallies, table)
  for edit diary in @diaries {
    settle(edit diary.happenings, table)
    diary.start.note_closing(table, @time)
    for edit given_up in diary.given_up { given_up.0.note_closing(table, @time) }
  }
}

fn settle(edit happenings: List<Happening>, table: Table) {
  for edit happening in happenings {
    if happening.table == table { happening.is_in_open_batch = false }
    if happening.awaits == table { happening.awaits = none }
  }
}

// How things stand.

pub fn Season.left(self) -> Int { copies - costumes(@tallies) }
pub fn Season.has_batch(self, table: Table) -> Bool { @sizes[Int(table)] > 0 }
fn Season.made_in_batch(self, table: Table) -> Int { costumes(batched(at(@tallies, table))) }

pub fn Season.to_go(self, table: Table) -> Int {
  max(0, @sizes[Int(table)] - @made_in_batch(table))
}

pub fn Season.is_possible(self) -> Bool {
  Table.all.sum(table => @to_go(table)) <= @left() and @diaries.all(diary => {
    diary.in_store() >= 0 and Table.all.all(table => used(diary.at(table)) >= 0)
  })
}

pub fn Season.on_table(self, diary: Diary, table: Table) -> Int {
  if @has_batch(table) { 0 } else { lying_since(diary.at(table), last_tally(diary.at(table))) }
}

// In the best case, each table hands back what's lying on it.
pub fn Season.best_pace(self, diary: Diary) -> Pace {
  sewn_on = Table.all.sum(table => max(0, diary.use_that_counts(table) - @on_table(diary, table)))
  diary.pace_with(sewn_on)
}

pub fn Season.open_batches(self, diary: Diary) -> List<OpenBatch> {
  Table.all.filter(table => @has_batch(table)).map(table => @open_batch(diary, table))
}

pub fn Season.open_batch(self, diary: Diary, table: Table) -> OpenBatch {
  OpenBatch {
    kept: max(0, min(used(batched(diary.at(table))), used(diary.at(table)))),
    finished: @made_in_batch(table),
    to_go: @to_go(table),
  }
}

// What a batch holds at a pace, multiplied by the pace's costumes.
pub fn held_at(batch: OpenBatch, pace: Pace) -> Int {
  max(0, min(batch.kept * pace.costumes - pace.amount * batch.finished, pace.amount * batch.to_go))
}

// Makes the remaining costumes one at a time, and gives the first that would go short.
pub fn Season.first_short(self, diary: Diary, pace: Pace) -> Int? {
  var shelf = diary.in_store() * pace.costumes + @open_batches(diary).sum(it => held_at(it, pace))
  for costume in costumes(@tallies) + 1..=copies {
    shelf -= pace.amount
    if shelf < 0 { return costume }
  }

  none
}

// Whether every remaining costume can have `each`, from its own batch's trim and the store, if the
// open batches' finished costumes took `taken`.
pub fn Season.can_have(self, diary: Diary, each: Int, taken: Pace) -> Bool {
  (batches, per) = (@open_batches(diary), taken.costumes)
  var shelf = (diary.in_store() - each * (@left() - batches.sum(it => it.to_go))) * per
  for batch in batches {
    own = max(0, batch.kept * per - taken.amount * batch.finished)
    shelf -= max(0, each * batch.to_go * per - own)
  }

  shelf >= 0
}
