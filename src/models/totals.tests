// Plays generated days in the workroom against the real server, and against a plain model that adds
// up its whole list of steps every time.
import calls { ExportCall }
import server/scenarios { TestClient }
import /share/amounts { Hundredths, Quantity }
import /share/entry_kinds { EntryKind }
import /src/ledger
import /src/main { play }
import /src/recording
import /src/trim_report
import /src/helpers/lookups { newest_id }
import /src/helpers/requests { drawing, handing_back, refusal }
import /src/helpers/workroom { Workroom, open_workroom }

// Trim moves in fifties and costumes in fives, so that the limits are often met exactly.
type Lots = Int where 1 <= it <= 21
data Step { kind: EntryKind, is_at_window: Bool, lots: Lots }
type Move = record(Step) | strike_out(u8) | correct(u8, Lots)

fn total(steps: [Step], kind: EntryKind) -> Int {
  steps.filter(step => step.kind == kind).sum(step => step.lots)
}

fn used(steps: [Step]) -> Int { 50 * (total(steps, :draw) - total(steps, :hand_back)) }

fn left_in_store(steps: [Step]) -> Int {
  1050 + 50 * (total(steps, :delivery) - total(steps, :write_off)) - used(steps)
}

fn is_possible(steps: [Step]) -> Bool {
  left_in_store(steps) >= 0
    and used(steps.filter(step => step.is_at_window)) >= 0
    and used(steps.filter(step => not step.is_at_window)) >= 0
    and 5 * total(steps, :finish) <= 100
}

fn author(room: Workroom, step: Step) -> TestClient {
  if step.kind is :delivery | :write_off { return copy room.dora }
  if step.is_at_window { copy room.ana } else { copy room.beto }
}

fn call_for(room: Workroom, step: Step) -> ExportCall<()> {
  table_id = if step.is_at_window { room.window } else { room.door }
  quantity: Quantity = Hundredths.units(step.lots * 50_00)
  match step.kind {
    :delivery => Server.recording.deliver(room.plumes, quantity, "")
    :write_off => Server.recording.write_off(room.plumes, quantity, "")
    :draw => drawing(table_id, room.plumes, quantity)
    :hand_back => handing_back(table_id, room.plumes, quantity)
    :finish => Server.recording.finish(table_id, step.lots * 5)
  }
}

fn correction(id: Str, right: Step) -> ExportCall<()> {
  if right.kind is :finish { return Server.ledger.correct(id, right.lots * 5) }
  Server.ledger.correct_slip(id, Hundredths.units(right.lots * 50_00))
}

test "the server accepts just what's possible, and its totals are the model's" (moves: [Move; 16])
    with scenarios {
  set_time_limit(5m)
  play(() => {
    room = open_workroom()
    var steps = List<Step>(), entry_ids = List<Text>()
    for move in moves {
      match move {
        :record(step) => {
          is_accepted = refusal(author(room, step), call_for(room, step)) == ""
          expect is_accepted == is_possible(steps + [step])
          if not is_accepted { continue }
          steps.push(step)
          entry_ids.push(newest_id(room))
        }
        :strike_out(choice) => {
          if steps.is_empty() { continue }
          at = choice % steps.size
          is_accepted =
            refusal(author(room, steps[at]), Server.ledger.strike_out(entry_ids[at])) == ""
          expect is_accepted == is_possible(steps[..at] + steps[at + 1..])
          if not is_accepted { continue }
          _ = (steps.remove(at), entry_ids.remove(at))
        }
        :correct(choice, lots) => {
          if steps.is_empty() { continue }
          at = choice % steps.size
          right = Step { ..steps[at], lots }
          is_accepted = refusal(author(room, right), correction(entry_ids[at], right)) == ""
          expect is_accepted
            == (right.kind is not :delivery | :write_off
              and is_possible(steps[..at] + [right] + steps[at + 1..]))
          if not is_accepted { continue }
          steps[at] = right
          entry_ids[at] = newest_id(room)
        }
      }
    }

    report = room.dora.send(Server.trim_report.one(room.plumes))
    expect report.standing.in_store == left_in_store(steps) and report.standing.used == used(steps)
    expect report.standing.finished == 5 * total(steps, :finish)
    expect report.tables[0].used == used(steps.filter(step => step.is_at_window))
    expect report.history.last()?.used == used(steps)
  })
}
