import calls { Edit }
import server/access_test { Customer }
import server/scenarios { TestClient, anonymous }
import server/two_worlds
import ./main { play }
import ./people
import ./recording
import ./trims { TrimDetails }
import ./worktables { TableDetails }
import ./helpers/accounts { invited, signed_in }
import ./helpers/requests { drawing, handing_back, starting }
import ./helpers/workroom { describe_costume, open_workroom }

// This fails if a user can see or change what's another's, or use what's only for staff. It finds
// each export by itself, and the list names those that the whole workroom shares.
test "each route keeps users apart" with scenarios {
  set_time_limit(5m)
  access_test.run(play, set_up_users, [
    :shared("/_calls/account/join"),
    :shared("/_calls/reset/*"),
    :shared("/_calls/costume/details"),
    :shared("/_calls/ledger/list"),
    :shared("/_calls/ledger/latest_at"),
    :shared("/_calls/overview/*"),
    :shared("/_calls/trim_report/one"),
    :shared("/_calls/trims/list"),
    :shared("/_calls/worktables/list"),
    // Every table draws from the one store.
    :shared_input("POST /_calls/recording/draw", "trim_id"),
    :shared_input("POST /_calls/recording/hand_back", "trim_id"),
  ])
}

// The test above lets a `:shared` route send anything. This one plays a scene twice, changing only
// a secret, and fails if any route then sends an outsider something different. Copy it for each
// thing that your app hides, such as a private title or a bid.
test "only staff can tell what a member's email address is" with scenarios {
  set_time_limit(5m)
  two_worlds.run(play, worlds => {
    (admin, (bo, _)) = (signed_in("admin"), invited("bo"))
    _ = worlds.secretly_either(
      owner: admin,
      outsiders: [bo, anonymous()],
      () => admin.post_call(Server.people.invite("Ann", "ann@example.com", :leader)),
      () => admin.post_call(Server.people.invite("Ann", "amy@example.com", :leader)),
    )

    // The test can't make up this call's arguments by itself.
    door = TableDetails { name: "Door", leader_ids: [] }
    editing = Server.worktables.update(admin.send(Server.worktables.add(door)), Edit.of(door, door))
    for outsider in [bo, anonymous()] { expect outsider.send(editing) fails _ }
  })
}

test "a visitor can't tell what's going on in the workroom" with scenarios {
  set_time_limit(5m)
  two_worlds.run(play, worlds => {
    room = open_workroom()
    _ = worlds.secretly(owner: room.ana, outsiders: [anonymous()], () => {
      describe_costume(room.dora, 120)
      room.ana.send(Server.recording.finish(room.window, 3))
      room.ana.post_call(drawing(room.window, room.plumes, 30))
    })
  })
}

const only_for_designers: List<Text> = [
  "/_calls/people/*",
  "/_calls/costume/describe",
  "/_calls/recording/deliver",
  "/_calls/recording/write_off",
  "/_calls/trims/add",
  "/_calls/trims/update",
  "/_calls/trims/set_dropped",
  "/_calls/worktables/add",
  "/_calls/worktables/update",
  "/_calls/worktables/remove",
]

// List what a lower role may use after `except`, so that a route that's added later is refused too.
const only_for_admins = """
  /_calls/people/* except /_calls/people/list /_calls/people/invite /_calls/people/withdraw
  /_calls/people/set_disabled
  """

// This is called for each of two users, on one server. If the test can't make an export work, it
// prints a line to add here, and a release waits for that.
fn set_up_users(name: Str) -> Customer {
  ((user, user_id), signed_out, admin) =
    (invited(name), invited("old-{name}").0, signed_in("admin"))
  expect signed_out.post("/_calls/sign_out", "").status() == 204
  ((clerk, _), (leaver, leaver_id)) =
    (invited("clerk-{name}", :designer), invited("left-{name}", :designer))
  work_at_own_table(admin, user, user_id, name)
  Customer {
    people: [user],
    staff: [copy admin, copy clerk],  // They may see every user's data.
    staff_only: only_for_designers,
    refused: [(signed_out, "/_calls/account/my_name"), (clerk, only_for_admins)],
    leavers: [(leaver, admin.new_call(Server.people.set_disabled(leaver_id, true)))],
  }
}

fn work_at_own_table(admin: TestClient, leader: TestClient, leader_id: Str, name: Str) {
  describe_costume(admin, 10_000)
  plumes = TrimDetails { name: "Plumes of {name}", kind: :feathers, color: :pink, per_costume: 1 }
  trim_id = admin.send(Server.trims.add(plumes, :pieces, 100_000))
  table_id = admin.send(Server.worktables.add(TableDetails {
    name: "Table of {name}",
    leader_ids: [leader_id],
  }))

  leader.send(drawing(table_id, trim_id, 1000))
  leader.send(handing_back(table_id, trim_id, 1))
  leader.send(Server.recording.finish(table_id, 1))

  // If the batch had the trim's only draw, the other table's tallies would rightly name it in
  // `awaited`. The test would take that for a leak, unless it stopped checking the whole ledger.
  leader.send(starting(table_id, 10))
  leader.send(drawing(table_id, trim_id, 100))
  leader.send(Server.recording.finish(table_id, 1))
}
