// Changing your own name.
import calls { Edit }
import test_tabs
import server/scenarios
import ./main { play }
import ./workroom { open_workroom }
import ./account
import ./people

with scenarios, test_tabs

test "Ana can't become Beto, but keeps her name when a second Ana is invited" {
  play(() => {
    room = open_workroom()
    (tab, field) = (room.ana.open_tab("/account"), "Your name, as the ledger shows it")
    tab.type(field, " beto ")
    tab.click("Change name")
    expect room.ana.send(Server.account.my_name()) == "Ana"
    expect tab.is_visible("Someone else already has that name.")
    expect tab.attribute(field, "aria-invalid") == "true"

    room.dora.send(Server.people.invite("Ana", "ana.2@example.com", :leader))
    expect room.ana.send(Server.account.rename(Edit.of("Ana", "Ana"))) == "Ana"
    tab.type(field, "Ana Paula")
    tab.click("Change name")
    expect room.ana.send(Server.account.my_name()) == "Ana Paula"
  })
}
