// Changing your own name.
import calls { Edit }
import tasks
import test_tabs { css }
import server/scenarios
import /src/account
import /src/main { play }
import /src/people
import /src/helpers/requests { refusal }
import /src/helpers/workroom { open_workroom }

with scenarios, test_tabs

test "Ana can't become Beto, but keeps her name when a second Ana is invited" {
  play(() => {
    room = open_workroom()
    (tab, field) = (room.ana.open_tab("/account"), "Your name, as the ledger shows it")
    tab.type(field, " beto ")
    tab.click("Change name")
    expect room.ana.send(Server.account.my_name()) == "Ana"
    expect tab.texts(css("fieldset .field-error")) == ["Someone else already has that name."]
    expect tab.is_focused(field)

    room.dora.send(Server.people.invite("Ana", "ana.2@example.com", :leader))
    expect room.ana.send(Server.account.rename(Edit.of("Ana", "Ana"))) == "Ana"
    tab.type(field, "Ana Paula")
    tab.click("Change name")
    expect room.ana.send(Server.account.my_name()) == "Ana Paula"
  })
}

test "a designer can't take a name by inviting themselves" {
  play(() => {
    room = open_workroom()
    expect refusal(room.dora, Server.people.invite("Beto", "dora@example.com", :leader))
      == "That name or email address already has an account."
    expect room.dora.send(Server.account.my_name()) == "Dora"
  })
}

test "when two people ask for one name at once, just one gets it" {
  play(() => {
    simulate(only: [], () => {
      room = open_workroom()
      racers = [
        (copy room.ana, Server.account.rename(Edit.of("Ana", "Caio"))),
        (copy room.beto, Server.account.rename(Edit.of("Beto", "CAIO"))),
      ]
      _ = tasks.map_index(2, i => racers[i].0.post_call(racers[i].1))
      names = racers.map(racer => racer.0.send(Server.account.my_name()))
      expect names == ["Caio", "Beto"] or names == ["Ana", "CAIO"]
    })
  })
}
