// Describing the costume.
import calls { Edit }
import test_tabs { css }
import server/scenarios
import /src/costume { Costume }
import /src/main { play }
import /src/helpers/accounts { invited }

test "the designer describes the costume, and is told of a mistake" with scenarios, test_tabs {
  play(() => {
    tab = invited("Dora", :designer).0.open_tab("/prototype")
    tab.click("Describe the costume")
    tab.type("Name", "Firebird")
    tab.type("Copies to make", "0")
    tab.type("Parade day (optional)", "2027-03-11")
    tab.click("Save")
    expect tab.is_visible("Enter a number from 1 to 100,000.")
    tab.type("Copies to make", "1200")
    tab.click("Save")
    expect tab.texts(css("hgroup > *"))
      == ["Firebird", "1,200 copies, for the parade on Mar 11, 2027"]
  })
}

test "a change from a screen that's out of date doesn't undo another's" with scenarios {
  play(() => {
    (dora, _) = invited("Dora", :designer)
    firebird = Costume { name: "Firebird", copies: 100, parade: none }
    _ = dora.send(Server.costume.describe(Edit.of(none, some(firebird))))
    late = Edit.of(none, some(Costume { ..firebird, copies: 50 }))
    expect dora.send(Server.costume.describe(late)) fails e and e.code == "changed_elsewhere"
    expect dora.send(Server.costume.details()) == firebird
  })
}
