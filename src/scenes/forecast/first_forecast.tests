// The example in README.md, press by press. If one changes, change the other.
import test_tabs { css, open_tab }
import server/scenarios
import /src/main { play }
import /src/helpers/forms { sign_in_by_form, start_on_screen }
import /src/helpers/screens { cells, forecast_row, headline, plain_yes }

with scenarios, test_tabs

test "the first admin gets from a new server to a forecast, all on the page" {
  play(() => {
    tab = open_tab("/")
    sign_in_by_form(tab, "admin", "a-password")

    tab.click("Prototype")
    tab.click("Describe the costume")
    tab.type("Name", "Firebird")
    tab.type("Copies to make", "100")
    tab.click("Save")
    tab.click("Add a trim")
    tab.type("Name", "Plumes")
    tab.type("On one costume", "10")
    tab.type("Supply", "1050")
    tab.click("Add trim")

    tab.click("Forecast")
    expect headline(tab) == plain_yes
    expect tab.texts(css(".alert")) == ["Next, add the tables and their leaders."]

    tab.click("Tables")
    tab.click("Add a table")
    tab.type("Name", "Window")
    tab.type("Leaders", "Admin")
    tab.click("Admin (admin@example.com)")
    tab.click("Add table")

    tab.click("Window")
    start_on_screen(tab, 20)
    tab.type("Draw Plumes", "250")
    tab.click("Record the draw")
    tab.click("Finish")
    tab.type("Costumes just finished", "20")
    tab.click("Record the costumes")
    tab.click("Close the batch")

    tab.click("Forecast")
    expect headline(tab) == "Plumes will run out at costume 85"
    expect forecast_row(tab, "Plumes") == ["800 pcs", "10 pcs", "12.5 pcs +25%", "10 pcs"]

    tab.click("To buy")
    expect cells(tab, "Plumes")
      == ["Plumes", "800 pcs", "Buy 200 pcs at 12.5 pcs each", "Nothing at 10 pcs each"]
  })
}
