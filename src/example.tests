// Follows the example in README.md, step by step.
import test_tabs { BrowserTab, css, open_tab }
import server/scenarios { checkpoint }
import ./account { join_by_form, sign_in_by_form }
import ./inbox { news_for, subjects_since }
import ./main { play }
import ./steps { plan }

fn open_summer_as(tab: BrowserTab, name: Str) {
  sign_in_by_form(tab, name, "a-password")
  tab.click("Summer")
}

test "the README's example ends with a declined trip being passed on" with scenarios, test_tabs {
  set_time_limit(5m)
  play(() => {
    tab = open_tab("/")
    sign_in_by_form(tab, "admin", "a-password")
    tab.click("New season")
    tab.type("Name", "Summer")
    tab.type("First night", "2040-07-01")
    tab.type("Last night", "2040-07-31")
    tab.type("Last day for entries", "2040-06-01")
    tab.click("Add season")
    for hut in ["Lake", "Pass"] {
      tab.type("Hut's name", hut)
      tab.type("Bunks", "4")
      tab.click("Add hut")
    }

    tab.click("Publish")
    tab.click("Sign out")

    for (leader, party) in [("ann", "Marmots"), ("bo", "Owls")] {
      join_by_form(tab, leader)
      tab.click("Summer")
      tab.click("Enter a party")
      tab.type("Party's name", party)
      tab.type("People, including you", "3")
      plan(tab, "2040-07-10", ["Lake", "Pass"])
      for button in ["Keep trip", "Save entry", "Sign out"] { tab.click(button) }
    }

    before_draw = checkpoint()
    open_summer_as(tab, "admin")
    for button in ["Draw the order", "Draw now", "Parties"] { tab.click(button) }
    expect tab.texts(css("tbody .badge")) == ["Has 1st choice", "Waiting"]
    order = tab.texts(css("tbody td:nth-child(3)"))
    expect order.map(name => news_for(name, before_draw)) == [[:won], [:waitlisted]]
    tab.click("Sign out")

    before_decline = checkpoint()
    open_summer_as(tab, order[0])
    for button in ["Decline this trip", "Give it up", "Sign out"] { tab.click(button) }
    expect subjects_since(before_decline) == ["A trip has come free"]
    expect news_for(order[1], before_decline) == [:promoted]
    open_summer_as(tab, order[1])
    expect tab.is_visible("You're going! You have your 1st choice")
  })
}
