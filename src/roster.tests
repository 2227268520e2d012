import tasks
import test_tabs { BrowserTab, css }
import server/scenarios { becomes_true, checkpoint }
import ../share/calendar { Name }
import ./account { joined, signed_in }
import ./fixtures { a_on, lake, party_of, pass, trip_on }
import ./main { play }
import ./parties
import ./staged { drawn_with, july_with, rival_draw, usual_draw, usual_entries }
import ./steps { enter, open_summer }

test "a warden looks at an entry and removes it, which a leader can't do"
    with scenarios, test_tabs {
  play(() => {
    (warden, ann, bo) = (signed_in("admin"), joined("ann"), joined("bo"))
    id = open_summer(warden)
    enter(ann, id, party_of(2, [trip_on(5, [lake, pass]), trip_on(9, [pass])]))
    removal = Server.roster.remove(id, Seen.of(warden.send(Server.roster.list(id))[0]))
    expect bo.send(Server.roster.list(id)) fails e and e.kind is :forbidden
    expect bo.send(removal) fails e and e.kind is :forbidden

    tab = warden.open_tab("/seasons/{id}/parties")
    expect tab.texts(css("tbody td"))
      == ["Marmots", "ann", "ann@example.com", "", "2", "Jul 5, 2027", "Lake → Pass"]
    tab.click("Marmots")
    expect tab.is_visible("2 people, led by ann (ann@example.com)")
    expect tab.texts(css(".trail span")) == ["Lake", "Pass", "Pass"]
    tab.click("Remove entry")
    tab.click("Remove")
    expect tab.is_visible("No party has entered yet.") and ann.send(Server.parties.mine(id)) is none
  })
}

test "a warden can click on an entry whose name is invisible" with scenarios, test_tabs {
  name: Name = each("\u{200E}", "\u{AD}", "\u{FE0F}")
  play(() => {
    warden = signed_in("admin")
    id = open_summer(warden)
    enter(joined("ann"), id, party_of(2, [trip_on(5, [lake])], name: name))
    tab = warden.open_tab("/seasons/{id}/parties")
    target = tab.bounding_box(css("tbody button"))
    expect target.width >= 24 and target.height >= 16
    tab.click(css("tbody button"))
    expect tab.is_visible("Remove entry")
  })
}

test "after the draw, a warden sees the order and each result, but can't remove just anyone"
    with scenarios, test_tabs {
  play(() => {
    season = rival_draw()
    season.give_up("ann")
    tab = season.warden.open_tab("/seasons/{season.id}/parties")
    expect tab.texts(css("tbody td:nth-child(1)")) == ["1", "2", "3", "4"]
    expect tab.texts(css("tbody td:nth-child(3)")) == season.names
    expect tab.texts(css("tbody .badge"))
      == ["Declined", "Has 2nd choice", "Has 1st choice", "Waiting"]
    expect tab.texts(css("tbody td:nth-child(8)"))[1..3] == ["Jul 7, 2027", "Jul 5, 2027"]

    last = copy season.warden.send(Server.roster.list(season.id))[3]
    expect season.warden.send(Server.roster.remove(season.id, Seen.of(last))) fails e
      and e.message == "After the draw, a party can only be removed if its leader is disabled."

    tab.click("Overview")
    expect tab.texts(css(".stats dt")) == ["Parties", "Hikers", "Have a trip", "Waiting"]
    expect tab.texts(css(".stats dd")) == ["4", "12", "2", "1 with their 1st choice", "1"]
    season.resize(pass, 6)
    tab.reload()
    expect tab.texts(css(".stats dd")) == ["4", "12", "3", "2 with their 1st choice", "0"]
  })
}

// ## Absent leaders

test "a party can be removed after the draw once its leader is disabled, and its bunks are offered"
    with scenarios {
  play(() => {
    season = usual_draw()
    expect season.remove("p") fails e and e.kind is :invalid
    season.set_disabled("p", true)
    expect season.outcomes() == [:awarded(0, 0), :waiting, :waiting]

    since = checkpoint()
    season.remove("p")
    expect season.outcomes()[1..] == [:awarded(0, 0), :awarded(0, 0)]
    expect season.news(since) == [[], [:promoted], [:promoted]]
    expect ["q", "r"].map(name => season.entry(name).position) == [2, 3]
  })
}

test "a disabled leader's party can still win, and is marked" with scenarios {
  play(() => {
    season = usual_entries()
    season.set_disabled("p", true)
    expect season.names.map(name => season.entry(name).is_disabled) == [true, false, false]
    season.draw()
    expect season.outcomes() == [:awarded(0, 0), :waiting, :waiting]
    expect season.names.map(name => season.entry(name).may_remove) == [true, false, false]
  })
}

test "a party isn't removed once it has declined, or its leader has been enabled again"
    with scenarios {
  play(() => {
    season = usual_draw()
    season.set_disabled("p", true)
    removal = Server.roster.remove(season.id, Seen.of(season.entry("p")))
    season.set_disabled("p", false)
    expect season.warden.send(removal) fails e and e.message.contains("changed")

    season.give_up("p")
    season.set_disabled("p", true)
    expect season.remove("p") fails e and e.message.contains("too late")
    expect season.outcomes()[0] == :declined(0, 0)
  })
}

test "a warden removes an absent leader's party, and the leader later sees that"
    with scenarios, test_tabs {
  play(() => {
    season = usual_draw()
    tab = season.warden.open_tab("/seasons/{season.id}/parties")
    tab.click(css("tbody button", text: "p"))
    expect not tab.is_visible("Remove entry")
    season.set_disabled("p", true)
    expect becomes_true(10s, () => tab.is_visible("Remove entry"))
    expect tab.texts(css("tbody td:nth-child(5)")) == ["Leader disabled", "", ""]
    tab.click("Remove entry")
    tab.click("Remove")
    expect tab.texts(css("tbody td:nth-child(7)"))
      == ["Removed by a warden", "Has 1st choice", "Has 1st choice"]

    season.set_disabled("p", false)
    season.give_up("p")  // This changes nothing.
    own = season.open_tab("p")
    expect own.is_visible("A warden removed your party")
    expect own.is_visible("It has no trip, and isn't on the waiting list.")
    expect own.texts(css(".trip .badge")) == ["Removed", "Removed"]
    expect own.count(css(".next-step button")) == 0
  })
}

// ## Second entries

fn addresses_and_marks(tab: BrowserTab) -> List<(Text, Text)> {
  (addresses, marks) = (tab.texts(css("td:nth-child(3)")), tab.texts(css("td:nth-child(4)")))
  List.filled_by(addresses.size, at => (copy addresses[at], copy marks[at])).sorted()
}

test "a warden is shown the entries that share a mailbox, and is reminded at the draw"
    with scenarios, test_tabs {
  play(() => {
    names: List<Text> = ["ann", "ann+1", "anna", "ann@example.org"]
    season = july_with(names.map(name => (copy name, [a_on(10)])))
    tab = season.warden.open_tab("/seasons/{season.id}/parties")
    expect addresses_and_marks(tab) == [
      ("ann+1@example.com", "Same mailbox"),
      ("ann@example.com", "Same mailbox"),
      ("ann@example.org", ""),
      ("anna@example.com", ""),
    ]

    tab.click("Overview")
    tab.click("Draw the order")
    expect tab.has_text(css("dialog"), "2 entries are marked")
    tab.click("Cancel")
    season.remove("ann+1")
    tab.click("Parties")
    expect addresses_and_marks(tab)
      == [("ann@example.com", ""), ("ann@example.org", ""), ("anna@example.com", "")]
  })
}

test "after the draw, a second entry stays marked until a warden removes it" with scenarios {
  play(() => {
    season = july_with([("ann", [a_on(10)]), ("ann+1", [a_on(10)])])
    season.draw()
    season.set_disabled("ann+1", true)
    expect season.entries().map(it => it.shares_mailbox) == [true, true]
    season.remove("ann+1")
    expect season.entries().map(it => it.shares_mailbox) == [false, false]
  })
}

test "a party's marks are listed together" with scenarios, test_tabs {
  play(() => {
    var season = drawn_with([party_of(2, [a_on(10)], name: "p")])
    season.go_to_date("2027-06-15")
    season.set_late_entries(true)
    for name in ["p+1", "q"] {
      _ = joined(name)
      season.enter_late(name, [a_on(10)])
    }

    for name in ["p", "p+1", "q"] { season.set_disabled(name, true) }
    tab = season.warden.open_tab("/seasons/{season.id}/parties")
    expect tab.texts(css("tbody td:nth-child(5)")) == [
      "Leader disabled, same mailbox",
      "Late, leader disabled, same mailbox",
      "Late, leader disabled",
    ]
  })
}

test "two wardens who each remove a different twin at once leave one in" with scenarios {
  play(() => {
    season = july_with([("ann", [a_on(10)]), ("ann+1", [a_on(10)])])
    refused = tasks.map(season.entries(), seen => {
      season.warden.send(Server.roster.remove(season.id, Seen.of(seen))) fails _
    })

    expect refused.count(it => it) == 1 and season.entries().size == 1
  })
}

type Owner = ann | anna | an
type Domain = com | org
data Mailbox { owner: Owner, domain: Domain }
data Spelling { mailbox: Mailbox, is_tagged: Bool, is_capitals: Bool }

fn Spelling.address(self, tag: Str) -> Text {
  plain = "{@mailbox.owner.name}{tag}@example.{@mailbox.domain.name}"
  if @is_capitals { plain.upper_ascii() } else { plain }
}

test "an entry is marked just if another comes from its mailbox, however it's spelled" (
  spellings: [Spelling; 4],
) with scenarios {
  set_time_limit(5m)
  play(() => {
    // Two accounts can't have the very same address, so only a mailbox's first may go untagged.
    names = List.filled_by(4, at => {
      is_repeat = spellings[..at].any(other => other.mailbox == spellings[at].mailbox)
      spellings[at].address(if is_repeat or spellings[at].is_tagged { "+{at}+x" } else { "" })
    })

    season = july_with(names.map(name => (copy name, [a_on(10)])))
    for at, spelling in spellings {
      count = spellings.count(other => other.mailbox == spelling.mailbox)
      expect season.entry(names[at]).shares_mailbox == (count > 1)
    }
  })
}

test mailbox_of {
  "Ann+1+2@Example.COM" => "ann@example.com"
  "ÄNN@example.com"     => "änn@example.com"
  "a.nn@example.com"    => "a.nn@example.com"
}
