// What a request's page shows.
import server/scenarios { wait }
import ./by_hand { add_technician, go_to, lead_in_building, patch_in, request_join }
import ./office { new_office }
import ./reading { left_with_no_cable, ports_in_use }
import ./scenes { created, post_button, with_server }

with scenarios

test "a request's page lists the cables that approving it pulls, and it pulls just those" {
  with_server(() => {
    var lee = lead_in_building()
    var ann = add_technician(edit lee, "ann")
    patch_in(edit lee, "North / Desks / 1", "North / Switch", "5")
    patch_in(edit lee, "North / Desks / 2", "South / Switch", "6")
    patch_in(edit lee, "North / Desks / 3", "South / Switch", "7")
    request_join(edit ann, "North / Desks / 1", "South / Switch", "6")
    wait(5m)

    lee.follow("Queue")
    lee.follow("request 4")
    expect lee.page.texts("b") == ["Join North / Desks / port 1 to South / Switch / port 6"]
    details = [
      "Ticket",
      "T-7",
      "Reason",
      "a <new> hire",
      "Filed by",
      "ann, 2027-03-01 09:00 UTC",
      "When filed",
      "North / Desks / port 1 was cabled to North / Switch / port 5.",
      "South / Switch / port 6 was cabled to North / Desks / port 2.",
    ].join("|")
    expect lee.page.texts("dt dd").join("|") == "Status|Pending|{details}"
    expect lee.says("Approving it pulls any cable that's listed above.")

    lee.press("Approve")
    expect lee.page.texts("dt dd").join("|") == "Status|Approved and applied|{details}"
    expect lee.says("Decided by lee, 2027-03-01 09:05 UTC.") and lee.says("The queue is empty.")
    expect lee.page.texts("button") == ["Sign out"]
    expect ports_in_use(edit lee, "North / Switch").is_empty()
    expect ports_in_use(edit lee, "North / Desks")
      == ["Port 1: cabled to South / Switch / port 6", "Port 3: cabled to South / Switch / port 7"]
  })
}

test "a request's page lists the ports that it leaves with no cable, even once it's closed" {
  with_server(() => {
    var tab = lead_in_building()
    for n in ["1", "2"] {
      patch_in(edit tab, "North / Desks / {n}", "North / Switch", n)
      expect left_with_no_cable(tab).is_empty() and not tab.says("Left with no cable")
    }

    request_join(edit tab, "North / Desks / 1", "North / Switch", "2")
    expect left_with_no_cable(tab) == ["North / Desks / port 2", "North / Switch / port 1"]
    tab.press(each("Approve", "Reject", "Withdraw"))
    expect left_with_no_cable(tab) == ["North / Desks / port 2", "North / Switch / port 1"]
  })
}

test "a pull leaves both of its ports with no cable" {
  with_server(() => {
    var tab = lead_in_building()
    patch_in(edit tab, "North / Desks / 1", "South / Switch", "5")
    go_to(edit tab, "South / Switch / 5")
    tab.press("Request pull", [("Ticket", "T-8"), ("Reason", "a leaver")])
    expect left_with_no_cable(tab) == ["North / Desks / port 1", "South / Switch / port 5"]
  })
}

test "the pages warn of a request whose ports have changed, and approving it rejects it" {
  with_server(() => {
    office = new_office()
    office.approve(office.ask(office.lee, "join", 1, 1))
    _ = created(office.ask(office.lee, "join", 1, 2))
    _ = created(office.ask(office.lee, "join", 2, 1))
    expect post_button(office.lee, "approve", 2).status() == 303

    expect office.lee.get("/queue").contains("its ports have changed")
    expect office.lee.get("/requests/3").contains("approving it will reject it")
    expect post_button(office.lee, "approve", 3).status() == 303
    expect office.lee.get("/history").contains("Rejected, because its ports changed")
    expect office.lee.get("{office.pp1}/ports/2").contains("It has no cable.")
  })
}
