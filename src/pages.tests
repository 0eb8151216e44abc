// These scenes use the desk as a person does, by the links and forms on its pages.
import server/scenarios { wait }
import ./by_hand { add_technician, go_to, lead_in_building, patch_in, request_join }
import ./reading { left_with_no_cable, ports_in_use, table_on }
import ./scenes { with_server }

with scenarios

test "Approve applies a request, and Reject moves no cable and frees its ports" {
  with_server(() => {
    var tab = lead_in_building()
    request_join(edit tab, "North / Desks / 5", "South / Switch", "7")
    tab.press("Reject")
    expect tab.heading() == "Request 1" and tab.page.texts("dd")[0] == "Rejected"
    expect ports_in_use(edit tab, "North / Desks").is_empty()
    expect ports_in_use(edit tab, "South / Switch").is_empty()

    patch_in(edit tab, "North / Desks / 5", "South / Switch", "7")
    expect tab.heading() == "Request 2"
    expect ports_in_use(edit tab, "North / Desks") == ["Port 5: cabled to South / Switch / port 7"]
    expect ports_in_use(edit tab, "South / Switch") == ["Port 7: cabled to North / Desks / port 5"]
  })
}

test "a request's page lists the cables that approving it pulls, and it pulls just those" {
  with_server(() => {
    var lee = lead_in_building()
    var ann = add_technician(edit lee, "ann")
    patch_in(edit lee, "North / Desks / 1", "North / Switch", "5")
    patch_in(edit lee, "North / Desks / 2", "South / Switch", "6")
    patch_in(edit lee, "North / Desks / 3", "South / Switch", "7")
    request_join(edit ann, "North / Desks / 1", "South / Switch", "6")
    wait(5m)

    lee.follow("Queue")
    lee.follow("request 4")
    expect lee.page.texts("b") == ["Join North / Desks / port 1 to South / Switch / port 6"]
    details = [
      "Ticket",
      "T-7",
      "Reason",
      "a <new> hire",
      "Filed by",
      "ann, 2027-03-01 09:00 UTC",
      "When filed",
      "North / Desks / port 1 was cabled to North / Switch / port 5.",
      "South / Switch / port 6 was cabled to North / Desks / port 2.",
    ].join("|")
    expect lee.page.texts("dt dd").join("|") == "Status|Pending|{details}"
    expect lee.says("Approving it pulls any cable that's listed above.")

    lee.press("Approve")
    expect lee.page.texts("dt dd").join("|") == "Status|Approved and applied|{details}"
    expect lee.says("Decided by lee, 2027-03-01 09:05 UTC.") and lee.says("The queue is empty.")
    expect lee.page.texts("button") == ["Sign out"]
    expect ports_in_use(edit lee, "North / Switch").is_empty()
    expect ports_in_use(edit lee, "North / Desks")
      == ["Port 1: cabled to South / Switch / port 6", "Port 3: cabled to South / Switch / port 7"]
  })
}

test "a request's page lists the ports that it leaves with no cable, even once it's closed" {
  with_server(() => {
    var tab = lead_in_building()
    for n in ["1", "2"] {
      patch_in(edit tab, "North / Desks / {n}", "North / Switch", n)
      expect left_with_no_cable(tab).is_empty() and not tab.says("Left with no cable")
    }

    request_join(edit tab, "North / Desks / 1", "North / Switch", "2")
    expect left_with_no_cable(tab) == ["North / Desks / port 2", "North / Switch / port 1"]
    tab.press(each("Approve", "Reject", "Withdraw"))
    expect left_with_no_cable(tab) == ["North / Desks / port 2", "North / Switch / port 1"]
  })
}

test "a pull leaves both of its ports with no cable" {
  with_server(() => {
    var tab = lead_in_building()
    patch_in(edit tab, "North / Desks / 1", "South / Switch", "5")
    go_to(edit tab, "South / Switch / 5")
    tab.press("Request pull", [("Ticket", "T-8"), ("Reason", "a leaver")])
    expect left_with_no_cable(tab) == ["North / Desks / port 1", "South / Switch / port 5"]
  })
}

test "only its filer has a Withdraw button, and a withdrawn request stays in the history" {
  with_server(() => {
    var lee = lead_in_building()
    var ann = add_technician(edit lee, "ann")
    request_join(edit lee, "North / Desks / 1", "North / Switch", "5")
    expect lee.page.texts("button") == ["Sign out", "Approve", "Reject", "Withdraw"]
    ann.visit("/requests/1")
    expect ann.page.texts("button") == ["Sign out"]

    request_join(edit ann, "North / Desks / 2", "North / Switch", "6")
    expect ann.page.texts("button") == ["Sign out", "Withdraw"]
    lee.visit("/requests/2")
    expect lee.page.texts("button") == ["Sign out", "Approve", "Reject"]

    wait(5m)
    ann.press("Withdraw")
    expect ann.heading() == "Request 2" and ann.page.texts("dd")[0] == "Withdrawn"
    expect ann.says("Withdrawn by ann, 2027-03-01 09:05 UTC.") and not ann.says("Decided by")
    expect ann.page.texts("button") == ["Sign out"]
    lee.press("Reject")
    expect lee.says("That request was withdrawn.")

    ann.follow("Queue")
    expect ann.page.all("tr")[1..].map(row => copy row.texts("td")[0]) == ["request 1"]
    ann.follow("History")
    expect ann.page.all("tr")[1..].map(row => copy row.texts("td")[4]) == ["Withdrawn", "Pending"]
  })
}

test "the queue, the history and each request's page say where a request stands" {
  with_server(() => {
    var tab = lead_in_building()
    patch_in(edit tab, "North / Desks / 1", "North / Switch", "5")
    request_join(edit tab, "North / Desks / 1", "North / Switch", "6")
    request_join(edit tab, "North / Desks / 2", "North / Switch", "7")
    request_join(edit tab, "North / Desks / 3", "North / Switch", "5")
    expect tab.page.texts("dd")[4..] == [
      "North / Desks / port 3 had no cable.",
      "North / Switch / port 5 was cabled to North / Desks / port 1.",
    ]
    expect tab.page.all("button").filter(it => it.has("disabled")).map(it => it.words())
      == ["Approve"]
    expect tab.says("once the requests before it are decided, starting with request 2.")

    tab.follow("request 2")
    tab.press("Approve")
    expect tab.says("Next in the queue is request 3.")
    tab.follow("Queue")
    expect table_on(tab) == [
      "Request|Move|Ticket|Filed by|Status",
      "request 3|Join North / Desks / port 2 to North / Switch / port 7|T-7|lee, 2027-03-01 09:00 UTC|Pending",
      "request 4|Join North / Desks / port 3 to North / Switch / port 5|T-7|lee, 2027-03-01 09:00 UTC|Pending, but its ports have changed",
    ]

    // Its ports have changed, so it needn't wait for request 3. Its page still has them as they
    // were.
    tab.follow("request 4")
    expect tab.page.texts("dd")[4..] == [
      "North / Desks / port 3 had no cable.",
      "North / Switch / port 5 was cabled to North / Desks / port 1. It has changed since.",
    ]
    tab.press("Approve")
    tab.follow("History")
    expect tab.page.all("tr")[1..].map(row => "{row.texts("td")[0]}: {row.texts("td")[4]}") == [
      "request 4: Rejected, because its ports changed after it was filed",
      "request 3: Pending",
      "request 2: Approved and applied",
      "request 1: Approved and applied",
    ]
  })
}

// The heading of the page that a link should lead to, or none if its words don't say.
table heading_for(link: Str) -> Str? {
  "its panel"                   => none
  "Manage who can use the desk" => "People"
  else                          => link
}

test "every link that a person can reach leads to what it names, and no name is taken for markup" {
  with_server(() => {
    var lee = lead_in_building()
    odd = `<i>'"&amp;`
    ann = add_technician(edit lee, "ann")
    lee.follow("Closets")
    lee.press("Add closet", [("Name", odd)])
    lee.press("Add panel", [("Name", odd), ("Rows", "1"), ("Columns", "2")])
    patch_in(edit lee, "{odd} / {odd} / 2", "North / Switch", "5")
    go_to(edit lee, "South / Desks / 4")
    lee.press("Request join", [
      ("Panel", "{odd} / {odd}"),
      ("Port", "2"),
      ("Ticket", odd),
      ("Reason", odd),
    ])

    is_lead = each(true, false)
    var tab = if is_lead { lee } else { ann }
    var paths: List<Text> = ["/"], done = 0
    while done < paths.size {
      tab.visit(paths[done])
      done += 1
      expect tab.page.all("i").is_empty()
      for link in copy tab.page.all("a") {
        (path, words) = (link.attribute("href"), link.words())
        tab.visit(path)
        expect tab.reply.status() == 200
        if path.ends_with(".csv") { continue }

        paths.push_unique(path)
        if words.to_int() is some(number) {
          expect tab.heading().ends_with(" / port {number}")
        } else if heading_for(words) is some(heading) {
          expect tab.heading().equals_no_case_ascii(heading)
        }
      }
    }

    // 4 from the menu, 3 closets and their forms, 5 panels, 30 ports and 2 requests, and a lead's
    // list of people.
    expect paths.size == if is_lead { 48 } else { 47 }
  })
}
