// These scenes use the desk as a person does, by the links and forms on its pages.
import server/scenarios { wait }
import ./by_hand { add_technician, go_to, lead_in_building, patch_in, request_join }
import ./reading { ports_in_use }
import ./scenes { with_server }

with scenarios

test "Approve applies a request, and Reject moves no cable and frees its ports" {
  with_server(() => {
    var tab = lead_in_building()
    request_join(edit tab, "North / Desks / 5", "South / Switch", "7")
    tab.press("Reject")
    expect tab.heading() == "Request 1" and tab.page.texts("dd")[0] == "Rejected"
    expect ports_in_use(edit tab, "North / Desks").is_empty()
    expect ports_in_use(edit tab, "South / Switch").is_empty()

    patch_in(edit tab, "North / Desks / 5", "South / Switch", "7")
    expect tab.heading() == "Request 2"
    expect ports_in_use(edit tab, "North / Desks") == ["Port 5: cabled to South / Switch / port 7"]
    expect ports_in_use(edit tab, "South / Switch") == ["Port 7: cabled to North / Desks / port 5"]
  })
}

test "only its filer has a Withdraw button, and a withdrawn request stays in the history" {
  with_server(() => {
    var lee = lead_in_building()
    var ann = add_technician(edit lee, "ann")
    request_join(edit lee, "North / Desks / 1", "North / Switch", "5")
    expect lee.page.texts("button") == ["Sign out", "Approve", "Reject", "Withdraw"]
    ann.visit("/requests/1")
    expect ann.page.texts("button") == ["Sign out"]

    request_join(edit ann, "North / Desks / 2", "North / Switch", "6")
    expect ann.page.texts("button") == ["Sign out", "Withdraw"]
    lee.visit("/requests/2")
    expect lee.page.texts("button") == ["Sign out", "Approve", "Reject"]

    wait(5m)
    ann.press("Withdraw")
    expect ann.heading() == "Request 2" and ann.page.texts("dd")[0] == "Withdrawn"
    expect ann.says("Withdrawn by ann, 2027-03-01 09:05 UTC.") and not ann.says("Decided by")
    expect ann.page.texts("button") == ["Sign out"]
    lee.press("Reject")
    expect lee.says("That request was withdrawn.")

    ann.follow("Queue")
    expect ann.page.all("tr")[1..].map(row => copy row.texts("td")[0]) == ["request 1"]
    ann.follow("History")
    expect ann.page.all("tr")[1..].map(row => copy row.texts("td")[4]) == ["Withdrawn", "Pending"]
  })
}

// The heading of the page that a link should lead to, or none if its words don't say.
table heading_for(link: Str) -> Str? {
  "its panel"                   => none
  "Manage who can use the desk" => "People"
  else                          => link
}

test "every link that a person can reach leads to what it names, and no name is taken for markup" {
  with_server(() => {
    var lee = lead_in_building()
    odd = `<i>'"&amp;`
    ann = add_technician(edit lee, "ann")
    lee.follow("Closets")
    lee.press("Add closet", [("Name", odd)])
    lee.press("Add panel", [("Name", odd), ("Rows", "1"), ("Columns", "2")])
    patch_in(edit lee, "{odd} / {odd} / 2", "North / Switch", "5")
    go_to(edit lee, "South / Desks / 4")
    lee.press("Request join", [
      ("Panel", "{odd} / {odd}"),
      ("Port", "2"),
      ("Ticket", odd),
      ("Reason", odd),
    ])

    is_lead = each(true, false)
    var tab = if is_lead { lee } else { ann }
    var paths: List<Text> = ["/"], done = 0
    while done < paths.size {
      tab.visit(paths[done])
      done += 1
      expect tab.page.all("i").is_empty()
      for link in copy tab.page.all("a") {
        (path, words) = (link.attribute("href"), link.words())
        tab.visit(path)
        expect tab.reply.status() == 200
        if path.ends_with(".csv") { continue }

        paths.push_unique(path)
        if words.to_int() is some(number) {
          expect tab.heading().ends_with(" / port {number}")
        } else if heading_for(words) is some(heading) {
          expect tab.heading().equals_no_case_ascii(heading)
        }
      }
    }

    // 4 from the menu, 3 closets and their forms, 5 panels, 30 ports and 2 requests, and a lead's
    // list of people.
    expect paths.size == if is_lead { 48 } else { 47 }
  })
}
