// Queue and History.
import server/scenarios
import ./browser { open_tab }
import ./by_hand { lead_in_building, patch_in, request_join }
import ./office { Office, new_office }
import ./reading { table_on }
import ./scenes { add_panel, created, post_button, post_move, with_server }

with scenarios

test "a lead works through the queue in filing order" {
  with_server(() => {
    office = new_office()
    for n in 1..=3 { _ = created(office.ask(office.lee, "join", n, n)) }
    expect office.lee.get("/requests/2").contains("<button disabled")
    expect post_button(office.lee, "approve", 2).status() == 409
    expect post_button(office.lee, "reject", 2).status() == 303
    expect post_button(office.lee, "approve", 1).status() == 303
    expect post_button(office.lee, "approve", 1).status() == 303
    expect post_button(office.lee, "approve", 4).status() == 404
    expect post_button(office.lee, "reject", 1).status() == 409
    expect post_button(office.lee, "approve", 2).status() == 409

    expect office.lee.get("/requests/1").contains("Approved and applied")
    expect office.lee.get("{office.pp1}/ports/1").contains("IDF-2 / SW1 / port 1")
    expect office.lee.get("{office.pp1}/ports/2").contains("It has no cable.")
    queue = office.lee.get("/queue")
    expect queue.contains("/requests/3")
      and not queue.contains("/requests/1")
      and not queue.contains("/requests/2")

    _ = created(office.ask(office.lee, "pull", 1, 1))
    expect post_button(office.lee, "approve", 3).status() == 303
    expect post_button(office.lee, "approve", 4).status() == 303
    expect office.lee.get("{office.sw1}/ports/1").contains("It has no cable.")
  })
}

test "the queue, the history and each request's page say where a request stands" {
  with_server(() => {
    var tab = lead_in_building()
    patch_in(edit tab, "North / Desks / 1", "North / Switch", "5")
    request_join(edit tab, "North / Desks / 1", "North / Switch", "6")
    request_join(edit tab, "North / Desks / 2", "North / Switch", "7")
    request_join(edit tab, "North / Desks / 3", "North / Switch", "5")
    expect tab.page.texts("dd")[4..] == [
      "North / Desks / port 3 had no cable.",
      "North / Switch / port 5 was cabled to North / Desks / port 1.",
    ]
    expect tab.page.all("button").filter(it => it.has("disabled")).map(it => it.words())
      == ["Approve"]
    expect tab.says("once the requests before it are decided, starting with request 2.")

    tab.follow("request 2")
    tab.press("Approve")
    expect tab.says("Next in the queue is request 3.")
    tab.follow("Queue")
    expect table_on(tab) == [
      "Request|Move|Ticket|Filed by|Status",
      "request 3|Join North / Desks / port 2 to North / Switch / port 7|T-7|lee, 2027-03-01 09:00 UTC|Pending",
      "request 4|Join North / Desks / port 3 to North / Switch / port 5|T-7|lee, 2027-03-01 09:00 UTC|Pending, but its ports have changed",
    ]

    // Its ports have changed, so it needn't wait for request 3. Its page still has them as they
    // were.
    tab.follow("request 4")
    expect tab.page.texts("dd")[4..] == [
      "North / Desks / port 3 had no cable.",
      "North / Switch / port 5 was cabled to North / Desks / port 1. It has changed since.",
    ]
    tab.press("Approve")
    tab.follow("History")
    expect tab.page.all("tr")[1..].map(row => "{row.texts("td")[0]}: {row.texts("td")[4]}") == [
      "request 4: Rejected, because its ports changed after it was filed",
      "request 3: Pending",
      "request 2: Approved and applied",
      "request 1: Approved and applied",
    ]
  })
}

// Files this many requests, and returns the address of the queue's second page.
fn file_many(office: Office, count: Int) -> Text {
  panels = ["A", "B"].map(it => add_panel(office.lee, office.idf, it, columns: 60))
  for n in 1..=count {
    _ = created(post_move(office.tam, "join", (panels[0], n), (panels[1], n)))
  }

  "/queue?from={next_cursor(office.lee.get("/queue").body)}"
}

fn next_cursor(page: Str) -> Str {
  (page.cut_text("?from=").1 else panic("there's no link")).cut('\'').0
}

test "a long queue and history go on to a second page" {
  with_server(() => {
    office = new_office()
    _ = file_many(office, 101)

    for (path, last) in [("/queue", ">request 101<"), ("/history", ">request 1<")] {
      first_page = office.lee.get(path).body
      expect first_page.count(">request ") == 100 and not first_page.contains(last)
      second_page = office.lee.get("{path}?from={next_cursor(first_page)}").body
      expect second_page.count(">request ") == 1 and second_page.contains(last)
    }
  })
}

test "the queue's second page doesn't say that the queue is empty when its own rows have gone" {
  with_server(() => {
    office = new_office()
    second_page = file_many(office, 101)
    expect post_button(office.lee, "reject", 101).status() == 303
    expect not office.lee.get(second_page).contains("No requests are waiting")
  })
}

test "as the queue drains from either end, each of its pages says that it's empty only when it is" {
  with_server(() => {
    office = new_office()
    second_page = file_many(office, 102)
    is_from_front = each(true, false)
    for decided in 1..=102 {
      number = if is_from_front { decided } else { 103 - decided }
      _ = created(post_button(office.lee, "reject", number))
      for path in ["/queue", second_page[..]] {
        expect office.lee.get(path).contains("No requests are waiting") == (decided == 102)
      }
    }
  })
}

test "each listing links to its second page, and only the queue's is kept up to date" {
  with_server(() => {
    office = new_office()
    _ = file_many(office, 101)
    var queue = open_tab(office.lee, "/queue"), history = open_tab(office.lee, "/history")
    _ = created(post_button(office.lee, "reject", 101))

    queue.follow("Later requests")
    expect queue.says("There are no later requests, but some are waiting earlier in the queue.")
    expect queue.page.one("script").attribute("src") == "/live.js"

    history.follow("Earlier requests")
    expect history.page.texts("td")[0] == "request 1" and history.page.all("script").is_empty()
  })
}
