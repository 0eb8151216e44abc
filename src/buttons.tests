// Approve, Reject and Withdraw, including on a page that was left open while the desk was restored.
import tasks
import server/scenarios {
  BodyType, anonymous, read_file_bytes, send_sigterm, start, wait, write_file,
}
import ./browser { Tab }
import ./by_hand { add_technician, lead_in_building, patch_in, request_join }
import ./office { new_office }
import ./reading { cables_in, is_conflict, ports_in_use, refusal_in, shades_of }
import ./scenes { add_person, created, log_in, new_desk, post_button, with_server }

with scenarios

test "Approve applies a request, and Reject moves no cable and frees its ports" {
  with_server(() => {
    var tab = lead_in_building()
    request_join(edit tab, "North / Desks / 5", "South / Switch", "7")
    tab.press("Reject")
    expect tab.heading() == "Request 1" and tab.page.texts("dd")[0] == "Rejected"
    expect ports_in_use(edit tab, "North / Desks").is_empty()
    expect ports_in_use(edit tab, "South / Switch").is_empty()

    patch_in(edit tab, "North / Desks / 5", "South / Switch", "7")
    expect tab.heading() == "Request 2"
    expect ports_in_use(edit tab, "North / Desks") == ["Port 5: cabled to South / Switch / port 7"]
    expect ports_in_use(edit tab, "South / Switch") == ["Port 7: cabled to North / Desks / port 5"]
  })
}

test "a technician files requests, and only a lead decides them" {
  with_server(() => {
    office = new_office()
    page = office.tam.get(created(office.ask(office.tam, "join", 1, 1)))
    expect page.contains("tam, 2027-03-01") and not page.contains("/approve")
    expect post_button(office.tam, "approve", 1).status() == 403
    expect post_button(office.tam, "reject", 1).status() == 403
    expect post_button(add_person(office.lee, "max", is_lead: true), "approve", 1).status() == 303
    expect office.tam.get("/requests/1").contains("Decided by max")
  })
}

test "another site's form can't approve or withdraw a request" {
  with_server(() => {
    office = new_office()
    _ = created(office.ask(office.lee, "join", 1, 1))
    var browser = anonymous().with_cookies()
    expect browser.post("/login", "name=lee&password=lee+password").status() == 200
    expect browser.post_cross_site("/requests/1/approve", "").status() == 403
    expect browser.post_cross_site("/requests/1/withdraw", "").status() == 403
    expect browser.post("/requests/1/approve", "").contains("Approved and applied")
  })
}

test "when a request is approved and rejected at once, only one decision counts" {
  with_server(() => {
    office = new_office()
    _ = created(office.ask(office.lee, "join", 1, 1))
    verbs = ["approve", "reject"]
    statuses = simulate(
      only: [],
      () => tasks.map_index(2, i => post_button(office.lee, verbs[i], 1).status()),
    )
    expect statuses.sorted() == [303, 409]
    expect office.lee.get("{office.pp1}/ports/1").contains("Cabled to") == (statuses[0] == 303)
  })
}

test "whatever fails, an approval is saved whole or not at all" {
  with_server(() => {
    office = new_office()
    _ = created(office.ask(office.lee, "join", 1, 1))
    reply = simulate(() => post_button(office.lee, "approve", 1))

    is_applied = office.lee.get("/requests/1").contains("Approved and applied")
    if reply.end is :status(303) { expect is_applied }
    for panel in [office.pp1, office.sw1] {
      page = office.lee.get("{panel}/ports/1")
      expect page.contains("Cabled to") == is_applied and page.contains("claimed by") != is_applied
    }
  })
}

test "only its filer has a Withdraw button, and a withdrawn request stays in the history" {
  with_server(() => {
    var lee = lead_in_building()
    var ann = add_technician(edit lee, "ann")
    request_join(edit lee, "North / Desks / 1", "North / Switch", "5")
    expect lee.page.texts("button") == ["Sign out", "Approve", "Reject", "Withdraw"]
    ann.visit("/requests/1")
    expect ann.page.texts("button") == ["Sign out"]

    request_join(edit ann, "North / Desks / 2", "North / Switch", "6")
    expect ann.page.texts("button") == ["Sign out", "Withdraw"]
    lee.visit("/requests/2")
    expect lee.page.texts("button") == ["Sign out", "Approve", "Reject"]

    wait(5m)
    ann.press("Withdraw")
    expect ann.heading() == "Request 2" and ann.page.texts("dd")[0] == "Withdrawn"
    expect ann.says("Withdrawn by ann, 2027-03-01 09:05 UTC.") and not ann.says("Decided by")
    expect ann.page.texts("button") == ["Sign out"]
    lee.press("Reject")
    expect lee.says("That request was withdrawn.")

    ann.follow("Queue")
    expect ann.page.all("tr")[1..].map(row => copy row.texts("td")[0]) == ["request 1"]
    ann.follow("History")
    expect ann.page.all("tr")[1..].map(row => copy row.texts("td")[4]) == ["Withdrawn", "Pending"]
  })
}

test "only its filer withdraws a request, which frees its ports and leaves the rest of the queue" {
  with_server(() => {
    office = new_office()
    _ = created(office.ask(office.tam, "join", 1, 5, new_desk))
    _ = created(office.ask(office.uma, "join", 2, 6))
    expect office.tam.get("/requests/1").contains("Withdraw")
    for other in [copy office.uma, copy office.lee] {
      expect not other.get("/requests/1").contains("Withdraw")
      refusal = post_button(other, "withdraw", 1)
      expect refusal.status() == 403 and refusal.contains("Only the person who filed")
    }

    changes = office.uma.stream("/changes")
    expect changes.read_for(2s).size == 1
    for events in [1, 0] {
      expect created(post_button(office.tam, "withdraw", 1)) == "/requests/1"
      expect changes.read_for(2s).size == events
    }

    expect office.tam.get("/requests/1").contains("Withdrawn by tam")
    expect shades_of(office.uma, office.pp1)[0][..2] == ["free", "claimed"]
    expect shades_of(office.uma, office.sw1)[0][4..6] == ["free", "claimed"]
    for verb in ["approve", "reject"] {
      expect is_conflict(post_button(office.lee, verb, 1), "was withdrawn")
    }

    expect post_button(office.uma, "withdraw", 1).status() == 403
    expect post_button(office.lee, "withdraw", 1).status() == 403

    _ = created(post_button(office.lee, "approve", 2))
    expect office.lee.get("/requests/2").contains("Approved and applied")
    expect cables_in(office.lee, "IDF-2") == ["PP-1 2 to SW1 6 by 2 T-7"]
  })
}

test "a withdrawn request can be filed again, and a decided one can't be withdrawn" {
  with_server(() => {
    office = new_office()
    _ = created(office.ask(office.tam, "join", 1, 5, new_desk))
    _ = created(post_button(office.tam, "withdraw", 1))
    expect created(office.ask(office.tam, "join", 1, 5, new_desk)) == "/requests/2"
    expect office.tam.get("/requests/1").contains("<dd>Withdrawn</dd>")

    _ = created(post_button(office.lee, each("approve", "reject"), 2))
    expect is_conflict(post_button(office.tam, "withdraw", 2), "already been decided")
    expect post_button(office.uma, "withdraw", 2).status() == 403
    expect post_button(office.tam, "withdraw", 3).status() == 404
  })
}

test "a request whose ports have changed can be withdrawn" {
  with_server(() => {
    office = new_office()
    office.begin_swap()
    expect created(post_button(office.tam, "withdraw", 4)) == "/requests/4"
    expect office.tam.get("/requests/4").contains("<dd>Withdrawn</dd>")
    expect cables_in(office.lee, "IDF-2") == ["PP-1 1 to SW1 2 by 3 T-7"]
  })
}

test "when a request is withdrawn and decided at once, just one takes effect" {
  with_server(() => {
    office = new_office()
    _ = created(office.ask(office.tam, "join", 1, 5))
    (verb, outcome) = each(("approve", "Approved and applied"), ("reject", "Rejected"))
    (people, verbs) = ([copy office.tam, copy office.lee], ["withdraw", verb])
    statuses = simulate(
      only: [],
      () => tasks.map_index(2, i => post_button(people[i], verbs[i], 1).status()),
    )
    expect statuses.sorted() == [303, 409]

    status = if statuses[0] == 303 { "Withdrawn" } else { outcome }
    expect office.lee.get("/requests/1").contains("<dd>{status}</dd>")
    expect cables_in(office.lee, "IDF-2").size
      == if status == "Approved and applied" { 1 } else { 0 }
  })
}

type Backup = List<(Text, List<u8>)>

fn back_up() -> Backup {
  send_sigterm()
  backup = ["0", "1", "end"].map(it => {
    path = "data/state.{it}"
    (path, read_file_bytes(path) else panic("a stopped desk has this file"))
  })

  start([])
  backup
}

fn restore(backup: Backup) {
  send_sigterm()
  for (path, contents) in backup { write_file(path, contents) }
  start([])
}

fn buttons_on(tab: Tab) -> List<Text> { tab.page.one("main").texts("button") }

fn record_of(viewer: Tab) -> Text {
  var tab = copy viewer
  tab.visit("/requests/1")
  tab.page.words()
}

test "no button on a page acts on another request that has taken its number" {
  with_server(() => {
    var lee = lead_in_building()
    ann = add_technician(edit lee, "ann")
    backup = back_up()
    request_join(edit lee, "North / Desks / 1", "North / Switch", "1")
    restore(backup)

    // The new request may be the old one over again, or someone else's, and may be closed already.
    var filer = if each(true, false) { copy lee } else { ann }
    request_join(edit filer, "North / Desks / {each(1, 2)}", "North / Switch", "1")
    var fresh = copy lee
    fresh.visit("/requests/1")
    match each("pending", "decided", "withdrawn") {
      "decided" => fresh.press(each("Approve", "Reject"))
      "withdrawn" => filer.press("Withdraw")
      else => {}
    }

    before = record_of(lee)
    expect buttons_on(lee).size >= 3
    for button in buttons_on(lee) {
      var stale = copy lee
      stale.press(button)
      expect stale.reply.status() == 409 and stale.says("That page is out of date")
      expect record_of(lee) == before
    }
  })
}

test "every button works, and can be pressed twice, after a restore that keeps its request" {
  with_server(() => {
    var lee = lead_in_building()
    request_join(edit lee, "North / Desks / 1", "North / Switch", "1")
    backup = back_up()
    (button, status) =
      each(("Approve", "Approved and applied"), ("Reject", "Rejected"), ("Withdraw", "Withdrawn"))
    var elsewhere = copy lee
    elsewhere.press("Reject")
    restore(backup)

    for _ in 1..=2 {
      var tab = copy lee
      tab.press(button)
      expect tab.heading() == "Request 1" and tab.page.texts("dd")[0] == status
    }
  })
}

test "a call with no fields acts on the number, whatever its content type" {
  with_server(() => {
    var lee = lead_in_building()
    request_join(edit lee, "North / Desks / 1", "North / Switch", "1")
    address = "/requests/1/{each("approve", "reject", "withdraw")}"
    expect log_in("lee").post(address, "shown=", :form).status() == 409

    (body, kind) = each(("", BodyType.form), ("", BodyType.json), (`{}`, BodyType.json))
    expect log_in("lee").post(address, body, kind).status() == 303
    expect not record_of(lee).contains("Pending")
  })
}

test "a button checks the caller's role, then the page, and then who filed the request" {
  with_server(() => {
    office = new_office()
    _ = created(office.ask(office.tam, "join", 1, 1))
    approval = office.tam.post("/requests/1/approve", "shown=x", :form)
    expect approval.status() == 403 and refusal_in(approval) == ["this isn't allowed"]

    expect post_button(office.lee, "withdraw", 1).status() == 403
    withdrawal = office.lee.post("/requests/1/withdraw", "shown=x", :form)
    expect is_conflict(withdrawal, "That page is out of date")
    expect office.lee.get("/requests/1").contains("<dd>Pending</dd>")
  })
}
