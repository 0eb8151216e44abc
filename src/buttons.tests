// A request's buttons, on a page that was left open while the desk was restored.
import server/scenarios { BodyType, read_file_bytes, send_sigterm, start, write_file }
import ./browser { Tab }
import ./by_hand { add_technician, lead_in_building, request_join }
import ./scenes { log_in, with_server }

with scenarios

type Backup = List<(Text, List<u8>)>

fn back_up() -> Backup {
  send_sigterm()
  backup = ["0", "1", "end"].map(it => {
    path = "data/state.{it}"
    (path, read_file_bytes(path) else panic("a stopped desk has this file"))
  })

  start([])
  backup
}

fn restore(backup: Backup) {
  send_sigterm()
  for (path, contents) in backup { write_file(path, contents) }
  start([])
}

fn buttons_on(tab: Tab) -> List<Text> { tab.page.one("main").texts("button") }

fn record_of(viewer: Tab) -> Text {
  var tab = copy viewer
  tab.visit("/requests/1")
  tab.page.words()
}

test "no button on a page acts on another request that has taken its number" {
  with_server(() => {
    var lee = lead_in_building()
    ann = add_technician(edit lee, "ann")
    backup = back_up()
    request_join(edit lee, "North / Desks / 1", "North / Switch", "1")
    restore(backup)

    // The new request may be the old one over again, or someone else's, and may be closed already.
    var filer = if each(true, false) { copy lee } else { ann }
    request_join(edit filer, "North / Desks / {each(1, 2)}", "North / Switch", "1")
    var fresh = copy lee
    fresh.visit("/requests/1")
    match each("pending", "decided", "withdrawn") {
      "decided" => fresh.press(each("Approve", "Reject"))
      "withdrawn" => filer.press("Withdraw")
      else => {}
    }

    before = record_of(lee)
    expect buttons_on(lee).size >= 3
    for button in buttons_on(lee) {
      var stale = copy lee
      stale.press(button)
      expect stale.reply.status() == 409 and stale.says("That page is out of date")
      expect record_of(lee) == before
    }
  })
}

test "every button works, and can be pressed twice, after a restore that keeps its request" {
  with_server(() => {
    var lee = lead_in_building()
    request_join(edit lee, "North / Desks / 1", "North / Switch", "1")
    backup = back_up()
    (button, status) =
      each(("Approve", "Approved and applied"), ("Reject", "Rejected"), ("Withdraw", "Withdrawn"))
    var elsewhere = copy lee
    elsewhere.press("Reject")
    restore(backup)

    for _ in 1..=2 {
      var tab = copy lee
      tab.press(button)
      expect tab.heading() == "Request 1" and tab.page.texts("dd")[0] == status
    }
  })
}

test "a call with no fields acts on the number, whatever its content type" {
  with_server(() => {
    var lee = lead_in_building()
    request_join(edit lee, "North / Desks / 1", "North / Switch", "1")
    address = "/requests/1/{each("approve", "reject", "withdraw")}"
    expect log_in("lee").post(address, "shown=", :form).status() == 409

    (body, kind) = each(("", BodyType.form), ("", BodyType.json), (`{}`, BodyType.json))
    expect log_in("lee").post(address, body, kind).status() == 303
    expect not record_of(lee).contains("Pending")
  })
}
