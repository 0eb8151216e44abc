// The desk that most scenes begin with.
import server/scenarios { Reply, TestClient }
import ./scenes {
  add_closet, add_panel, add_person, created, log_in, new_hire, post_button, post_move,
}

// lee is a lead, and tam and uma are technicians. The rest are addresses. The closet IDF-2 has the
// panels PP-1, SW1 and SW2, and MDF has Core. Each has 2 rows and 24 columns, and no cables.
pub data Office {
  lee: TestClient,
  tam: TestClient,
  uma: TestClient,
  idf: Text,
  mdf: Text,
  pp1: Text,
  sw1: Text,
  sw2: Text,
  core: Text,
}

pub fn new_office() -> Office {
  lee = log_in("lee")
  (idf, mdf) = (add_closet(lee, "IDF-2"), add_closet(lee, "MDF"))
  Office {
    tam: add_person(lee, "tam"),
    uma: add_person(lee, "uma"),
    pp1: add_panel(lee, idf, "PP-1"),
    sw1: add_panel(lee, idf, "SW1"),
    sw2: add_panel(lee, idf, "SW2"),
    core: add_panel(lee, mdf, "Core"),
    lee,
    idf,
    mdf,
  }
}

// Asks to join a port of PP-1 to one of SW1, or to pull the cable between them.
pub fn Office.ask(
  self,
  by: TestClient,
  action: Str,
  port: Int,
  far_port: Int,
  why: Str = new_hire,
) -> Reply {
  post_move(by, action, (@pp1, port), (@sw1, far_port), why)
}

// Posts IDF-2's form for several moves. " / " separates the lines here.
pub fn Office.send(
  self,
  by: TestClient,
  lines: Str,
  why: Str = "ticket=T-9&reason=a+move",
) -> Reply {
  by.post("{@idf}/moves", "moves={lines.replace(" / ", "\r\n").percent_encode()}&{why}", :form)
}

// Has lee approve the request that this reply has just filed.
pub fn Office.approve(self, filing: Reply) {
  _ = created(@lee.post("{created(filing)}/approve", "", :form))
}

// Has tam's requests 3 and 4 swap two cables' switch ports, and approves the first of those. That
// changes the ports of request 4.
pub fn Office.begin_swap(self) {
  for n in [1, 2] { @approve(@ask(@tam, "join", n, n)) }
  for n in [1, 2] { _ = created(@ask(@tam, "join", n, 3 - n)) }
  _ = created(post_button(@lee, "approve", 3))
}
