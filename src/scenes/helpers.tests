// What the scenes in this folder share. A scene runs the real server on a simulated network, disk
// and clock.
import json
import server/scenarios { Reply, TestClient, anonymous, as_user, checkpoint, move_clock }
import ../changes { Rewording }
import ../main
import ../samples

// Running the server

pub const join_code = "polar-night-shift-42"

pub fn with_server(scenario: fn()) {
  scenarios.run(main.main, settings: ["JOIN_CODE={join_code}"], scenario)
}

// The same without GET /vocabulary. The unchecked routes save what an earlier build could have.
pub fn with_data_routes(has_unchecked_routes: Bool = false, scenario: fn()) {
  scenarios.run(
    () => main.serve_data_routes(has_unchecked_routes) catch _ { 1 },
    settings: ["JOIN_CODE={join_code}"],
    scenario,
  )
}

pub fn set_clock(moment: Str) {
  move_clock(samples.moment(moment) - Moment.from_ms(checkpoint().at))
}

// Members

pub fn credentials(name: Str, code: Str? = none) -> Text {
  var body = json.object().put("name", name).put("password", "a long password")
  if code is some(sent) { body = body.put("code", sent) }
  body.finish()
}

pub fn join(name: Str, code: Str? = join_code) -> Reply {
  anonymous().post("/join", credentials(name, code))
}

pub fn log_in(name: Str) -> Reply { anonymous().post("/login", credentials(name)) }

pub fn sign_up(name: Str) -> TestClient {
  form = "name={name}&password={name}+password&code={join_code}"
  as_user(name).with_login(anonymous().post("/join", form, :form))
}

// Missions

// A mission that Dana directs, with Ann and Bo as its operators.
pub data Crew { path: Text, dana: TestClient, ann: TestClient, bo: TestClient }

pub fn found_mission() -> Crew {
  crew = gather_crew("")
  crew.register_fleet()
  crew
}

pub fn gather_crew(prefix: Str) -> Crew {
  dana = sign_up("{prefix}dana")
  path = "/missions/{dana.post("/missions", json.object().put("name", "{prefix}Polar").finish()).text_at("id")}"
  crew = Crew { path, dana, ann: sign_up("{prefix}ann"), bo: sign_up("{prefix}bo") }
  for name in ["ann", "bo"] {
    expect dana.put("{path}/crew/{prefix}{name}", `{"role":"operator"}`).status() == 200
  }

  crew
}

pub fn Crew.enlist(self, name: Str) -> TestClient {
  operator = sign_up(name)
  expect @dana.put("{@path}/crew/{name}", `{"role":"operator"}`).status() == 200
  operator
}

pub fn Crew.register_fleet(self) {
  @register([
    `{"name":"Aurora","aliases":["AU-1"]}`,
    `{"name":"Borealis","aliases":["BO-2","Bee"]}`,
    `{"name":"Cygnus"}`,
  ])
}

pub fn Crew.register(self, fleet: [Str]) {
  for spacecraft in fleet {
    expect @dana.post("{@path}/spacecraft", spacecraft).status() == 201
  }
}

// Instructions

pub const plan = "burn Aurora 2.5 m/s at 14:00; do not transmit Borealis for 10 min"
pub const burn_and_reboot = "burn Aurora 1 m/s; reboot Cygnus"
pub const silence = "do not transmit on Aurora"

pub fn Crew.send(self, text: Str, recipients: List<Text> = ["ann", "bo"]) -> Reply {
  @dana.post(
    "{@path}/instructions",
    json.object().put("text", text).put("recipients", recipients).finish(),
  )
}

// Returns the new instruction's path.
pub fn Crew.posted(self, text: Str, recipients: List<Text> = ["ann", "bo"]) -> Text {
  "{@path}/instructions/{@send(text, recipients).text_at("id")}"
}

// Posts an instruction that Ann agrees to, and returns its path.
pub fn Crew.agreed(self, text: Str) -> Text {
  path = @posted(text)
  expect read_back(@ann, path, text).text_at("status") == "agreed"
  path
}

pub fn read_back(client: TestClient, path: Str, text: Str) -> Reply {
  client.post("{path}/readbacks", json.object().put("text", text).finish())
}

pub fn amend(client: TestClient, path: Str, number: Int, text: Str) -> Reply {
  client.put("{path}/clauses/{number}", json.object().put("text", text).finish())
}

pub fn change(client: TestClient, path: Str, body: Str) -> Reply {
  client.post("{path}/changes", body)
}

pub fn amend_by_change(client: TestClient, path: Str, number: Int, text: Str) -> Reply {
  change(client, path, json.object().put("amend", [Rewording { clause: number, text }]).finish())
}

// Reading replies

pub fn refusal(reply: Reply) -> Text { "{reply.status()} {reply.text_at("error")}" }

// The reason for a 422 that has just one problem, and the words that it points to.
pub fn only_problem(reply: Reply) -> Text {
  expect reply.status() == 422 and reply.int_at("problems.size") == 1
  "{reply.text_at("problems.0.reason")}: {reply.text_at("problems.0.at.words")}"
}

// A readback's status, and the clause and subject of each finding.
pub fn verdict(reply: Reply) -> Text {
  var text = reply.text_at("status")
  for at in 0..reply.int_at("readback.findings.size") {
    finding = "readback.findings.{at}"
    text.add(", {reply.int_at("{finding}.clause")} {reply.text_at("{finding}.about")}")
  }

  text
}

// A recipient's status, and the clauses that they owe.
pub fn standing(reply: Reply, at: Str = "") -> Text {
  "{reply.text_at("{at}status")} {reply.json_at("{at}unconfirmed_clauses")}"
}

pub fn Crew.standing_of_ann(self, path: Str) -> Text { standing(@dana.get(path), "recipients.0.") }

// Reading lists

// The clauses of the newest instruction.
pub fn Crew.listed_clauses(self) -> Text {
  @dana.get("{@path}/instructions").json_at("instructions.0.clauses")
}

// The paths of the instructions on a page of a list.
pub fn Crew.paths_on(self, page: Reply) -> List<Text> {
  List.filled_by(
    page.int_at("instructions.size"),
    at => "{@path}/instructions/{page.text_at("instructions.{at}.id")}",
  )
}

pub fn Crew.outstanding_page(self, client: TestClient, paging: Str = "") -> Reply {
  client.get("{@path}/instructions?outstanding=true{paging}")
}

pub fn Crew.page_after(self, client: TestClient, page: Reply) -> Reply {
  @outstanding_page(client, "&limit=2&from={page.text_at("next")}")
}

// The whole of a list that fits on one page.
pub fn Crew.outstanding(self, client: TestClient) -> List<Text> {
  page = @outstanding_page(client)
  expect page.json_at("next") == "null"
  @paths_on(page)
}

// Dana's list, Ann's and Bo's.
pub fn Crew.outstanding_lists(self) -> List<List<Text>> {
  [@dana, @ann, @bo].map(client => @outstanding(client))
}
