// Read It Back: a message service in which an instruction is acknowledged by restating it.
//
// A text goes through words.stet and parser.stet to become statements. compare.stet sets those
// against an instruction's, and instruction.stet keeps who has confirmed what. changes.stet reads a
// director's amendment or change. messages.stet and missions.stet have the routes, and views.stet
// and refusals.stet have the replies. state.stet has the data, and access.stet says who may do
// what. The tests that run the whole server are in scenes/.
//
// What must never happen, and what stops it:
// - Someone joins without the join code: the claims in accounts.stet, the first one below, and the
//   `nobody` lines in package.stet.
// - A readback passes that doesn't match: the claims on `compare.findings` and
//   `Instruction.read_back`, and the proof in verdicts.stet.
// - A cancelled clause is confirmed as a live one, or the reverse: the claims on
//   `Instruction.read_back`.
// - A right readback costs someone their agreement, or a confirmation outlasts anything wrong or
//   unreadable that they say: the claims on `Instruction.read_back`, and the proof in
//   verdicts.stet.
// - Courtesies alone give or take a confirmation: the `proved require` and a claim on
//   `Instruction.read_back`, and the proof in verdicts.stet.
// - A finding is false, or a difference has none: the claims on `compare.findings`, in the terms of
//   accuracy.stet.
// - A number, a conversion or a time is wrong or rounded: the claims in units.stet, quantities.stet
//   and times.stet.
// - A director posts a time that has passed, or times that no moment fits: the `proved require`s on
//   `Instruction.new`, `amend` and `apply`.
// - An alias doesn't find its spacecraft, or two spacecraft share one: the claims in fleet.stet.
// - A word is skipped: the claims on `words.split_clauses` and `parser.parse`, and
//   `grammar.no_unknown_word_is_read`.
// - Someone counts as agreeing without a passing readback, or to a clause that has since changed:
//   `State.rules`, and the claims on `Instruction.amend` and `apply`.
// - A clause is lost, or changes after it was cancelled: `State.rules`.
// - Part of a change is made: the claims on `changes.read` and `Instruction.apply`. It's saved in
//   one row, and scenes/changes.tests races it and crashes the server.
// - Someone reads back for another, or an operator directs: `State.rules`.
// - Someone sees another mission's rows: the claims in access.stet, and the second one below.
// - Someone who is dismissed or demoted gets a stored reply by retrying: missions.stet withholds
//   those, and scenes/retries.tests tries it.
// - An operator learns of another's readback: the proofs in privacy.stet, and a search in
//   scenes/access.tests.
// - An outstanding list leaves out an instruction that someone still has to read back: the claims
//   on `access.outstanding`, and the tests of its pages in scenes/lists.tests.
// - An accepted write is lost: the store saves it before the reply, and scenes/retries.tests
//   crashes the server.

import cores
import settings
import system
import server/auth
import server/config
import server/http
import server/members
import server/private_rows
import server/saved_state
import ./access
import ./accounts
import ./glossary
import ./instruction
import ./messages
import ./missions
import ./privacy
import ./state { database }
import ./verdicts

// No account is made except by the route that asks for the join code.
claim never uses members.sign_up_and_log_in except [accounts.join]

// A saved row can only be read for a member of its mission's crew, or by the rules.
claim never uses private_rows.read_as except [
  access.viewer_for,
  access.writer_for,
  state.State.rules,
]

// No route gives or takes a confirmation except by judging and saving a readback.
claim never uses instruction.Instruction.read_back except [messages.save_readback]

fn add_routes(edit router: http.Router<Text>) {
  glossary.add_routes(edit router)
  add_data_routes(edit router)
}

// A route that reads or changes saved data goes here, to be searched for leaks.
fn add_data_routes(edit router: http.Router<Text>) {
  accounts.add_routes(edit router)
  missions.add_routes(edit router)
  messages.add_routes(edit router)
  router.health("/healthz", () => true)
}

fn sign_in(request: http.SignInRequest) -> auth.SignIn<Text> {
  members.identify_caller(request, database.members())
}

fn main() {
  system.private_file_modes()  // so that this machine's other users can't read what it saves
  host = settings.host("HOST") else "127.0.0.1"
  port = settings.port("PORT") else 8080

  // The longest readback fits in a body, even if JSON escapes every byte of it.
  http_config = http.Config { max_body: 200_000, logged_params: ["mission", "id"] }

  // Check the settings first, since opening the data may upgrade it, and that can't be undone.
  http_config.validate(host)
  join_code = accounts.read_join_code()
  with saved_state.Store = database.open(), settings.Given = settings.give(join_code) {
    cores.each(config.core_count(port), _ => {
      http.serve(
        host,
        port,
        http_config,
        sign_in,
        http.coded_errors,
        add_routes,
        store: database.upkeep(),
      )
    })
  }
}
