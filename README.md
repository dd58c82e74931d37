# Read It Back

Read It Back is an HTTP message service for satellite operators. Clicking a button doesn't show that an
operator understood the flight director, so here each recipient acknowledges an instruction by typing it
back in their own order. The service reads both texts, allowing for listed synonyms, equivalent units and
relative times. It then shows the director who agreed, who left something out, and exactly where anyone's
version differs.

## Try it

You need `stet`, `curl` and `python3`. Run this in the project's folder, to build the service and start it
with no data. Its log goes to tmp/log, and the last line prints `ok` once it is ready.

```sh
stet build
export JOIN_CODE=$(python3 -c "import secrets; print(secrets.token_hex(16))")
DATA=$(mktemp -d) tmp/main > tmp/log 2>&1 &
curl -s --retry 10 --retry-connrefused 127.0.0.1:8080/healthz; echo
```

Then run this in the same shell. Dana founds a mission and sends Ann an instruction, which Ann reads back.

```sh
api() { curl -s -X "$2" "127.0.0.1:8080$3" -H "Authorization: Bearer $1" --json "$4"; echo; }
field() { python3 -c "import json, sys; print(json.load(sys.stdin)['$1'])"; }
join() { curl -s 127.0.0.1:8080/join -d "name=$1&password=a+long+password&code=$JOIN_CODE" | field token; }

dana=$(join dana); ann=$(join ann)
mission=/missions/$(api $dana POST /missions '{"name":"Polar"}' | field id)
api $dana PUT $mission/crew/ann '{"role":"operator"}'
api $dana POST $mission/spacecraft '{"name":"Aurora","aliases":["AU-1"]}'
order=$mission/instructions/$(api $dana POST $mission/instructions '{"recipients":["ann"],
  "text":"Burn Aurora 2.5 m/s in 30 min; do not transmit on Aurora for 10 min"}' | field id)

# Ann says the same in other words and units, so her status is "agreed".
api $ann POST $order/readbacks '{"text":"No broadcast on AU-1 for 600 s. At T+30 min thrust AU-1 by 9 km/h."}'

# Dana amends a clause. Ann has to read back just that one, and she gets it wrong.
api $dana PUT $order/clauses/2 '{"text":"Do not transmit on Aurora for 20 min"}'
api $ann POST $order/readbacks '{"text":"Aurora must not transmit for 20 s"}'
api $dana GET $order
```

The last reply gives Ann the status `differs`, with this finding. Its offsets count bytes of her text.

```json
{"kind":"different","clause":2,"about":"duration","expected":"for 20 min","heard":"for 20 s",
 "at":{"words":"for 20 s","start":25,"end":33}}
```

Stop the service with `kill $!`.

## Writing an instruction

An instruction is one or more clauses, in a restricted wording. `GET /vocabulary` lists its words and units.
A director's text that can't be read gets 422, with each problem and its place.

Clauses end with a semicolon, a period or a line break. Each has one spacecraft, one action, and any
quantities and times. Clauses and their parts may come in any order, so use times to give a sequence.

- **A prohibition** (`do not`, `never`, `must not`, `no`) comes just before its action.
- **A quantity** is a decimal and a unit: `by 5 deg` (an amount), `to 20 °C` (a level), `at 2.2 GHz` (a
  rate) or `for 1 h 30 min`. A bound such as `at most` may come before the number. Case matters only
  in a unit's symbol, so `MB` isn't `Mb`. Only a duration can have parts, so write `45.5 deg` and not
  `45 deg 30 arcmin`.
- **A time** is in UTC, after `at`, `by`, `before`, `after`, `not before`, `from` or `until`. Write
  `14:00` (today), `14:00 tomorrow`, `2027-03-01T14:00Z`, `in 20 min` (from the minute you send it) or
  `T+20 min` (from the minute the instruction was first posted).

**A director can't give a time before the current minute.** The post, amendment or change gets 422, with
a problem whose `reason` is `time_has_passed`. Only a start (`from`, `after`, `not before` and their
synonyms) may have passed, since a window may be open already, and then a clock time has to name its
day, as in `from 08:00 today`. Readbacks, and clauses that aren't being amended, aren't refused for
this.

**Some moment has to fit all of a clause's times,** or the post, amendment or change gets 422 with
`ends_before_start`. `At`, `by`, `from` and `not before` include their own moment, while `after`,
`before` and `until` don't, and the same goes for their synonyms. So for a night, write `after 23:00
today before 03:00 tomorrow`.

**Prefer a clock time or `T+` to `in`.** `In 30 min` counts from each sender's own minute. An operator
who repeats it five minutes late would act five minutes late, so their readback differs.

**Give dates near midnight.** `Today` and `tomorrow` count from each sender's own day. If `at 00:10
tomorrow` is posted at 23:58 and repeated word for word at 00:01, the readback differs by a day.

An instruction has up to 8,000 bytes, 50 clauses and 100 recipients, and a readback up to 32,000 bytes
and 50 clauses. A line's number, as in `1. slew Aurora`, counts as a clause. A readback that has more
fails with `too_many_clauses`. What follows its 51st clause isn't read, so the director isn't told that
any whole clause is `missing`.

## Reading it back

A readback uses the same wording. One that passes *confirms* the clauses, and a recipient who has confirmed
them all has *agreed* to the instruction. Until then, the clauses that they haven't confirmed are *due*. A
readback that fails has *findings*, which say what's wrong. The director sees one of these statuses for
each recipient.

| Status | The recipient |
|-|-|
| `waiting` | hasn't answered |
| `agreed` | has confirmed every clause as it now stands |
| `amended` | had agreed, and now has to read back the `unconfirmed_clauses` |
| `differs` | said something else, added something, or dropped a prohibition or a cancellation |
| `unrecognized` | used wording that couldn't be read |
| `incomplete` | left out a clause, a quantity or a time |

- A partly right readback confirms nothing.
- **A readback that fails makes every clause due,** even those that you had confirmed, since which clause
  you meant is a guess. Two kinds take no confirmation away: one whose only findings are whole clauses
  that are `missing`, and one that has no clause.
- Once you have agreed, you may restate just some of the clauses, so a right readback passes a second
  time. If anything else is wrong with it, you lose your agreement and owe every clause.
- Once you have agreed, a text with no clause (it's blank, or only courtesies such as `roger`) gets 422,
  with a problem whose `reason` is `no_clauses`. It isn't saved or counted as an attempt. From anyone
  else it's saved, and is `unrecognized`.
- A pasted copy passes, since the service can't tell pasting from typing.

## Changing the plan

A director can amend one clause with `PUT`, as Dana did above. They can also send a *change*, which
cancels, amends and adds clauses in one step.

```json
{"cancel": [1], "amend": [{"clause": 2, "text": "reboot Aurora at 14:00"}], "add": "image Aurora in 5 min"}
```

A change is made whole or not at all, and its reply is the instruction's summary. Every recipient then
has to read back each clause that it touched, and keeps their other confirmations.

- `cancel` calls clauses off for good, even if their times have passed. Each keeps its number and text,
  gains `cancelled_by` and `cancelled_at`, and reads as `cancel Aurora: burn by 1 m/s`. Once all of them
  are cancelled, the instruction has `is_cancelled`.
- `amend` rewords clauses, and `add` has one or more new ones, which are numbered on from the last.

**To have an old order read back as off, cancel it and add the new one.** An amendment doesn't ask for
that. It replaces the old wording, and recipients read back only the new.

**A director who is a recipient can amend their own order,** and then agree to it. The instruction keeps
its first `author`, and only its own page shows who wrote each clause.

**To read a cancellation back,** restate the whole clause with `cancel` or `scrub` as one more part, as
in `Aurora, scrub burn 1 m/s`. Dropping or adding that word gets a finding about `cancellation`.
Cancelling isn't forbidding: `do not burn` doesn't confirm a cancelled burn, and a cancelled prohibition
is `cancel do not burn`. The word is unrecognized alone, twice in a clause, or in `do not cancel`.

A change gets the first of these refusals that applies.

| Refusal | When |
|-|-|
| 400 `bad_request` | There's nothing to change, or a clause is named twice |
| 404 | A number isn't one of the clauses before the change |
| 409 `already_cancelled` | A clause that it names is cancelled, or the whole instruction is. An amendment gets this too |
| 422 | A text is refused. A problem in an `amend` text has its `clause`. On any route, a director's text with `cancel` or `scrub` gets the reason `cancel_in_text` |
| 409 `repeated_clause` | Two clauses would say the same, whether cancelled or not |
| 409 `conflict` | There would be over 50 clauses or 8,000 bytes, counting cancelled ones |

## What's still outstanding

`GET /missions/:m/instructions?outstanding=true` leaves out the instructions that have been agreed, so that
an old one which has been changed isn't buried.

- **A director** gets each instruction that has a recipient who isn't `agreed`, even a dismissed one. If
  the first page is empty, every recipient has agreed to every instruction as it now stands.
- **An operator** gets each one that they still have to read back. It leaves their list once they agree,
  whatever the others have done, since an operator may not learn of another's readback.

That goes for an instruction that's cancelled, or whose times have passed. One comes back, in its old
place, if an amendment, a change or a failed readback takes an agreement away. To see those that came
back while you were paging, start again from the first page.

The summaries, their order, `limit`, `from` and `next` are those of the whole list. Every page but the
last is full, and a `next` still works after its page's instructions have been agreed. With
`outstanding=false` you get the whole list, and any other value gets 400 `bad_request`.

## Routes

| Route | Who | Body, or what it returns |
|-|-|-|
| `POST /join` | anyone with the code | `{name, password, code}`. It logs you in too. A missing or wrong code gets 403 `bad_code` |
| `POST /login` | anyone | `{name, password}`. The reply has a bearer `token`, which `POST /logout` ends |
| `GET /vocabulary` | anyone | Every action, synonym and unit |
| `POST /missions` | a member | `{name}`. The founder becomes its director |
| `GET /missions` | a member | Their missions |
| `GET /missions/:m` | its crew | The crew and the spacecraft |
| `PUT`, `DELETE /missions/:m/crew/:name` | a director | `{role}`, which is `director` or `operator` |
| `POST /missions/:m/spacecraft` | a director | `{name, aliases}` |
| `POST /missions/:m/instructions` | a director | `{text, recipients}` |
| `GET /missions/:m/instructions` | its crew | Summaries, newest first. With `outstanding=true`, just those that are outstanding |
| `GET /missions/:m/instructions/:id` | a director or recipient | The clauses, and each recipient's status and latest readback |
| `POST …/:id/readbacks` | a recipient | `{text}`. It's saved with 201 whether it passes or not, so look at `status`. Once you've agreed, one with no clause gets 422 |
| `PUT …/:id/clauses/:number` | a director | `{text}`, which replaces that one clause |
| `POST …/:id/changes` | a director | Any of `{cancel, amend, add}`, which are made in one step |

An operator sees only the instructions that were sent to them, and only their own answers. Lists take
`limit`, and `from` with the last page's `next`.

To retry a write without doing it twice, send it with the same `Idempotency-Key` header each time. **That's
safe for only a day.** After that, a retried post makes a second instruction.

## Running it for a team

The service listens on `HOST`:`PORT` (127.0.0.1:8080), and keeps its data in the folder `DATA` (data/).

Joining takes the code in `JOIN_CODE`, which should be hard to guess. If that's absent or empty, nobody
can join, and if it has 1 to 15 bytes, the service doesn't start. Members log in without it, so you can
change it at any restart. No route lists or removes accounts.

**Members are trusted,** so give the code only to your own people. The quotas don't stop a member from
filling the service's memory with instructions, and any member can found a mission and put others on
its crew without asking them.

### Data from an earlier build

- Take a backup before you upgrade. Data from before clauses could be cancelled opens with nothing
  cancelled, but an earlier build won't open it after that.
- Accounts from before there was a join code stay members.
- A saved clause whose times no moment fits can still be read back, amended or cancelled.
- A spacecraft that was called `Cancel` or `Scrub` before those words were in the vocabulary keeps that
  name or alias. In its mission the word means the spacecraft, and operators cancel with the other one. A
  mission that has used both words as names can't read a cancellation back.

## What's proved, and what's only tested

`stet prove --thorough` proves these for every input.

- **Nothing passes unread or rounded.** A text that's accepted has no unknown word, and is taken to mean
  all that its words say and no more. Numbers, times and unit conversions are exact.
- **A readback passes exactly when it should.** The service has to find no problem in its wording, and it
  has to restate every clause that its writer hasn't confirmed, and say nothing else. Restating means the
  same spacecraft, action, prohibition, cancellation, quantities and times.
- **A slip isn't forgotten.** A readback that fails confirms nothing. Anything wrong or unreadable takes
  back all of its writer's confirmations. Restating clauses rightly and once each, or saying no clause at
  all, takes back none.
- **The findings are true.** Unless a readback has too many clauses, there's one for each clause in it that's
  wrong or unreadable, and for each that was due and wasn't restated.
- **An accepted amendment or change does all that was asked, and nothing else.** Afterwards nobody has
  confirmed a clause that it touched. Some moment fits the times of every new clause, and only a start may
  have passed. That the result is then saved is only tested.
- **Nobody acts for another.** Only a mission's director posts or changes its instructions, crew or
  spacecraft. Only a recipient's own passing readback confirms a clause for them. An instruction never
  loses a clause, and a cancelled clause is never reworded or revived.
- **Readbacks are private.** Only a mission's crew can read its data, and only a director or a recipient
  can look an instruction up. Another member's readback makes no difference to the data from which an
  operator's pages for an instruction are made, or to which instructions are outstanding for them.
- **The right instructions count as outstanding.** That the list's pages show them all is only tested.
- **Adding a spacecraft never makes two share a name or an alias.**
- **Nobody joins until a code has matched.** That it's the request's code which is compared with
  `JOIN_CODE` is only tested, and so is keeping the code out of the data, the log and the replies.

The proofs take the lists of words and units as given, and trust the libraries for the calendar, signing in
and storage. They don't say which reading is taken where there are two, as when `tomorrow` stands between
two times, or what happens to a request that panics or runs out of time. The quotas, an instruction's size
and a mission's need for a director aren't proved, but are checked on every write.

Everything else is only tested, by `stet test --thorough --scripts`. That includes these.

- Good wording is accepted, a text is cut into clauses at the right places, and each synonym means what it
  should. Only a text that's blank or all courtesies is taken to have no clause.
- A bad text or change gets the right refusal, which points to the right words.
- Each route passes on the request's own values, and words its reply rightly. No other reply tells an
  operator of someone else's readback.
- Accepted writes survive crashes, power cuts and races, which never leave part of a change. A retry isn't
  done twice.
