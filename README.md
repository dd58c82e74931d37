# Read It Back

An HTTP message service for satellite operators. A flight director posts an instruction in a
restricted wording, and each recipient acknowledges it by typing it back in their own order. The
service parses both, and shows the director who agreed, who left something out, and exactly where
anyone's version differs.

## Running it

    stet build
    export JOIN_CODE=$(python3 -c "import secrets; print(secrets.token_hex(16))")
    tmp/main &

It listens on `HOST`:`PORT` (127.0.0.1:8080), and keeps its data in the folder `DATA` (data/).

Joining takes the code in `JOIN_CODE`, which should be hard to guess. If that's absent or empty, nobody
can join, and if it has 1 to 15 bytes, the service doesn't start. Members log in without it, so you can
change it at any restart. Accounts from before there was a join code stay members, and no route lists
or removes accounts.

Data from before clauses could be cancelled opens with nothing cancelled. An earlier build won't open it
after that, so take a backup before you upgrade.

**Members are trusted,** so give the code only to your own people. The quotas don't stop a member from
filling the service's memory with instructions, and any member can found a mission and put others on
its crew.

To try it, in the same shell:

```sh
api() { curl -s -X "$2" "127.0.0.1:8080$3" -H "Authorization: Bearer $1" ${4:+--json "$4"}; echo; }
field() { python3 -c "import json, sys; print(json.load(sys.stdin)['$1'])"; }
join() { curl -s 127.0.0.1:8080/join -d "name=$1&password=a+long+password&code=$JOIN_CODE" | field token; }

dana=$(join dana); ann=$(join ann)
mission=/missions/$(api $dana POST /missions '{"name":"Polar"}' | field id)
api $dana PUT $mission/crew/ann '{"role":"operator"}'
api $dana POST $mission/spacecraft '{"name":"Aurora","aliases":["AU-1"]}'
order=$mission/instructions/$(api $dana POST $mission/instructions '{"recipients":["ann"],
  "text":"Burn Aurora 2.5 m/s in 30 min; do not transmit on Aurora for 10 min"}' | field id)

# This passes.
api $ann POST $order/readbacks '{"text":"No broadcast on AU-1 for 600 s. At T+30 min thrust AU-1 by 9 km/h."}'

# After an amendment, Ann reads back just that clause, and gets it wrong.
api $dana PUT $order/clauses/2 '{"text":"Do not transmit on Aurora for 20 min"}'
api $ann POST $order/readbacks '{"text":"Aurora must not transmit for 20 s"}'
api $dana GET $order
```

The last reply gives Ann the status `differs`, with this finding. Its offsets count bytes of her text.

```json
{"kind":"different","clause":2,"about":"duration","expected":"for 20 min","heard":"for 20 s",
 "at":{"words":"for 20 s","start":25,"end":33}}
```

## Routes

| Route | Who | Body, or what it returns |
|-|-|-|
| `POST /join` | anyone with the code | `{name, password, code}`. It logs you in too. A missing or wrong code gets 403 `bad_code` |
| `POST /login` | anyone | `{name, password}`. The reply has a bearer `token`, which `POST /logout` ends |
| `GET /vocabulary` | anyone | Every action, synonym and unit |
| `POST /missions` | a member | `{name}`. The founder becomes its director |
| `GET /missions` | a member | Their missions |
| `GET /missions/:m` | its crew | The crew and the spacecraft |
| `PUT`, `DELETE /missions/:m/crew/:name` | a director | `{role}`, which is `director` or `operator` |
| `POST /missions/:m/spacecraft` | a director | `{name, aliases}` |
| `POST /missions/:m/instructions` | a director | `{text, recipients}` |
| `GET /missions/:m/instructions` | its crew | Summaries, newest first. With `outstanding=true`, just those that are outstanding |
| `GET /missions/:m/instructions/:id` | a director or recipient | The clauses, and each recipient's status and latest readback |
| `POST …/:id/readbacks` | a recipient | `{text}`. It's saved with 201 whether it passes or not, so look at `status`. Once you've agreed, one with no clause gets 422 |
| `PUT …/:id/clauses/:number` | a director | `{text}`, which replaces that one clause |
| `POST …/:id/changes` | a director | Any of `{cancel, amend, add}`, which are made in one step |

An operator sees only the instructions that were sent to them, and only their own answers. A
director's text that can't be read gets 422, with each problem and its place. Lists take `limit`, and
`from` with the last page's `next`. A write can be retried safely with an `Idempotency-Key` header.

| Status | The recipient |
|-|-|
| `waiting` | hasn't answered |
| `agreed` | has confirmed every clause as it now stands |
| `amended` | had agreed, and now has to read back the `unconfirmed_clauses` |
| `differs` | said something else, added something, or dropped a prohibition or a cancellation |
| `unrecognized` | used wording that couldn't be read |
| `incomplete` | left out a clause, a quantity or a time |

- A partly right readback confirms nothing.
- **A readback that fails makes every clause due,** even those that you had confirmed, since which clause
  you meant is a guess. Two kinds take no confirmation away: one whose only findings are whole clauses
  that are `missing`, and one that has no clause.
- Once you have agreed, you may restate just some of the clauses, so a right readback passes a second
  time. If anything else is wrong with it, you lose your agreement and owe every clause.
- Once you have agreed, a text with no clause (it's blank, or only courtesies such as `roger`) gets 422,
  with a problem whose `reason` is `no_clauses`. It isn't saved or counted as an attempt. From anyone
  else it's saved, and is `unrecognized`.
- A pasted copy passes, since the service can't tell pasting from typing.

## What's still outstanding

`GET /missions/:m/instructions?outstanding=true` leaves out the instructions that are agreed, so that an
old one which has been changed isn't buried.

- **A director** gets each instruction that has a recipient who isn't `agreed`, even a dismissed one. If
  the first page is empty, every recipient has agreed to every instruction as it now stands.
- **An operator** gets each one that they still have to read back. It leaves their list once they agree,
  whatever the others have done, since an operator may not learn of another's readback.

That goes for an instruction that's cancelled, or whose times have passed. One comes back, in its old
place, if an amendment, a change or a failed readback takes an agreement away. To see those that came
back while you were paging, start again from the first page.

The summaries, their order, `limit`, `from` and `next` are those of the whole list. Every page but the
last is full, and a `next` still works after its page's instructions have been agreed. With
`outstanding=false` you get the whole list, and any other value gets 400 `bad_request`.

## Changing the plan

```json
{"cancel": [1], "amend": [{"clause": 2, "text": "reboot Aurora at 14:00"}], "add": "image Aurora in 5 min"}
```

A change is made whole or not at all, and its reply is the instruction's summary. Every recipient then
has to read back each clause that it touched, and keeps their other confirmations.

- `cancel` calls clauses off for good, even if their times have passed. Each keeps its number and text,
  gains `cancelled_by` and `cancelled_at`, and reads as `cancel Aurora: burn by 1 m/s`. Once all of them
  are cancelled, the instruction has `is_cancelled`.
- `amend` rewords clauses, and `add` has one or more new ones, which are numbered on from the last.

**To read a cancellation back,** restate the whole clause with `cancel` or `scrub` as one more part, as
in `Aurora, scrub burn 1 m/s`. Dropping or adding that word gets a finding about `cancellation`.
Cancelling isn't forbidding: `do not burn` doesn't confirm a cancelled burn, and a cancelled prohibition
is `cancel do not burn`. The word is unrecognized alone, twice in a clause, or in `do not cancel`.

A spacecraft that was called `Cancel` or `Scrub` before those words were in the vocabulary keeps that
name or alias. In its mission the word means the spacecraft, and operators cancel with the other one. A
mission that has used both words as names can't read a cancellation back, and no route renames a
spacecraft.

A change gets the first of these refusals that applies.

| Refusal | When |
|-|-|
| 400 `bad_request` | There's nothing to change, or a clause is named twice |
| 404 | A number isn't one of the clauses before the change |
| 409 `already_cancelled` | A clause that it names is cancelled, or the whole instruction is. An amendment gets this too |
| 422 | A text is refused. A problem in an `amend` text has its `clause`. On any route, a director's text with `cancel` or `scrub` gets the reason `cancel_in_text` |
| 409 `repeated_clause` | Two clauses would say the same, whether cancelled or not |
| 409 `conflict` | There would be over 50 clauses or 8,000 bytes, counting cancelled ones |

## The wording

Clauses end with a semicolon, a period or a line break. Each has one spacecraft, one action, and any
quantities and times. Clauses and their parts may come in any order, so use times to give a sequence.

- **A prohibition** (`do not`, `never`, `must not`, `no`) comes just before its action.
- **A quantity** is a decimal and a unit: `by 5 deg` (an amount), `to 20 °C` (a level), `at 2.2 GHz` (a
  rate) or `for 1 h 30 min`. A bound such as `at most` may come before the number. Case matters only
  in a unit's symbol, so `MB` isn't `Mb`. Only a duration can have parts, so write `45.5 deg` and not
  `45 deg 30 arcmin`.
- **A time** is in UTC, after `at`, `by`, `before`, `after`, `not before`, `from` or `until`. Write
  `14:00` (today), `14:00 tomorrow`, `2027-03-01T14:00Z`, `in 20 min` (from the minute you send it) or
  `T+20 min` (from the minute the instruction was first posted).

**A director can't give a time before the current minute.** The post, amendment or change gets 422, with
a problem whose `reason` is `time_has_passed`. Only a start (`from`, `after`, `not before` and their
synonyms) may have passed, since a window may be open already, and then a clock time has to name its
day, as in `from 08:00 today`. Readbacks, and clauses that aren't being amended, aren't refused for
this.

**Some moment has to fit all of a clause's times,** or the post, amendment or change gets 422 with
`ends_before_start`. `At`, `by`, `from` and `not before` include their own moment, while `after`,
`before` and `until` don't, and the same goes for their synonyms. So for a night, write `after 23:00
today before 03:00 tomorrow`. A saved clause that breaks this rule can still be read back, amended or
cancelled.

**Prefer a clock time or `T+` to `in`.** `In 30 min` counts from each sender's own minute. An operator
who repeats it five minutes late would act five minutes late, so their readback differs.

An instruction has up to 8,000 bytes, 50 clauses and 100 recipients, and a readback up to 32,000 bytes
and 50 clauses. A line's number, as in `1. slew Aurora`, counts as a clause. A readback that has more
fails with `too_many_clauses`. What follows its 51st clause isn't read, so the director isn't told that
any whole clause is `missing`.

## What's proved, and what isn't

**Proved**

*Reading a text* (src/grammar.stet says what words mean)
- Splitting a text drops only blanks and the marks that end clauses.
- Each clause is read in full, or has a problem that points into it, unless the text is refused for
  having too many clauses. A clause that's read has no unknown word. Its spacecraft, action,
  prohibition, cancellation, quantities and times are all that its words say, apart from courtesies and
  pauses. No clause of a director's text is read as a cancellation.
- A decimal is read exactly or refused. A duration is the sum of its parts. A quantity is a level or a
  change as its preposition says, with the bound that was written. A time is the moment that its day
  and clock time name, or that far from the minute of sending or of posting.
- Two quantities of one kind convert to the same value exactly when they are equal by their units'
  definitions, including across the temperature scales.

*Judging a readback* (src/accuracy.stet says what a right finding is)
- A recipient's readback is read with their mission's spacecraft, and saved with its findings. It's
  turned away, with nothing saved, exactly when they have agreed and the parser finds no clause in it.
- They then count as agreed exactly when the parser finds no problem in it, it restates every clause
  that they haven't confirmed, and it says nothing else. Restating a clause means the same spacecraft,
  action, prohibition, quantities and times.
- Someone who has agreed stays agreed if they rightly restate some of the clauses, and the parser finds
  no problem. Saying a clause twice is a problem.
- A readback in which the parser finds no clause confirms nothing, and takes no confirmation away.
- A cancelled clause is confirmed only by a readback that restates it as cancelled, and a live one only
  by a readback that restates it as live.
- Each finding is true of the clause that it names, as that stood when the readback was sent. One about
  words that were said gives their place.
- A failed readback has a finding for each problem. Each wrong statement is called extra, or is compared
  with a clause and gets a finding for every difference. Each clause that's due and wasn't restated is
  called missing, or is compared with a wrong statement. *Due* means not yet confirmed, or every clause
  for someone who had agreed. But a readback that gets `too_many_clauses` has no whole clause called
  missing.
- A wrong statement is compared with the clause that has its spacecraft and action, if that clause wasn't
  also restated rightly, and neither of them has a second such match.
- A readback that fails confirms nothing. None confirms a clause that it doesn't restate.
- A readback that says anything wrong, or in which the parser finds any problem but having no clause,
  takes back all of its writer's confirmations. One that says only right things takes back none.

*Posting and changing.* These are proved of the instruction that the request makes. That it's then saved
is only tested.
- What a director posts, amends or adds is all that the parser made of their text, with no problem.
- A change that's accepted cancels, amends and adds all that it asked for, and nothing else.
- After an amendment or a change, nobody has confirmed a clause that it touched. The other clauses are
  unchanged, and keep their confirmations.
- A clause that's posted, amended or added has no time before the current minute, other than a start.
  Some moment fits all of its times.

*Saved data, for every route.* These are also checked on every write.
- Only a director of the mission posts, amends, cancels or adds clauses, or changes its crew or
  spacecraft.
- An instruction is never removed, keeps its author, time and recipients, and never has fewer clauses.
- Cancelling a clause keeps its text, author and time of writing, and it's never reworded or revived. An
  instruction whose clauses are all cancelled gains no more.
- A readback is saved only by its writer, who is a recipient and on the crew.
- A confirmation is saved only by that member, along with a new readback that passed against the
  current wording. Nobody else takes it away, except by amending or cancelling the clause.

*Spacecraft*
- A new spacecraft is added with all of its aliases, unless its name or one of those is another's, in
  any case. So adding one never makes two share a name or an alias.
- While no two share one, each name and alias finds its own spacecraft in the table that the parser is
  given, and no other word finds any.

*Joining*
- Only `POST /join` signs a member up, and only once a code has matched the service's own exactly. If
  the service has none, nothing matches. The library's other ways to make an account are ruled out by
  name, in package.stet.

*Who sees what*
- Routes can read a mission's saved rows only for a member of its crew. The caller gets the role that's
  saved for them in the mission that was asked for.
- The names that a director gives as recipients find those members, and nobody else. Only those in an
  instruction's saved list count as its recipients.
- Only a director or a recipient can look an instruction up, and only a director or its writer can look
  a readback up.
- Another member's readback changes nothing in the data from which an operator's page for an
  instruction, or its line in their list, is made. Nor does it change a refusal.

*The outstanding list.* Which instructions belong in it is proved. That its pages show them all is only
tested, and so is the promise that an empty list means everyone has agreed.
- For a director, they're exactly the mission's instructions that some recipient hasn't agreed to as they
  now stand.
- For an operator, they're exactly those that were sent to them, and that they haven't agreed to.
- Another member's readback puts no instruction in an operator's list, and takes none out.

**Where the proofs stop**
- They say what an accepted text means, and not that a good text is accepted. Nor do they say which
  reading is taken where there are two, as when `tomorrow` stands between two times.
- They take the lists of words and unit spellings as given, and trust the libraries for the calendar,
  signing in, and storing and indexing rows.
- They say nothing of a request that panics or runs out of time, or of how long a reply takes.

**Only checked on every write:** the quotas, an instruction's size, and that a mission keeps a director.

**Only tested**
- That the codes which are compared are the request's and `JOIN_CODE`, that a short one stops the
  service from starting, and that the code is never saved, logged or shown.
- That good wording is accepted, in any order, and that each synonym means what it should.
- That a text is cut into words and clauses at the right places.
- That the parser finds no clause in just those texts that are blank or have only courtesies.
- That a clause is refused for an unsuited quantity, for one that could be part of another, or for
  naming the day of only some of its clock times.
- That times which a moment fits aren't refused with `ends_before_start`, and that a saved clause whose
  times none fits can still be read back and changed.
- That a readback, or a start that names its day, isn't refused for a time that has passed.
- That a good change is accepted, and which refusal a bad one gets. The check for two clauses that say
  the same is proved right, but that a change goes through it is only tested.
- That a cancel word is refused when it's repeated or follows a prohibition.
- That a new spacecraft is then saved with its mission.
- That the `text` which is shown for a clause is the director's words for all of that clause.
- That an operator's list has each instruction that was sent to them.
- That `outstanding=true` gets the outstanding list, and that its pages are full, in order and leave
  nothing out, even among 100,000 instructions.
- The standard wording in `reads_as`, `expected` and `heard`, which reason a problem gives and just
  which words it points to, and which clause, time or quantity is named when several could be meant.
- That handlers pass on the request's own values, that a director's text is read with the right
  spacecraft and times, and how the results are written as JSON.
- That the rest of the replies, including those to writes, tell no other operator or stranger of a
  readback. A search compares them with and without it.
- That a retry doesn't show its first reply to someone who has since been dismissed or demoted.
- That accepted writes survive crashes, power cuts and races, and that those never leave part of a change.
