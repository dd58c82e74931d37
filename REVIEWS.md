# Reviews

## 2027-01-09, of 87bfea1
One bug was found. No wrong readback passed, nothing leaked, and no data was lost.

### Bug: a confirmed clause stays confirmed if its misstatement can't be read
1. Dana posts "burn Aurora 1 m/s; reboot Cygnus" to Ann, who agrees.
2. Dana amends clause 2 to "image Cygnus".
3. Ann sends "burn Aurora 50 mph; image Cygnus".
4. Ann sends "image Cygnus".

**The right answer.** After step 3 Ann owes clauses 1 and 2, so step 4 leaves her `incomplete`. NOTES.md
says "A confirmed clause that's misstated in a later readback is due again", and the ticket in 4a76c3a
names the harm: ending up `agreed` without ever putting it right. With `50 km/h` for `50 mph`, the
program does just that.

**What it did.** After step 3 she is `unrecognized`, with `unconfirmed_clauses` [2]. After step 4 she is
`agreed`, and the instruction leaves Dana's outstanding list. Only the latest readback is kept, so Dana
can no longer see that Ann's last word on the burn was 50 mph.

It happens with listed words alone, too. Make clause 1 "do not transmit on Aurora from 10:00 until
12:00", and have step 3 say "transmit on Aurora from 12:00 until 10:00; image Cygnus". Ann has dropped the
prohibition, and still ends up `agreed`.

### For the owner to decide
Each of these was seen, and looks deliberate.
- **A window that ends before it starts is accepted, unless it's written with `from` and `until`.** At
  00:50, "do not transmit on Aurora after 23:00 before 03:00" gets 201 with both times today, so the
  night that was meant isn't what's saved. Its readback passes. `not before … until` and `from … by` are
  accepted too, while "from 23:00 until 03:00" gets 422.
- **"Roger" costs an agreement.** Someone who has agreed and then sends just "roger", or says a right
  clause twice, is `unrecognized` and owes every clause.
- **An instruction can stay in a director's outstanding list for good.** If a recipient is dismissed
  before answering, even cancelling it doesn't clear it. Only putting them back on the crew to answer does.
- **A status can be out of date.** Ann says 2 m/s for 1 m/s, and Dana amends it to 2 m/s. Ann still
  `differs`, and a list has nothing to say that this was against the old wording.
- **A spacecraft that's still called Cancel** makes a director's "cancel burn 1 m/s" a live burn for that
  spacecraft. In its mission, a copy of a cancelled clause's `reads_as` is `unrecognized`.
- **Members' names can look alike.** `аnn`, with a Cyrillic а, can join beside `ann`, and be put on a crew
  and instructed.
- **Wrong join codes aren't slowed.** The 300th in a row got a plain 403.

### What was tried, on the built server
- Over 100 odd wordings: the edges of numbers, units, dates and prohibitions, `tomorrow` between two
  times, and stray characters. Each `reads_as` was sent back, and passed.
- 30,000 random steps against a separate model with exact fractions: posts, about 21,000 readbacks in other
  words and units or with a slip, changes, changes of role, and crashes. Whole and outstanding lists were
  paged as each member.
- A stranger and an operator on each mission route, misspelled and repeated fields and parameters, odd
  names, and retries with one `Idempotency-Key`.
- Six kills while 16 callers wrote. Nothing that was accepted was lost, and no change was half made.
- Data written by three earlier builds, and data reached through a link. All of it opened unchanged. The
  server refused to start on a journal that was cut short or had a bit flipped, or beside a second server.
- 100 instructions of 50 clauses, each with 100 readbacks of 1,000 findings. A page of all 100 took 0.3 s,
  and one instruction's own page at most 1.2 s. A mission of 100,000 was left to test/full_mission.py, which
  wasn't run.
