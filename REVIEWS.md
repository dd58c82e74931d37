# Reviews

## 2027-01-09, of 87bfea1
One bug was found. No wrong readback passed, nothing leaked, and no data was lost.

### Bug: a confirmed clause stays confirmed if its misstatement can't be read
1. Dana posts "burn Aurora 1 m/s; reboot Cygnus" to Ann, who agrees.
2. Dana amends clause 2 to "image Cygnus".
3. Ann sends "burn Aurora 50 mph; image Cygnus".
4. Ann sends "image Cygnus".

**The right answer.** After step 3 Ann owes clauses 1 and 2, so step 4 leaves her `incomplete`. NOTES.md
says "A confirmed clause that's misstated in a later readback is due again", and the ticket in 4a76c3a
names the harm: ending up `agreed` without ever putting it right. With `50 km/h` for `50 mph`, the
program does just that.

**What it did.** After step 3 she is `unrecognized`, with `unconfirmed_clauses` [2]. After step 4 she is
`agreed`, and the instruction leaves Dana's outstanding list. Only the latest readback is kept, so Dana
can no longer see that Ann's last word on the burn was 50 mph.

It happens with listed words alone, too. Make clause 1 "do not transmit on Aurora from 10:00 until
12:00", and have step 3 say "transmit on Aurora from 12:00 until 10:00; image Cygnus". Ann has dropped the
prohibition, and still ends up `agreed`.

### For the owner to decide
Each of these was seen, and looks deliberate.
- **A window that ends before it starts is accepted, unless it's written with `from` and `until`.** At
  00:50, "do not transmit on Aurora after 23:00 before 03:00" gets 201 with both times today, so the
  night that was meant isn't what's saved. Its readback passes. `not before … until` and `from … by` are
  accepted too, while "from 23:00 until 03:00" gets 422.
- **"Roger" costs an agreement.** Someone who has agreed and then sends just "roger", or says a right
  clause twice, is `unrecognized` and owes every clause.
- **An instruction can stay in a director's outstanding list for good.** If a recipient is dismissed
  before answering, even cancelling it doesn't clear it. Only putting them back on the crew to answer does.
- **A status can be out of date.** Ann says 2 m/s for 1 m/s, and Dana amends it to 2 m/s. Ann still
  `differs`, and a list has nothing to say that this was against the old wording.
- **A spacecraft that's still called Cancel** makes a director's "cancel burn 1 m/s" a live burn for that
  spacecraft. In its mission, a copy of a cancelled clause's `reads_as` is `unrecognized`.
- **Members' names can look alike.** `аnn`, with a Cyrillic а, can join beside `ann`, and be put on a crew
  and instructed.
- **Wrong join codes aren't slowed.** The 300th in a row got a plain 403.

### What was tried, on the built server
- Over 100 odd wordings: the edges of numbers, units, dates and prohibitions, `tomorrow` between two
  times, and stray characters. Each `reads_as` was sent back, and passed.
- 30,000 random steps against a separate model with exact fractions: posts, about 21,000 readbacks in other
  words and units or with a slip, changes, changes of role, and crashes. Whole and outstanding lists were
  paged as each member.
- A stranger and an operator on each mission route, misspelled and repeated fields and parameters, odd
  names, and retries with one `Idempotency-Key`.
- Six kills while 16 callers wrote. Nothing that was accepted was lost, and no change was half made.
- Data written by three earlier builds, and data reached through a link. All of it opened unchanged. The
  server refused to start on a journal that was cut short or had a bit flipped, or beside a second server.
- 100 instructions of 50 clauses, each with 100 readbacks of 1,000 findings. A page of all 100 took 0.3 s,
  and one instruction's own page at most 1.2 s. A mission of 100,000 was left to test/full_mission.py, which
  wasn't run.

## 2027-01-09, a second review, of a03f3c9
No new bug was found. The code hasn't changed since the review above, so its bug is still open.

### For the owner to decide
Each of these was seen, and README.md or NOTES.md allows it. The first two end as the bug above does,
though every word can be read, so try them along with its fix.
- **A confirmed clause stays confirmed if it's said both rightly and wrongly.** Bob has confirmed that
  "burn Aurora 1 m/s" is cancelled, and owes just a new clause, "image Cygnus". He sends "scrub burn
  Aurora 1 m/s; burn Aurora 1 m/s; image Cygnus". The live burn is called `extra`, and he still owes just
  the new clause. After "image Cygnus" he is `agreed`, and Dana can't see that he spoke of a live burn.
- **The wrong spacecraft isn't named as the slip if it has a clause with that action too.** Dana posts
  "burn Aurora 1 m/s at 10:00; burn Cygnus 2 m/s at 11:00; reboot Cygnus". Ann swaps the two names in the
  burns, and gets four findings about speed and time, and none about a spacecraft. If she had agreed and
  clause 3 is amended, "burn Cygnus 1 m/s at 10:00" makes clause 2 due again, and not clause 1. She can
  then become `agreed` without restating Aurora's burn.
- **What follows a readback's 51st clause isn't read, and is called `missing`.** A line's number, as in
  "1. slew Aurora by 1 deg", counts as a clause, so 26 numbered lines are enough. Clause 26 is then
  `missing` whether Bob says it rightly or puts "do not" before it. With 25 lines, that "do not" gets
  `differs`. The readback does fail, with `too_many_clauses`, but rule 9 in NOTES.md has no such exception.
- **An amendment can drop an order without anyone reading that back.** Dana amends "burn Aurora 1 m/s" to
  "image Borealis". Bob, who had agreed to the burn, sends "image Borealis" and is `agreed`. Nothing on
  his page says that there was a burn, or that it's off. Only cancelling asks him to say so.
- **A recipient who is a director can rewrite their own order and agree to it.** Dana sends "burn Aurora
  1 m/s" to Ann, a second director, who amends it to 50 m/s and reads that back. It leaves Dana's
  outstanding list, and its summary has `author` dana, with Ann `agreed`. Only the instruction's own page
  says who wrote the clause.
- **A word-for-word readback fails across midnight.** "At 00:10 tomorrow", posted at 23:58 and repeated at
  00:01, `differs` by a day. README.md advises a clock time over `in`, and doesn't warn of this.
- **A retry is only safe for a day,** which README.md doesn't say. After 25 hours, a post with the same
  `Idempotency-Key` made a second instruction.
- **When the data can't grow, a director can't dismiss anyone.** That gets 507, as does logging in, and the
  member goes on reading the mission.

### What was tried
All but the last were on the built server.
- A mission of 100,000 instructions, each to 100 recipients, and then 100,000 readbacks. The 100,001st
  post was refused, even with 24 callers. The lists were right before and after a kill, and no page took
  over 30 ms. It used 2.7 GB of memory, and restarted in 9 s.
- Five kills while the journal was being rewritten and eight operators read back. Each accepted readback
  was kept, and the statuses and outstanding lists agreed with them.
- Running out of memory, and a limit on file size in place of a full disk. Writes got 507, and all that
  had been accepted was there after a restart.
- Readbacks and changes made to be slow to parse or compare, of which none took over 0.1 s, and a retry
  of a 200 KB reply across a kill.
- Each action's synonyms with each prohibition and courtesy, in 5,600 readbacks. The largest numbers,
  and the years 0000 and 9999, also across a restart.
- Broken UTF-8, 29 odd member names through to dismissal, odd clause numbers, another member's `next`,
  logging out before a kill, and the quotas of missions and spacecraft. The join code and passwords were
  in neither the data nor the log.
- In scenario tests that weren't committed: midnight, a day's wait, and a clock set ten days ahead and
  back again, after which times and the list's order were right.
