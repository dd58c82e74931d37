# Notes

## Rules that must always hold
1. My readback passes only if every spacecraft, quantity, time, prohibition and cancellation matches
   under the right action, with nothing added, and nothing left out but whole clauses that I have
   confirmed. If it does match, it passes, in any order.
2. Two quantities match only if they are exactly equal. Nothing is rounded.
3. A word that the service doesn't know is never skipped. It is pointed out, and the text doesn't pass.
4. Only I can read back for me, and I count as confirming a clause only through a passing readback of my
   own.
5. Once clauses are amended, cancelled or added, nobody counts as agreeing until they have read back
   every one of them.
6. Once I have said anything wrong or unreadable in a readback, I'm not `agreed` until one readback has
   rightly restated every clause.
7. I never lose a confirmation, or my agreement, by sending only courtesies or by rightly restating
   clauses, once each. Courtesies alone never confirm anything.
8. What the director is told about my readback is true, and leaves out no difference in a clause that
   could be read. If it has too many clauses for all of it to be read, no whole clause is called `missing`.
9. Only a director of my mission can post or change an instruction.
10. A director can't post, amend or add a clause whose times no moment fits, or one that has a time before
    the current minute, unless that time is a start.
11. An instruction's author, recipients and time of posting never change, and it never loses or renumbers
    a clause. A cancelled clause keeps its text, author and time of writing, and never changes again. An
    instruction whose clauses are all cancelled gains no more.
12. An instruction, amendment, change or readback that the service has accepted survives a crash. A change
    is made whole or not at all, so nobody ever sees or agrees to part of one.
13. An instruction that I still have to read back is always in my outstanding list, however old it is. If
    a director's list is empty, every recipient has agreed to every instruction of the mission as it now
    stands.
14. Nobody outside my mission sees its instructions, and no other operator sees my readback.
15. Nobody becomes a member without the join code, which is never saved, logged or shown.

## Other rules

### Members and missions
- The join code is checked before the name and password, so a request to join whose body can't be read
  gets 403 `bad_code` too. It has to match byte for byte, and wrong tries aren't limited.
- A name with an `@` after its first character can't join, since the service can't check that an email
  address is yours. A saved member who has such a name can be dismissed, but not added or instructed.
- A mission always keeps at least one director.
- Someone who is dismissed can't read or answer any more, but stays in the recipients that a director
  sees, so that their silence isn't taken for agreement.
- Once someone is dismissed or demoted, a retry of any of their earlier writes, in any mission, gets
  409 `already_done` in place of its first reply.
- A spacecraft's name or alias is one word that isn't in the vocabulary, and can't be changed or removed.
- Quotas: 100 missions founded by a member; 1,000 crew, 1,000 spacecraft and 100,000 instructions in a
  mission; 10 aliases for a spacecraft.

### Wording
- A text may not say the same clause twice, and a clause has at most 20 quantities and times. Only the
  first problem in each clause is reported, but `cancel_in_text` comes before any other.
- Two different clauses may contradict each other, but a director's quantities have to suit their action.
- A number has up to 15 digits before its point and 9 after, and no commas.
- A quantity with no `by`, `to` or other lead-in is refused if it could be more of the one before it, even
  after a comma: a smaller unit of the same kind, or an `m` after hours or days, since the `30 m` of
  `1 h 30 m` may mean minutes.

### Times
- `in` takes whole minutes.
- If one clock time in a clause names its day, all of them have to.
- A director's clause whose parts can all be read gets the first of these refusals that applies.
  1. `time_has_passed`, for a time that isn't a start, and that names its day or is written with `T+`. So a
     wrong year is called what it is, even if the window also ends before it starts.
  2. `day_needed`.
  3. `ends_before_start`.
  4. `time_has_passed`, for a clock time with no day. That comes late because the `01:00` of `from 23:00
     until 01:00` probably means another day.
  5. `unsuited_quantity`.
- Of those, a readback gets only `day_needed`, and `ends_before_start` if its `until` isn't later than its
  `from`. Any other times that no moment fits are compared with the instruction's.
- There's a moment between any two times, so `after 10:00 before 10:00:00.001` is accepted.
- Straight after `at` or `by`, a word that has a colon and isn't a valid time gets `bad_time`. So do
  `at T+1:30` and `at 9:`, but the colon of `at 2.2GHz:` or `by: 5 deg` is a pause.

### Readbacks
- Only a recipient's latest readback is kept, with a count of their attempts. One that passes counts as an
  attempt, even if it confirms nothing new.
- A readback isn't judged again after an amendment or a change. One that failed keeps its status even if
  it would now pass, and only the instruction's own page marks it `is_outdated`.
- A clause that couldn't be read gets an `unrecognized` finding, and if it was due, a `missing` one too,
  unless the readback has too many clauses.
- If someone who has agreed sends a readback that fails, its findings also list the clauses that it left
  out.
- A finding about `cancellation` points to the word, or to the action if the word was left out.
- A misstatement is set against a clause with its spacecraft and action if there's one left, and then
  against the one that it differs from least. The cancel word alone is the least difference. If it's as
  near to two, the one that's named is a guess.

### Posting, changing and listing
- A director can't be a recipient of an instruction that they post.
- An amended clause has to be read back again even if it means what it did before, and its earlier
  wording isn't kept.
- A change's refusals come after those for access, unless its body can't be read. That gets 400 first,
  as does any one text of over 8,000 bytes.
- A change's 422 lists the problems in all of its texts, with those in `add` last. An `add` text that's
  empty, repeats itself or has over 50 clauses is among them. If there are none, the first `amend` text
  that has several clauses gets `not_one_clause`, with its `clause` in a problem. By `PUT`, that refusal
  has no problems.
- A `next` belongs to the list that gave it. One from the whole list gets the first page of the
  outstanding list, and the reverse, as any unknown `from` does.
