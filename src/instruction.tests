import ./samples { context, drafts, posted }

fn Instruction.hears(edit self, member_id: Str, text: Str) -> Status {
  found = @read_back(member_id, parser.parse(text, context()))
  @status(member_id, found)
}

const both = "burn Aurora 2 m/s; slew Borealis 5 deg"

test "a status names the worst fault" {
  var told = posted(both)
  expect told.status("ann", none) is :waiting
  expect told.hears("ann", "burn Aurora; slew Borealis 5 deg") is :incomplete
  expect told.hears("ann", "burn Aurora; slew Borealis a bit") is :unrecognized
  expect told.hears("ann", "burn Aurora 3 m/s; slew Borealis a bit") is :differs
  expect told.hears("ann", "{both}; reboot Aurora") is :differs
  expect told.hears("ann", both) is :agreed
  expect not told.has_agreed("bo")
}

test "two halves don't add up to a readback" {
  var told = posted(both)
  expect told.hears("ann", "burn Aurora 2 m/s") is :incomplete
  expect told.hears("ann", "slew Borealis 5 deg") is :incomplete
}

test "a wrong readback takes back an earlier agreement" {
  var told = posted(both)
  expect told.hears("ann", both) is :agreed
  expect told.hears("ann", "{both}; reboot Aurora") is :differs
  expect told.hears("ann", "slew Borealis 5 deg") is :incomplete
}

test "someone who has agreed may leave a whole clause out, but nothing else may be wrong" {
  var told = posted(both)
  expect told.hears("ann", both) is :agreed
  expect told.hears("ann", "slew Borealis 5 deg") is :agreed

  text = each(
    "roger, prograde",
    "burn Aurora",
    "burn Aurora 2 m/s; burn AU-1 2 m/s",
    "burn Aurora 2 m/s; ok",
  )
  found = told.read_back("ann", parser.parse(text, context()))
  expect found.any(finding => finding.clause == 1 and finding.fault is :missing(:clause, _))
  expect told.clauses.all(clause => not clause.confirmed_by.has("ann"))
}

test "after an amendment, those who had agreed read back just that clause" {
  var told = posted(both)
  expect told.hears("ann", both) is :agreed
  told.amend(1, drafts("slew Borealis 6 deg")[0])
  expect told.status("ann", []) is :amended
  expect told.hears("ann", "burn Aurora 2 m/s") is :incomplete
  expect told.hears("ann", "slew Borealis 6 deg") is :agreed
  expect told.hears("bo", "slew Borealis 6 deg") is :incomplete
}

test "restating a clause as it was before its amendment makes every clause due" {
  var told = posted(both)
  expect told.hears("ann", both) is :agreed
  told.amend(1, drafts("slew Borealis 6 deg")[0])
  expect told.hears("ann", "slew Borealis 5 deg") is :differs
  expect told.hears("ann", "slew Borealis 6 deg") is :incomplete
}

test "any slip in a confirmed clause makes every clause due" {
  (slip, status) = each(
    ("burn Aurora at 10:00", Status.incomplete),
    ("burn Aurora 2 m/s", Status.incomplete),
    ("burn Aurora", Status.incomplete),
    ("burn Aurora 3 m/s at 10:00", Status.differs),
    ("burn Aurora 2 m/s by 10:00", Status.differs),
    ("burn Aurora 2 m/s at 10:00 for 5 s", Status.differs),
    ("do not burn Aurora 2 m/s at 10:00", Status.differs),
    ("burn Borealis 2 m/s at 10:00", Status.differs),
    ("boost Aurora 2 m/s at 10:00", Status.differs),
  )

  first = "burn Aurora 2 m/s at 10:00; reboot Borealis; slew Borealis 5 deg"
  var told = posted(first)
  expect told.hears("ann", first) is :agreed
  told.amend(2, drafts("slew Borealis 6 deg")[0])
  expect told.hears("ann", "{slip}; slew Borealis 6 deg") == status
  expect told.hears("ann", "slew Borealis 6 deg") is :incomplete
  expect told.hears("ann", "slew Borealis 6 deg; burn Aurora 2 m/s at 10:00") is :incomplete
  expect told.hears("ann", first.replace("5 deg", "6 deg")) is :agreed
}

test "a slip in a confirmed clause makes every clause due, even if the amended one has its action" {
  first = "burn Aurora 1 m/s; do not burn Aurora after 12:00"
  var told = posted(first)
  expect told.hears("ann", first) is :agreed
  told.amend(1, drafts("do not burn Aurora after 13:00")[0])
  expect told.hears("ann", "burn Aurora 2 m/s") is :differs
  expect told.hears("ann", "do not burn Aurora after 13:00") is :incomplete
}

test "amending a clause back doesn't bring its confirmations back" {
  var told = posted(both)
  expect told.hears("ann", both) is :agreed
  for text in ["burn Aurora 3 m/s", "burn Aurora 2 m/s"] { told.amend(0, drafts(text)[0]) }
  expect not told.has_agreed("ann") and told.clauses[0].revision == 3
}
