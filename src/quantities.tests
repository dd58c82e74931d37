import ./samples { problems, standard, statements }

fn are_same(a: Str, b: Str) -> Bool {
  statements("burn Aurora {a}")[0].means_same(statements("burn Aurora {b}")[0])
}

test "quantities may come anywhere in a clause" {
  expect standard("2.50 m/s burn for 1 hour 30 MINUTES, Aurora")
    == "Aurora: burn by 2.5 m/s for 1 h 30 min"
  expect standard("transmit at 2.2GHz on Aurora, no more than 5 watts.")
    == "Aurora: transmit at 2.2 GHz at most 5 W"
  expect standard("never heat Aurora to more than -5°C") == "Aurora: do not heat to more than -5 °C"
}

test "equivalent units mean the same" {
  expect are_same("2.5 m/s", "by 9 kilometres per hour")
  expect are_same("for 1 h 30 min", "for 5400 s")
  expect are_same("to 20 °C", "to 68 degrees Fahrenheit")
  expect are_same("by 20 °C", "by 20 K")
  expect are_same("at 8.4 GHz", "to 8400000000 Hz")
  expect are_same("1 MB for 1 s", "for 1000 ms 8 Mb")
}

test "a difference in value, sign, unit, sense or bound is a difference" {
  expect not are_same("2.5 m/s", "2.500000001 m/s")
  expect not are_same("5 deg", "-5 deg")
  expect not are_same("5 MB", "5 Mb")
  expect not are_same("5 Hz", "5 mW")  // Both are five ticks.
  expect not are_same("by 5 deg", "to 5 deg")
  expect not are_same("to 20 °C", "to 20 K")
  expect not are_same("5 W", "at most 5 W")
  expect not are_same("less than 5 W", "at most 5 W")
  expect not are_same("5 deg", "5 deg for 1 s")
  expect not are_same("5 deg for 1 s", "5 deg")
}

test "a quantity that could be misread is refused" {
  expect problems("burn Aurora 5") == "bad_unit: 5"
  expect problems("burn Aurora 5 furlongs") == "bad_unit: 5 furlongs"
  expect problems("transmit Aurora at 5 MW") == "bad_unit: at 5 MW"
  expect problems("burn Aurora 5, m/s") == "bad_unit: 5,"
  expect problems("burn Aurora 1,500 m/s") == "bad_number: 1,500"
  expect problems("burn Aurora 1 500 m/s") == "bad_unit: 1 500"
  expect problems("burn Aurora by about 5 m/s") == "bad_number: by about"
  expect problems("burn Aurora 30 s") == "wrong_preposition: 30 s"
  expect problems("burn Aurora for 30 m") == "wrong_preposition: for 30 m"
  expect problems("heat Aurora 20 °C") == "wrong_preposition: 20 °C"
  expect problems("raise Aurora at 400 km") == "wrong_preposition: at 400 km"
  expect problems("burn Aurora for 1 h -5 min") == "negative_duration: for 1 h -5 min"
  expect problems("burn Aurora for 5 min 5 min") == "wrong_preposition: 5 min"
  expect problems("raise Aurora in 1 h 30 m") == "loose_part: in 1 h 30 m"
  expect problems("burn Aurora 2 m/s, 3 m/s") == "repeated_detail: 3 m/s"
}

test "an angle in degrees and minutes isn't taken for two angles" {
  expect problems("slew Aurora to 45 deg 30 arcmin") == "loose_part: to 45 deg 30 arcmin"
  expect problems("raise Aurora for 1 h, 30 m") == "loose_part: for 1 h, 30 m"
  expect standard("slew Aurora to 45 deg by 30 arcmin") == "Aurora: slew to 45 deg by 30 arcmin"
}

test "a quantity in a larger and a smaller unit is read as one, or refused" {
  lead = each("", "at", "by", "to", "for", "at most", "to less than")
  gap = each("", ",", ", ,")
  for large in Unit.all {
    for small in Unit.all.filter(unit => unit.kind == large.kind and unit.ticks < large.ticks) {
      text = "burn Aurora {lead} 2 {large.symbol()}{gap} 3 {small.symbol()}"
      if problems(text) == "" { expect statements(text)[0].details.size == 1 }
    }
  }
}

test "meters may follow a duration, where they can't be minutes" {
  expect are_same("500 m for 10 min", "for 10 min 500 meters")
  expect are_same("500 m for 10 min", "for 600 s, 500 m")
}

test "quantities of two kinds mean the same in either order, unless an m could be minutes" {
  gap = each("", ",")
  for first in Unit.all {
    lead = if first.kind is :duration { "for" } else { "to" }
    for second in Unit.all.filter(unit => unit.kind != first.kind) {
      for spelling in vocabulary.split_phrases("{second.symbols}, {second.names}") {
        (a, b) = ("{lead} 2 {first.symbol()}", "3 {spelling}")
        if spelling == "m" and first is :hour | :day {
          expect problems("burn Aurora {a}{gap} {b}") == "loose_part: {a}{gap} {b}"
        } else if second.kind is not :duration | :temperature | :percentage {
          expect are_same("{b}{gap} {a}", "{a}{gap} {b}")
        }
      }
    }
  }
}

test "every spelling of a unit is that unit" {
  for unit in Unit.all {
    preposition = if unit.kind is :duration { "for" } else { "by" }
    for spelling in vocabulary.split_phrases("{unit.symbols}, {unit.names}") {
      for space in ["", " "] {
        expect standard("burn Aurora {preposition} 5{space}{spelling}")
          == "Aurora: burn {preposition} 5 {unit.symbol()}"
      }
    }
  }
}

test "a clause has at most 20 details" {
  limits = ["", "at most", "at least", "more than", "less than"]
  details =
    ["m", "m/s", "deg", "W", "Hz"].flat_map(unit => limits.map(limit => "by {limit} 1 {unit}"))
  expect problems("burn Aurora {details[..20].join(" ")}") == ""
  expect problems("burn Aurora {details[..21].join(" ")}") == "too_many_details: by  1 Hz"
}

// The claims say what an accepted quantity means, but not that a good one is accepted.
test "a duration in any of its parts is accepted as their sum" (parts: [u16?; 5]) {
  scale = [("d", 86_400_000), ("h", 3_600_000), ("min", 60_000), ("s", 1_000), ("ms", 1)]
  var written = "for", total_ms = 0
  for at, part in parts {
    count = part else continue
    written.add(" {count} {scale[at].0}")
    total_ms += Int(count) * scale[at].1
  }

  if written != "for" { expect are_same(written, "for {total_ms} ms") }
}
