import ./model { Mill, random_mill }

// Journals range from a few events, where little is affected, to enough for long chains.
type JournalSize = Int where 0 <= it <= 216

fn ask(lines: [Text], query: Query) -> Text {
  text = lines.join("\n")
  answer(journal.parse(text), query)
}

// Returns a report's entries of one kind, such as "lot", as each name and its cause line.
fn listed(report: Str, kind: Str) -> Map<Text, Text> {
  var entries = Map<Text, Text>()
  for line in report.lines() {
    if line.split(' ').list() is [first, name, "line", cause, ..] and first == kind {
      entries[name] = cause
    }
  }

  entries
}

test "forward, back and why match the plain model's" (seed: u32, size: JournalSize) {
  mill = random_mill(seed, size)
  for lot, _ in mill.packed { expect ask(mill.lines, :back(lot)) == mill.back(lot) }
  for delivery in mill.received {
    expect ask(mill.lines, :forward(delivery)) == mill.forward(delivery)
    for lot, _ in mill.packed {
      expect ask(mill.lines, :why(delivery, lot)) == mill.why(delivery, lot)
    }
  }
}

// Returns each of the mill's deliveries, each pair of them with repeats, and all of them.
fn delivery_lists(mill: Mill) -> List<List<Text>> {
  var all = List<List<Text>>()
  for first in mill.received {
    all.push([first])
    for second in mill.received { all.push([first, second]) }
  }

  if not mill.received.is_empty() { all.push(mill.received.keys()) }
  all
}

fn ask_recall(lines: [Text], deliveries: [Text]) -> Text {
  ask(lines, :recall(deliveries.map(name => name[..])))
}

// Returns the fields of a report's lines of one kind, such as "customer".
fn rows_of(report: Str, kind: Str) -> List<List<Str>> {
  report.lines().map(line => line.split(' ').list()).filter(fields => fields[0] == kind)
}

// Returns the weight that follows a word, such as "out", in a row.
fn kg_of(row: [Str], word: Str) -> Int {
  position = row.find(word) else panic("no such word")
  row[position + 1].to_int() else panic("not a weight")
}

test "recall matches the plain model's" (seed: u32, size: JournalSize) {
  mill = random_mill(seed, size, minutes_per_line: 1)
  for deliveries in delivery_lists(mill) {
    expect ask_recall(mill.lines, deliveries) == mill.recall(deliveries)
  }
}

test "P7: every kilogram is accounted for" (seed: u32, size: JournalSize) {
  mill = random_mill(seed, size)
  if mill.received.is_empty() { return }
  report = ask_recall(mill.lines, mill.received.keys())
  total = rows_of(report, "total")[0]
  for row in rows_of(report, "lot") + [total] {
    parts = ["reworked", "destroyed", "out", "stock"].map(word => kg_of(row, word))
    expect parts.all(kg => kg >= 0) and parts.sum() == kg_of(row, "packed")
  }

  for kind in ["customer", "sent"] {
    outs = rows_of(report, kind).map(row => kg_of(row, "out"))
    expect outs.all(kg => kg >= 0) and outs.sum() == kg_of(total, "out")
  }
}

test "P8: recall lists what forward does, and whoever was sent it" (seed: u32, size: JournalSize) {
  mill = random_mill(seed, size)
  for deliveries in delivery_lists(mill) {
    report = ask_recall(mill.lines, deliveries)
    forwards = deliveries.map(delivery => ask(mill.lines, :forward(delivery))).join("")
    for kind in ["lot", "bin"] {
      expect rows_of(report, kind).map(row => copy row[1]) == listed(forwards, kind).keys().sorted()
    }

    lots = listed(report, "lot")
    text = mill.lines.join("\n")
    sent_to =
      model.names.filter(name => lots.any((lot, _) => text.contains(" dispatch {lot} {name} ")))
    expect rows_of(report, "customer").map(row => copy row[1]).sorted() == sent_to
  }
}

test "P4: forward, back and why agree" (seed: u32, size: JournalSize) {
  mill = random_mill(seed, size)
  for delivery in mill.received {
    lots = listed(ask(mill.lines, :forward(delivery)), "lot")
    for lot, _ in mill.packed {
      deliveries = listed(ask(mill.lines, :back(lot)), "delivery")
      expect lots.get(lot) == deliveries.get(delivery)

      chain = ask(mill.lines, :why(delivery, lot))
      expect lots.has(lot) == (chain != "not affected\n")
      if lots.get(lot) is some(cause) { expect (try chain.lines().last()).starts_with("{cause} ") }
    }
  }
}

test "P5: deleting a clean never shrinks a recall" (seed: u32, size: JournalSize) {
  mill = random_mill(seed, size)
  for delivery in mill.received {
    before = ask(mill.lines, :forward(delivery))
    for position, line in mill.lines {
      if not line.contains(" clean ") { continue }
      var lines = copy mill.lines
      _ = lines.remove(position)
      after = ask(lines, :forward(delivery))
      for kind in ["lot", "bin"] {
        expect listed(before, kind).all((name, _) => listed(after, kind).has(name))
      }
    }
  }
}

test "R11: forward, back and why take no notice of a dispatch, a return or a destroy" (
  seed: u32,
  size: JournalSize,
) {
  mill = random_mill(seed, size)
  without: List<Text> = mill.lines.map(line => match line.split(' ').get(1) {
    some("dispatch" | "return" | "destroy") => "#"
    else => line
  })

  for delivery in mill.received {
    expect ask(mill.lines, :forward(delivery)) == ask(without, :forward(delivery))
    for lot, _ in mill.packed {
      expect ask(mill.lines, :back(lot)) == ask(without, :back(lot))
      expect ask(mill.lines, :why(delivery, lot)) == ask(without, :why(delivery, lot))
    }
  }
}

test "a relabel answers as a rework and a pack would, through a bin of its own" (
  seed: u32,
  size: JournalSize,
) {
  mill = random_mill(seed, size)

  // Each relabel is padded to the four lines of its stand-in, so that the cause lines are the same.
  var relabelled = List<Text>(), invented = List<Text>()
  for position, line in mill.lines {
    if line.split(' ').list() is [time, "relabel", from, to, kg] {
      bin = "invented{position}"
      relabelled.append(["#", "#", line, "#"])
      invented.push("{time} bin {bin}")
      invented.push("{time} rework {from} {bin} {kg}")
      invented.push("{time} pack {bin} {to} {kg}")
      invented.push("{time} clean {bin} complete")
    } else {
      relabelled.push(line)
      invented.push(line)
    }
  }

  for lot, _ in mill.packed {
    expect ask(relabelled, :back(lot)) == ask(invented, :back(lot))
  }

  for delivery in mill.received {
    expect ask(relabelled, :forward(delivery)) == ask(invented, :forward(delivery))
    expect ask_recall(relabelled, [delivery]) == ask_recall(invented, [delivery])
  }
}

test "a damaged journal is answered or refused, and never causes a panic" (
  seed: u32,
  position: u16,
  new_byte: u8?,
) {
  var bytes = random_mill(seed, 48).lines.join("\n").into_bytes()
  index = Int(position) % bytes.size
  if new_byte is some(byte) { bytes[index] = byte } else { bytes.truncate(index) }

  damaged = journal.parse(bytes) catch bad {
    expect bad.line > bytes[..index].count(byte => byte == '\n')
    return
  }

  for delivery in damaged.deliveries {
    _ = answer(damaged, :forward(delivery))
    _ = answer(damaged, :recall([delivery]))
    for lot, _ in damaged.lots {
      _ = answer(damaged, :back(lot))
      _ = answer(damaged, :why(delivery, lot))
    }
  }
}
