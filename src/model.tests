// Compares whole splits with a slow model of the example layout, which shares no code with them.
import ./parts { Limits }
import ./records
import ./samples { ach_layout, payments, payments_layout, payroll }
import ./split { Refusal }
import ./steps { checked_parts, checked_texts }

type Step = new_batch | pay(cents: i16, notes: Notes) | reverse(cents: i16, which: u8)
type Notes = Int where 0 <= it <= 2

// A detail, or with no `cents`, the place of an empty batch. `reverses` is another item's position.
data Item { batch: Int, cents: Int?, notes: Int = 0, reverses: Int? = none }

fn items_of(steps: [Step]) -> List<Item> {
  var items = List<Item>(), batch = 0
  for step in steps {
    match step {
      :new_batch => {
        if not items.any(item => item.batch == batch) { items.push(Item { batch, cents: none }) }
        batch += 1
      }
      :pay(cents, notes) => items.push(Item { batch, cents: Int(cents), notes })
      :reverse(cents, which) => items.push(Item { batch, cents: Int(cents), reverses: Int(which) })
    }
  }

  // A reversal may refer to any other detail, before it or after.
  details = positions(items).filter(at => items[at].cents is not none)
  for at, edit item in items {
    others = details.filter(other => other != at)
    which = item.reverses else continue
    item.reverses = if others.is_empty() { none } else { others[which % others.size] }
  }

  items
}

fn positions(items: [Item]) -> List<Int> { List.filled_by(items.size, at => at) }

fn money(cents: Int) -> Text {
  "{if cents < 0 { "-" } else { "" }}{cents.abs() / 100}.{(cents.abs() % 100).zero_pad(2)}"
}

// The file that holds the items at the `chosen` positions.
fn file_of(items: [Item], chosen: [Int], file_number: Int) -> Text {
  details = chosen.sorted().filter(at => items[at].cents is not none)
  var batches = chosen.map(at => items[at].batch).sorted()
  batches.dedup()
  var lines: List<Text> = ["FILE,Acme,today,{file_number}"], file_total = 0
  for batch_index, batch in batches {
    lines.push("BATCH,{batch_index + 1},batch {batch}")
    var count = 0, total = 0
    for index, at in details {
      item = items[at]
      if item.batch != batch { continue }
      cents = item.cents else panic("it's a detail")
      count += 1
      if item.reverses is some(target) {
        number = (details.find(target) else panic("a group is whole")) + 1
        lines.push("REV,{index + 1},item {at},{money(cents)},{number}")
        total -= cents
      } else {
        lines.push("PAY,{index + 1},item {at},{money(cents)}")
        total += cents
      }

      for note in 0..item.notes { lines.push("NOTE,{index + 1},note {note} on {at}") }
    }

    lines.push("TOTAL,{batch_index + 1},{count},{money(total)}")
    file_total += total
  }

  "{lines.join("\n")}\nEND,{batches.size},{lines.size + 1},{money(file_total)}\n"
}

fn group_of(items: [Item], first: Int) -> List<Int> {
  var group: List<Int> = [first]
  for _ in items {
    for at, item in items {
      target = item.reverses else continue
      if group.has(at) or group.has(target) {
        group.push_unique(at)
        group.push_unique(target)
      }
    }
  }

  group
}

fn fits(items: [Item], chosen: [Int], file_number: Int, limits: Limits) -> Bool {
  text = file_of(items, chosen, file_number)
  value = chosen.sum(at => (items[at].cents else 0).abs())
  text.count("\n") <= (limits.records else Int.max_value())
    and text.size <= (limits.bytes else Int.max_value())
    and value <= (limits.value else Int.max_value())
}

// The parts' file numbers gain a digit partway through.
const first_number = 8

// Returns none if the split has to be refused.
fn expected_parts(items: [Item], limits: Limits) -> List<Text>? {
  var done = List<Text>(), current = List<Int>(), placed = List<Int>()
  for at in positions(items) {
    if placed.has(at) { continue }
    group = group_of(items, at)
    placed.extend(group)
    if not current.is_empty()
        and not fits(items, current + group, first_number + done.size, limits) {
      done.push(file_of(items, current, first_number + done.size))
      current.clear()
    }

    current.extend(group)
    if not fits(items, current, first_number + done.size, limits) { return none }
  }

  if not fits(items, current, first_number + done.size, limits) { return none }
  done + [file_of(items, current, first_number + done.size)]
}

fn actual_parts(text: Str, limits: Limits) -> List<Text>? {
  checked_texts(payments_layout(), text, limits) catch Refusal(_) { return none }
}

type Percent = Int where 0 <= it <= 100

// Each limit is a percentage of the whole file, so that most of them bite.
fn compare(steps: [Step], records: Percent?, bytes: Percent?, value: Percent?) -> Int {
  items = items_of(steps)
  text = file_of(items, positions(items), first_number)
  limits = Limits {
    records: records.map(percent => 4 + text.count("\n") * percent / 100),
    bytes: bytes.map(percent => 80 + text.size * percent / 100),
    value: value.map(percent => items.sum(item => (item.cents else 0).abs()) * percent / 100),
  }

  expected = expected_parts(items, limits)
  expect actual_parts(text, limits) == expected
  expected?.size else 0
}

test "a split matches the model" (
  steps: List<Step>,
  records: Percent?,
  bytes: Percent?,
  value: Percent?,
) {
  _ = compare(steps.first_items(30), records, bytes, value)
}

test "a longer file matches the model at every size of part" {
  steps: List<Step> = List.filled_by(40, at => {
    if at % 9 == 8 { return :new_batch }
    if at % 7 == 3 { :reverse(i16(at * 313), u8(at * 5)) } else { :pay(i16(at * 701), at % 3) }
  })

  percent = each(20..=90)
  expect compare(steps, percent, none, none) > 1
  expect compare(steps, none, percent, none) > 1
  expect compare(steps, none, none, percent) > 1
}

test "a damaged file is either refused, or split soundly" (
  is_ach: Bool,
  changes: List<(u16, u8?)>,
) {
  described = if is_ach { ach_layout() } else { payments_layout() }
  var bytes = (if is_ach { payroll() } else { payments() }).into_bytes()
  for (position, new_byte) in changes.first_items(3) {
    at = Int(position) % bytes.size
    if new_byte is some(byte) { bytes[at] = byte } else { bytes.remove(at) }
  }

  _ = checked_parts(described, bytes, Limits { records: 10 }) catch records.Invalid(_) { return }
}
