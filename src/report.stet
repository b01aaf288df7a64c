// What the commands tell their user.
import ./layout { Layout }
import ./split { NegativeShare, Refusal }

pub fn summary(name: Str, records: Int, bytes: Int, value: Str) -> Text {
  "{name}: {records.with_noun("record", "records")}, {bytes.with_commas()} bytes, value {value}"
}

pub fn refusal(layout: Layout, refused: Refusal) -> Text {
  need = match refused.obstacle {
    :records(needed, limit) => "would have {needed} records, and the limit is {limit}"
    :bytes(needed, limit) => "would have {needed} bytes, and the limit is {limit}"
    :value(needed, limit) => "would have a value of {layout.show_amount(needed)}, and the limit is {layout.show_amount(limit)}"
    :field(full) =>
      "would have no room for {full.wanted} in field {full.field} of its {full.record_name}"
    :overflow => "would have amounts that add up to more than 63 bits"
  }

  "a part with {contents(refused.group)} {need}"
}

pub fn negative_share(layout: Layout, refused: NegativeShare) -> Text {
  share = layout.show_amount(refused.share)
  "part {refused.part} would have a negative share, {share}, of the offset on line {refused.offset + 1}"
}

const max_lines_shown = 8

fn contents(group: [Size]) -> Text {
  shown = group.first_items(max_lines_shown).map(index => "{index + 1}").join(", ")
  if group.is_empty() { return "no details" }
  if group.size == 1 { return "only line {shown}" }
  more = if group.size > max_lines_shown { " and {group.size - max_lines_shown} more" } else { "" }
  "only lines {shown}{more}, which travel together,"
}
