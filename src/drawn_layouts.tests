// Draws a layout at random, and describes it in JSON. This shares no code with the program.
import random { Rng }

pub table Tag   | role: Str       | covers: Reach {
  file_header   | "file_header"   | :file
  batch_header  | "batch_header"  | :batch
  payment       | "detail"        | :detail
  refund        | "detail"        | :detail
  note          | "addendum"      | :detail
  correction    | "addendum"      | :detail
  batch_trailer | "batch_trailer" | :batch
  file_trailer  | "file_trailer"  | :file
  funding       | "detail"        | :detail
  sweep         | "detail"        | :detail
}

pub type Reach = file | batch | detail

pub type Content =
  | tag
  | account
  | name
  | amount
  | kept_id
  | reference
  | count(of: List<Tag>)
  | sum(of: List<Tag>, minus: List<Tag>)
  | offset(of: List<Tag>, minus: List<Tag>, within: Reach)
  | hash(of: List<Tag>, digits: Int)
  | blocks
  | sequence(of: List<Tag>, within: Reach, start: Int)
  | same(parent: Tag, column: Size)
  | file_number
  | file_symbol

// In a delimited file, a width of 0 leaves a number unpadded.
pub data Column {
  content: Content,
  width: Size,
  has_spaces: Bool = false,
  is_signed: Bool = false,
  never_negative: Bool = false,
  is_required: Bool = false,
}

pub data Shape {
  delimiter: Text?,
  tags: List<Tag>,
  block: Int?,
  has_length: Bool,
  has_filler: Bool,
  decimals: Int,
  has_point: Bool,
  ids_in_batch: Bool,
  renumbers_ids: Bool,
  allows_outside: Bool,
  shared_order: List<Size>,  // where every record has its tag, its account and its number
  columns: Map<Tag, List<Column>> = Map(),
}

pub const details: List<Tag> = [:payment, :refund, :funding, :sweep]
pub const offsets: List<Tag> = [:funding, :sweep]
pub const symbols: Str = "ABCDEFG"
pub const name_width = 64
pub const line_width = 150
pub const account_width = 5

pub fn Shape.account_at(self) -> Size { @shared_order[1] }

pub fn Shape.number_at(self) -> Size { @shared_order[2] }

pub fn Shape.columns_of(self, tag: Tag) -> List<Column> {
  @columns.get(tag) else panic("the layout has that record")
}

// The kinds that a kind of offset adds and subtracts, and where. It's none for any other kind.
pub fn Shape.offset_of(self, tag: Tag) -> (List<Tag>, List<Tag>, Reach)? {
  for column in @columns_of(tag) {
    if column.content is :offset(of, minus, within) { return (of, minus, within) }
  }

  none
}

pub fn coin(edit rng: Rng) -> Bool { rng.below(2) == 0 }

pub fn pick<T: Copy>(edit rng: Rng, choices: [T]) -> T { choices[rng.below(choices.size)] }

pub fn draw(edit rng: Rng, has_offsets: Bool = false) -> Shape {
  var tags = Tag.all.filter(tag => tag.covers is :detail or rng.chance(0.7))
  if not has_offsets { tags.retain(tag => not offsets.has(tag)) }
  if not tags.has(:batch_header) { tags.retain(tag => tag is not :batch_trailer) }
  is_fixed = coin(edit rng)
  block = if coin(edit rng) { rng.between(1, 5) } else { none }
  has_filler = is_fixed and block is not none and tags.has(:file_trailer) and rng.chance(0.8)
  renumbers_ids = coin(edit rng)
  var shared_order: List<Size> = [0, 1, 2]
  rng.shuffle(edit shared_order)
  var shape = Shape {
    delimiter: if is_fixed { none } else { pick<Str>(edit rng, [",", "|", ";"]) },
    tags,
    block,
    has_length: has_filler or (is_fixed and coin(edit rng)),
    has_filler,
    decimals: rng.below(4),
    has_point: coin(edit rng),
    ids_in_batch: coin(edit rng),
    renumbers_ids,
    allows_outside: not renumbers_ids and coin(edit rng),
    shared_order,
  }

  id = shape.draw_id(edit rng)
  for tag in shape.tags { shape.columns[tag] = shape.draw_columns(edit rng, tag, id) }
  shape
}

// A fixed-width column is wide enough for any total of a drawn file.
fn Shape.styled(self, edit rng: Rng, take content: Content) -> Column {
  width = if @delimiter is none { 10 } else { pick(edit rng, [0, 0, 3]) }
  Column { content, width, has_spaces: coin(edit rng), is_signed: rng.chance(0.2) }
}

fn Shape.draw_id(self, edit rng: Rng) -> Column {
  if not @renumbers_ids { return @styled(edit rng, :kept_id) }
  restarts = @ids_in_batch and @tags.has(:batch_header) and coin(edit rng)
  @draw_sequence(edit rng, details, if restarts { :batch } else { :file })
}

fn Shape.draw_sequence(self, edit rng: Rng, own: [Tag], within: Reach) -> Column {
  of = @tags.filter(tag => own.has(tag) or rng.chance(0.2))
  start = pick(edit rng, [1, 1, 0, 8, 97])
  @styled(edit rng, :sequence(of, within, start))
}

fn Shape.some_tags(self, edit rng: Rng) -> List<Tag> {
  sure = pick(edit rng, @tags)
  @tags.filter(tag => tag == sure or coin(edit rng))
}

fn Shape.draw_columns(self, edit rng: Rng, tag: Tag, id: Column) -> List<Column> {
  var shared = List.filled(3, Column { content: :tag, width: 1 })
  shared[@account_at()] = Column { content: :account, width: account_width }
  shared[@number_at()] = if details.has(tag) { id } else { @draw_sequence(edit rng, [tag], :file) }
  var rest: List<Column> = [Column { content: :name, width: name_width }]
  if offsets.has(tag) {
    rest.push(@draw_offset(edit rng))
  } else if details.has(tag) {
    rest.push(@styled(edit rng, :amount))
  }

  if tag is :refund | :correction { rest.push(Column { ..id, content: :reference }) }
  if tag is :file_header {
    symbol = Column { content: :file_symbol, width: 1 }
    rest.push(if coin(edit rng) { symbol } else { @styled(edit rng, :file_number) })
  }

  for _ in 0..rng.below(4) { rest.push(@draw_control(edit rng, tag)) }
  rng.shuffle(edit rest)
  shared + rest
}

fn Shape.draw_offset(self, edit rng: Rng) -> Column {
  within: Reach = if @tags.has(:batch_header) and coin(edit rng) { :batch } else { :file }
  content: Content = match rng.below(4) {
    0 => :offset([:payment], [], within)
    1 => :offset([:refund], [], within)
    2 => :offset([:payment, :refund], [], within)
    else => :offset([:payment], [:refund], within)
  }

  @styled(edit rng, content)
}

// Any record may have any control that makes sense there, so headers and details have totals too.
fn Shape.draw_control(self, edit rng: Rng, tag: Tag) -> Column {
  var above: List<Tag> = []
  if tag is not :file_header { above.push(:file_header) }
  if tag.covers is :detail or tag is :batch_trailer { above.push(:batch_header) }
  if tag is :note | :correction { above.push(:payment) }
  above.retain(parent => @tags.has(parent))
  content: Content = match rng.below(7) {
    0 => :sum(details.filter(kind => @tags.has(kind)), [])
    1 => :sum([:payment], if coin(edit rng) { [:refund] } else { [] })
    2 => :hash(@some_tags(edit rng), pick(edit rng, [2, 5, 8]))
    3 if tag.covers is :file and @block is not none => :blocks
    4 if not above.is_empty() => {
      within = pick(edit rng, above).covers
      return @draw_sequence(edit rng, [tag], within)
    }
    5 if not above.is_empty() => {
      parent = pick(edit rng, above)
      return @draw_same(edit rng, parent)
    }
    else => :count(@some_tags(edit rng))
  }

  @styled(edit rng, content)
}

// It repeats the parent's account, which is copied, or one of its numbers, which are rebuilt.
fn Shape.draw_same(self, edit rng: Rng, parent: Tag) -> Column {
  columns = @columns_of(parent)
  var choices: List<Size> = [@account_at(), @number_at()]
  if columns.find_where(column => column.content is :file_number | :file_symbol) is some(at) {
    choices.push(at)
  }

  at = pick(edit rng, choices)
  Column { content: :same(parent, at), width: columns[at].width }
}

fn quote(text: Str) -> Text { "\"{text}\"" }

fn member(key: Str, value: Str) -> Text { "{quote(key)}: {value}" }

fn object(members: [Text]) -> Text { "\{{members.join(", ")}}" }

fn names(tags: [Tag]) -> Text { "[{tags.map(tag => quote("my {tag.name}")).join(", ")}]" }

pub fn Shape.json(self) -> Text {
  var members: List<Text> = [
    member("decimals", "{@decimals}"),
    member("decimal_point", "{@has_point}"),
    member("ids_within", quote(if @ids_in_batch { "batch" } else { "file" })),
    member("outside_reversals", "{@allows_outside}"),
    member("records", "[{@tags.map(tag => @record_json(tag)).join(",\n")}]"),
  ]
  if @delimiter is some(delimiter) { members.push(member("delimiter", quote(delimiter))) }
  if @has_length { members.push(member("record_length", "{line_width}")) }
  if @block is some(size) {
    var blocks: List<Text> = [member("records", "{size}")]
    if @has_filler { blocks.push(member("filler", quote("#"))) }
    members.push(member("blocks", object(blocks)))
  }

  object(members)
}

fn Shape.field(self, tag: Tag, at: Size) -> Text {
  if @delimiter is not none { return quote("{at + 1}") }
  columns = @columns_of(tag)
  before = columns[..at].sum(column => column.width)
  quote("{before + 1}-{before + columns[at].width}")
}

fn Shape.record_json(self, tag: Tag) -> Text {
  var members: List<Text> = [
    member("name", quote("my {tag.name}")),
    member("role", quote(tag.role)),
  ]
  var controls = List<Text>()
  if details.has(tag) { members.push(member("id", @field(tag, @number_at()))) }
  for at, column in @columns_of(tag) {
    field = @field(tag, at)
    if column.content is :offset(_, _, _) { members.push(member("amount", field)) }
    match column.content {
      :tag => members.push(member("match", "\{{field}: [{quote("{Int(tag)}")}]}"))
      :amount => members.push(member("amount", field))
      :reference => members.push(member("reverses", field))
      :account | :name | :kept_id => {}
      else => controls.push(object([member("at", field)] + @control_json(column)))
    }
  }

  object(members + [member("controls", "[{controls.reversed().join(", ")}]")])
}

fn holds(what: Str) -> Text { member("holds", quote(what)) }

fn Shape.control_json(self, column: Column) -> List<Text> {
  var members: List<Text> = match column.content {
    :count(of) => [holds("count"), member("of", names(of))]
    :sum(of, minus) => [holds("sum"), member("of", names(of)), member("minus", names(minus))]
    :offset(of, minus, within) => [
      holds("offset"),
      member("of", names(of)),
      member("minus", names(minus)),
      member("within", quote(within.name)),
    ]
    :hash(of, digits) => [
      holds("hash"),
      member("of", names(of)),
      member("field", @field(:payment, @account_at())),
      member("digits", "{digits}"),
    ]
    :blocks => [holds("blocks")]
    :sequence(of, within, start) => [
      holds("sequence"),
      member("of", names(of)),
      member("within", quote(within.name)),
      member("start", "{start}"),
    ]
    :same(parent, at) =>
      return [holds("same"), member("of", quote(parent.role)), member("field", @field(parent, at))]
    :file_number => [holds("file_number")]
    :file_symbol => return [holds("file_number"), member("symbols", quote(symbols))]
    :tag | :account | :name | :amount | :kept_id | :reference => panic("that isn't a control")
  }

  if column.has_spaces { members.push(member("padding", quote("spaces"))) }
  if column.is_signed { members.push(member("signed", "true")) }
  if column.never_negative { members.push(member("never_negative", "true")) }
  if column.is_required { members.push(member("required", "true")) }
  if @delimiter is not none and column.width > 0 { members.push(member("width", "{column.width}")) }

  members
}
