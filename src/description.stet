// A layout file as the sender writes it. The layout module checks that it makes sense.
import format { Flat }
import json { Json }
import ./fields { Field }
import ./numbers { Padding, Places }

pub type Positive = Int where it >= 1

pub data Description {
  delimiter: Text?,
  record_length: Positive?,
  blocks: Blocks?,
  decimals: Places = 0,
  decimal_point: Bool = false,
  ids_within: IdScope = :file,
  outside_reversals: Bool = false,
  records: List<Record>,
}

// If there's a filler, lines of that character make up the last block.
pub data Blocks { records: BlockSize, filler: Text? }

pub type BlockSize = u16 where it >= 1

// Where a reversal looks for the detail that it refers to.
pub type IdScope = file | batch

pub table Role  | title: Str {
  file_header   | "file header"
  batch_header  | "batch header"
  detail        | "detail"
  addendum      | "addendum"
  batch_trailer | "batch trailer"
  file_trailer  | "file trailer"
}

pub data Record {
  name: Text?,
  role: Role,
  conditions: Map<Field, List<Text>> = Map(),
  cells: Positive??,  // This tells a null, which is refused, from a key that's left out.
  amount: Field?,
  id: Field?,
  reverses: Field?,
  controls: List<Control> = [],
}

// A field whose value depends on other records, so that it has to be rebuilt in each part.
pub type Control =
  | count(Count)
  | sum(Sum)
  | offset(Offset)
  | hash(Hash)
  | blocks(Number)
  | sequence(Sequence)
  | same(Same)
  | file_number(FileNumber)

pub type Scope = file | batch | detail

// Where a number is, and how it's written.
pub data Number { at: Field, width: u8?, padding: Padding = :zeros, signed: Bool = false }

// Each of these is a record's name, a role or "all".
pub type Names = List<Text> where not it.is_empty(), "must name at least one record"

pub data Count { number: Flat<Number>, of: Names }

pub data Sum {
  number: Flat<Number>,
  of: Names,
  minus: List<Text> = [],
  never_negative: Bool = false,
}

pub data Offset {
  number: Flat<Number>,
  of: Names,
  minus: List<Text> = [],
  within: OffsetScope = :file,
  required: Bool = false,
}

// Where the details that an offset balances are.
pub type OffsetScope = file | batch

pub data Hash { number: Flat<Number>, of: Names, field: Field, digits: Positive? }
pub data Sequence { number: Flat<Number>, of: Names?, within: Scope = :file, start: u32 = 1 }
pub data FileNumber { number: Flat<Number>, symbols: Text? }
pub data Same { at: Field, field: Field, of: Role }

pub Description is Json
pub Record is Json { conditions as "match" }
pub Control is Json { tag = :member("holds") }
