// A layout file as the sender writes it. The layout module checks that it makes sense.
import json { Json }
import ./fields { Field }
import ./numbers { Places }

pub type Positive = Int where it >= 1

pub data Description {
  delimiter: Text?,
  record_length: Positive?,
  decimals: Places = 0,
  decimal_point: Bool = false,
  records: List<Record>,
}

pub table Role  | title: Str {
  file_header   | "file header"
  batch_header  | "batch header"
  detail        | "detail"
  addendum      | "addendum"
  batch_trailer | "batch trailer"
  file_trailer  | "file trailer"
}

pub data Record {
  name: Text?,
  role: Role,
  conditions: Map<Field, List<Text>> = Map(),
  amount: Field?,
}

pub Description is Json
pub Record is Json { conditions as "match" }
