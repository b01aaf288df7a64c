{
  "delimiter": ",",
  "decimals": 2,
  "decimal_point": true,
  "records": [
    {
      "role": "file_header", "match": { "1": ["FILE"] }, "cells": 4,
      "controls": [{ "at": "4", "holds": "file_number" }]
    },
    {
      "role": "batch_header", "match": { "1": ["BATCH"] }, "cells": 3,
      "controls": [{ "at": "2", "holds": "sequence" }]
    },
    {
      "name": "payment", "role": "detail", "match": { "1": ["PAY"] }, "cells": 4,
      "amount": "4", "id": "2",
      "controls": [{ "at": "2", "holds": "sequence" }]
    },
    {
      "name": "reversal", "role": "detail", "match": { "1": ["REV"] }, "cells": 5,
      "amount": "4", "id": "2", "reverses": "5",
      "controls": [{ "at": "2", "holds": "sequence" }]
    },
    {
      "role": "addendum", "match": { "1": ["NOTE"] }, "cells": 3,
      "controls": [{ "at": "2", "holds": "same", "field": "2", "of": "detail" }]
    },
    {
      "role": "batch_trailer", "match": { "1": ["TOTAL"] }, "cells": 4,
      "controls": [
        { "at": "2", "holds": "same", "field": "2", "of": "batch_header" },
        { "at": "3", "holds": "count", "of": ["detail"] },
        { "at": "4", "holds": "sum", "of": ["payment"], "minus": ["reversal"] }
      ]
    },
    {
      "role": "file_trailer", "match": { "1": ["END"] }, "cells": 4,
      "controls": [
        { "at": "2", "holds": "count", "of": ["batch_header"] },
        { "at": "3", "holds": "count", "of": ["all"] },
        { "at": "4", "holds": "sum", "of": ["payment"], "minus": ["reversal"] }
      ]
    }
  ]
}
