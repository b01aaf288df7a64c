{
  "record_length": 94,
  "blocks": { "records": 10, "filler": "9" },
  "decimals": 2,
  "records": [
    {
      "role": "file_header", "match": { "1": ["1"] },
      "controls": [
        { "at": "34", "holds": "file_number", "symbols": "ABCDEFGHIJKLMNOPQRSTUVWXYZ0123456789" }
      ]
    },
    {
      "role": "batch_header", "match": { "1": ["5"] },
      "controls": [{ "at": "88-94", "holds": "sequence" }]
    },
    {
      "name": "debit offset", "role": "detail",
      "match": {
        "1": ["6"], "55-76": ["OFFSET                "],
        "2-3": ["26", "27", "28", "29", "36", "37", "38", "39", "46", "47", "48", "49", "55", "56"]
      },
      "amount": "30-39",
      "controls": [
        { "at": "30-39", "holds": "offset", "of": ["credit"], "within": "batch", "required": true }
      ]
    },
    {
      "name": "credit offset", "role": "detail",
      "match": {
        "1": ["6"], "55-76": ["OFFSET                "],
        "2-3": ["21", "22", "23", "24", "31", "32", "33", "34", "41", "42", "43", "44", "51", "52", "53", "54"]
      },
      "amount": "30-39",
      "controls": [
        { "at": "30-39", "holds": "offset", "of": ["debit"], "within": "batch", "required": true }
      ]
    },
    {
      "name": "credit", "role": "detail",
      "match": {
        "1": ["6"],
        "2-3": ["21", "22", "23", "24", "31", "32", "33", "34", "41", "42", "43", "44", "51", "52", "53", "54"]
      },
      "amount": "30-39"
    },
    {
      "name": "debit", "role": "detail",
      "match": {
        "1": ["6"],
        "2-3": ["26", "27", "28", "29", "36", "37", "38", "39", "46", "47", "48", "49", "55", "56"]
      },
      "amount": "30-39"
    },
    {
      "name": "remittance", "role": "addendum", "match": { "1-3": ["705"] },
      "controls": [
        { "at": "84-87", "holds": "sequence", "of": ["remittance"], "within": "detail" },
        { "at": "88-94", "holds": "same", "field": "88-94", "of": "detail" }
      ]
    },
    {
      "name": "change or return", "role": "addendum", "match": { "1-3": ["798", "799"] },
      "controls": [{ "at": "80-94", "holds": "same", "field": "80-94", "of": "detail" }]
    },
    {
      "role": "batch_trailer", "match": { "1": ["8"] },
      "controls": [
        { "at": "5-10", "holds": "count", "of": ["detail", "addendum"] },
        { "at": "11-20", "holds": "hash", "field": "4-11", "of": ["detail"] },
        { "at": "21-32", "holds": "sum", "of": ["debit", "debit offset"] },
        { "at": "33-44", "holds": "sum", "of": ["credit", "credit offset"] },
        { "at": "88-94", "holds": "same", "field": "88-94", "of": "batch_header" }
      ]
    },
    {
      "role": "file_trailer", "match": { "1": ["9"] },
      "controls": [
        { "at": "2-7", "holds": "count", "of": ["batch_header"] },
        { "at": "8-13", "holds": "blocks" },
        { "at": "14-21", "holds": "count", "of": ["detail", "addendum"] },
        { "at": "22-31", "holds": "hash", "field": "4-11", "of": ["detail"] },
        { "at": "32-43", "holds": "sum", "of": ["debit", "debit offset"] },
        { "at": "44-55", "holds": "sum", "of": ["credit", "credit offset"] }
      ]
    }
  ]
}
