{
  "delimiter": ",",
  "decimals": 2,
  "decimal_point": true,
  "records": [
    { "role": "file_header", "match": { "1": ["FILE"] } },
    { "role": "batch_header", "match": { "1": ["BATCH"] } },
    { "name": "payment", "role": "detail", "match": { "1": ["PAY"] }, "amount": "4" },
    { "name": "reversal", "role": "detail", "match": { "1": ["REV"] }, "amount": "4" },
    { "role": "addendum", "match": { "1": ["NOTE"] } },
    { "role": "batch_trailer", "match": { "1": ["TOTAL"] } },
    { "role": "file_trailer", "match": { "1": ["END"] } }
  ]
}
