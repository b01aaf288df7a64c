import random
import ./drawn_layouts
import ./samples { changed, file_funded_json, funded_json, payments_json }

fn problem(text: Str) -> Text {
  _ = parse(text) catch e { return e.reason }
  "none"
}

// The problem with the example layout after one change to it.
fn problem_after(from: Str, to: Str) -> Text { problem(changed(payments_json(), from, to)) }

test "a line is of the first kind that it matches" {
  layout = parse(`
    {"records": [
    {"name": "debit", "role": "detail", "match": {"1": ["6"], "2-3": ["27", "37"]}, "amount": "4"},
    {"name": "other", "role": "detail", "match": {"1": ["6"]}, "amount": "4"}]}
    `)
  expect layout.classify("637") == 0 and layout.classify("622") == 1 and layout.classify("6") == 1
  expect layout.classify("727") is none
}

test "a misspelled option isn't ignored" {
  expect problem_after(`"decimals"`, `"decimal"`).contains("decimal")
}

test "the roles have to make a file" {
  expect problem(`{"records": []}`) == "no record has the role detail"
  expect problem_after(`"role": "batch_header"`, `"name": "x", "role": "addendum"`)
    == "a batch trailer needs a batch header"
  expect problem_after(`"name": "reversal"`, `"name": "payment"`)
    == "payment: two records have this name"
}

test "every detail has an amount, and nothing else does" {
  expect problem(`{"records": [{"role": "detail"}]}`) == "detail: a detail needs an amount"
  expect problem_after(`"role": "addendum"`, `"role": "addendum", "amount": "3"`)
    == "addendum: only a detail has an amount"
}

test "fields have to suit the format" {
  expect problem_after(`","`, each(`""`, `",,"`, `"é"`, `"."`, `"7"`)).starts_with("the delimiter")
  expect problem_after(`"1": ["PAY"]`, `"1-2": ["PAY"]`)
    == "payment: field 1-2 must be a single cell"
  expect problem(`{"record_length": 5, "records": [{"role": "detail", "amount": "2-6"}]}`)
    == "detail: field 2-6 is past the end of the record"
  expect problem(`{"records": [{"role": "detail", "match": {"1": ["DD"]}, "amount": "2"}]}`)
    == "detail: a text to match isn't as wide as field 1"
}

test "cells are a whole number from 1, in a delimited file" {
  described = `{"delimiter": ",", "records": [{"role": "detail", "amount": "1", "cells": 1}]}`
  expect problem(described) == "none"
  expect problem(changed(described, `"delimiter": ",", `, ""))
    == "detail: only a delimited file's records have cells"
  wrong = each("0", "-1", "1.5", `"2"`, "true", "null", "[2]")
  expect problem(changed(described, ": 1}", ": {wrong}}")).contains("cells")
}

test "a control can't overwrite an amount, a record's type or another control" {
  moved = each(`"1", "holds": "count"`, `"3", "holds": "count"`)
  expect problem_after(`"2", "holds": "count"`, moved)
    .ends_with("is rebuilt in each part, so it can't overlap another")
  expect problem(`
    {"records": [{"role": "detail", "amount": "2-6", "controls": [{"at": "1-2", "holds": "sequence"}]}]}
    `)
    == "detail: field 1-2 is rebuilt in each part, so it can't overlap another"
}

// The problem with a fixed-width layout whose details have one control.
fn problem_with(control: Str) -> Text {
  problem(
    changed(
      `
        {"records": [
          {"role": "file_header", "match": {"1": ["H"]}},
          {"role": "detail", "amount": "1", "controls": [{"at": "2-3", CONTROL}]}]}
        `,
      "CONTROL",
      control,
    )
  )
}

test "a control has to make sense where it is" {
  expect problem_with(`"holds": "sequence"`) == "none"
  expect problem_with(`"holds": "sequence", "witin": "file"`).contains("witin")
  expect problem_with(`"holds": "sequence", "within": "batch"`) == "detail: it isn't inside a batch"
  expect problem_with(`"holds": "sequence", "of": ["file_header"]`)
    == "detail: a sequence has to count the record that it's in"
  expect problem_with(`"holds": "sequence", "width": 3`)
    == "detail: only a delimited file's fields have a width"
  expect problem_with(`"holds": "count", "of": ["detial"]`)
    == `detail: no record has the name or role "detial"`
  expect problem_with(`"holds": "sum", "of": ["all"]`) == "detail: only details can be summed"
  expect problem_with(`"holds": "same", "field": "2-3", "of": "detail"`)
    == "detail: it can only repeat a field of a header or a detail that it's under"
  expect problem_with(`"holds": "same", "field": "2-4", "of": "file_header"`)
    == "detail: field 2-3 isn't as wide as 2-4"
}

test "only a sum can be marked never_negative" {
  expect problem_with(`"holds": "sum", "of": ["detail"], "never_negative": true`) == "none"
  other = each(
    `"count", "of": ["detail"]`,
    `"hash", "of": ["detail"], "field": "1"`,
    `"blocks"`,
    `"sequence"`,
    `"same", "field": "2-3", "of": "file_header"`,
    `"file_number"`,
  )
  expect problem_with("\"holds\": {other}, \"never_negative\": true")
    .ends_with("isn't allowed here")
}

test "only an offset can be required" {
  expect problem(changed(funded_json, `"batch"}`, `"batch", "required": true}`)) == "none"
  other = each(
    `"count", "of": ["detail"]`,
    `"sum", "of": ["detail"]`,
    `"hash", "of": ["detail"], "field": "1"`,
    `"blocks"`,
    `"sequence"`,
    `"same", "field": "2-3", "of": "file_header"`,
    `"file_number"`,
  )
  expect problem_with("\"holds\": {other}, \"required\": true").ends_with("isn't allowed here")
}

test "references have to be able to follow their ids" {
  expect problem_after(`"role": "addendum"`, `"role": "addendum", "id": "2"`)
    == "addendum: only a detail has an id"
  expect problem(payments_json().replace(`"id": "2",`, ""))
    == "reversal: no detail has an id to refer to"
  expect problem_after(`"id": "2", "reverses"`, `"id": "3", "reverses"`)
    == "if an id is rebuilt, every id must be exactly a number of the same sequence"
  expect problem_after(`"decimals"`, `"outside_reversals": true, "decimals"`)
    == "ids that are renumbered can't have outside reversals"
  expect problem(`
    {"records": [
      {"role": "batch_header", "match": {"1": ["H"]}},
      {"role": "detail", "amount": "1", "id": "2", "reverses": "3",
       "controls": [{"at": "2", "holds": "sequence", "within": "batch"}]}]}
    `)
    == `ids that start again in each batch need "ids_within": "batch"`
}

test "blocks and hashes have to be complete" {
  expect problem_with(`"holds": "blocks"`)
    == "detail: only the file's header or trailer can count blocks"
  expect problem_with(`"holds": "hash", "of": ["detail"], "field": "3-4"`)
    == "detail: field 3-4 is rebuilt in each part, so it can't be hashed"
  expect problem_after(`"decimals"`, `"blocks": {"records": 10, "filler": "9"}, "decimals"`)
    == "filler needs a record_length"
}

test "a layout with any position in it is read or refused" (first: Int, last: Int, is_hash: Bool) {
  rule = if is_hash { `"hash", "of": ["all"], "field": "1"` } else { `"sequence"` }
  control = "\{\"at\": \"{first}-{last}\", \"holds\": {rule}}"
  _ = problem(
    changed(`{"records": [{"role": "detail", "amount": "1", "controls": [C]}]}`, "C", control)
  )
}

test "a drawn layout is accepted" (seed: u32) {
  var rng = random.new(seed)
  expect problem(drawn_layouts.draw(edit rng).json()) == "none"
}

test "an offset has to be its own kind's amount" {
  expect problem(funded_json) == "none" and problem(file_funded_json()) == "none"
  expect problem(changed(funded_json, `"2", "holds": "offset"`, `"3", "holds": "offset"`))
    == "funding: an offset has to be a detail's amount"
  expect problem(changed(funded_json, `"count", "of": ["detail"]`, `"offset", "of": ["pay"]`))
    == "batch trailer: an offset has to be a detail's amount"
  expect problem(changed(funded_json, `"batch"}`, `"batch"}, {"at": "2", "holds": "sequence"}`))
    == "funding: field 2 is rebuilt in each part, so it can't overlap another"
}

test "an offset takes in only details that aren't offsets" {
  named = each(`["pay"]`, `["refund"]`)
  expect problem(changed(funded_json, named, each(`["funding"]`, `["detail"]`)))
    == "funding: an offset can't take in funding, which is an offset"
  expect problem(changed(funded_json, named, `["all"]`)) == "funding: only details can be summed"
  second = `["R"]}, "controls": [{"at": "2", "holds": "offset", "of": ["pay"]}]`
  expect problem(changed(funded_json, `["R"]}`, second))
    == "funding: an offset can't take in refund, which is an offset"
}

test "an offset covers the file, or a batch if the layout has them" {
  expect problem(changed(funded_json, `"batch"}`, `"detail"}`)).contains("within")
  expect problem(`
    {"records": [
      {"name": "pay", "role": "detail", "match": {"1": ["P"]}, "amount": "2"},
      {"name": "funding", "role": "detail", "amount": "2", "controls": [
        {"at": "2", "holds": "offset", "of": ["pay"], "within": "batch"}]}]}
    `)
    == "funding: the layout has no batches to offset"
}
