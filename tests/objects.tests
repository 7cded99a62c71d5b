// Records and maps.

import canonical { RepeatedField, Schema, Spelling }
import ./support/keys { key }
import ./support/samples { any_case, exact }

test "a field that isn't declared matters, unless the record says otherwise" {
  fields = [("tags"[..], Schema.set(exact))]
  source = `{"tags": [2,1], "steps": [2,1]}`
  expect key(Schema.record(fields), source) == `{"steps":[2,1],"tags":[1,2]}`
  expect key(Schema.record(fields, others: Schema.ignored()), source) == `{"tags":[1,2]}`
}

test "a record's names are exact, unless it says otherwise" {
  schema = Schema.record([("id", Schema.ignored()), ("1.5", Schema.ignored())])
  expect key(schema, `{"id": 1, "ID": 2, "1.5": 3, "1.50": 4}`) == `{"1.50":4,"ID":2}`
}

test "a record finds its fields under any of their spellings" {
  headers = Schema.record(
    [("Date", Schema.ignored()), ("Referer", Schema.text(any_case))],
    names: Spelling(ignore_case: true, aliases: [["referrer", "referer"]]),
  )
  expect key(headers, `{"DATE": 1, "date": 2, "REFERRER": "A", "Host": "B"}`)
    == `{"host":"B","referrer":"a"}`
}

test "a field's name is written folded, unless a group of aliases spells it" {
  fields = [("userId"[..], Schema.number())]
  expect key(Schema.record(fields, names: any_case), `{"USERID":1.0}`) == `{"userid":1}`

  names = Spelling(ignore_case: true, aliases: [["userId"]])
  expect key(Schema.record(fields, names: names), `{"USERID":1.0}`) == `{"userId":1}`
}

test "a record can't declare a field twice" {
  expect Schema.record([("a", exact), ("a", Schema.ignored())]) fails RepeatedField { name: "a" }

  expect "{RepeatedField { name: "a" }}" == `the field "a" is declared twice`
}

test "a record can't declare two fields whose names mean the same" {
  expect Schema.record(
    [("id", exact), ("ID", Schema.ignored())],
    names: any_case,
  ) fails RepeatedField { name: "ID" }
}

test "a map's keys and its values each have their own spelling" {
  source = `{"B": "X", "a": "Y"}`
  expect key(Schema.map(any_case, exact), source) == `{"a":"Y","b":"X"}`
  expect key(Schema.map(Spelling.exact(), Schema.text(any_case)), source) == `{"B":"x","a":"y"}`
}
