// Spots the orders that were already placed, however they're written.

import canonical { Schema, Spelling }

const requests: List<Text> = [
  `{"request_id": 1, "currency": "USD", "total": 19.90, "colors": ["grey", "Red"]}`,
  `{"colors": ["red", "GRAY", "grey"], "total": 19.9, "currency": "$", "request_id": 2}`,
  `{"request_id": 3, "currency": "usd", "total": 199, "colors": ["grey", "Red"]}`,
  `{"request_id": 4, "sizes": {"M": 2, "medium": 2.0, "L": 1}}`,
  `{"request_id": 5, "sizes": {"M": 2, "medium": 3}}`,
  `{"request_id": 6, "total": }`,
  `{"request_id": 7, "total": 5}`,
  `{"request_id": 8, "total": 5, "qty": 1.0, "colors": [], "note": null}`,
  `{"request_id": 9, "total": 5, "sizes": {"M": 0.0}}`,
  `{"request_id": 10, "colors": "Grey", "lines": {"sku": "A", "qty": 2.0}}`,
  `{"request_id": 11, "colors": ["gray"], "lines": [{"qty": 2, "sku": "A"}]}`,
]

fn order_schema() -> Schema {
  currency = Spelling(ignore_case: true, aliases: [["USD", "$"], ["EUR", "€"]])
  color = Spelling(ignore_case: true, aliases: [["gray", "grey"]])
  size = Spelling(ignore_case: true, aliases: [["S", "small"], ["M", "medium"], ["L", "large"]])

  // One color or one line may be sent without a list around it.
  colors = Schema.set(Schema.text(color), accept_lone_value: true)
  lines = Schema.list(Schema.record([("qty", Schema.number())]), accept_lone_value: true)

  // A member that holds a default is the same as one that's missing. Null is a default for them
  // all.
  Schema.record_with_defaults(
    [
      ("request_id", Schema.ignored(), []),
      ("currency", Schema.text(currency), []),
      ("total", Schema.number(), []),
      ("qty", Schema.number(), ["1"]),
      ("colors", colors, ["[]"]),
      ("lines", lines, []),
      ("sizes", Schema.map_with_defaults(size, Schema.number(), ["0"]), [`{}`]),
    ],
    defaults: ["null"],
  )
}

fn main() {
  schema = order_schema()
  var first_with_key = Map<Text, Int>()
  for index, request in requests {
    number = index + 1
    order = canonical.normalize(schema, request) catch problem {
      Console.print("{number} is refused: {problem}")
      continue
    }

    if first_with_key.get(order.key) is some(first) {
      Console.print("{number} repeats {first}")
    } else {
      Console.print("{number} is new: {order.key}")
      first_with_key[order.key] = number
    }
  }
}
