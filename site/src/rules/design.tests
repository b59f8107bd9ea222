import ./helpers { flutter_design }

test "any name comes through its code" (name: Text) {
  design = flutter_design(name, 1)
  expect Design.from_code(design.to_code()) == design
}

test "a code that's cut short anywhere can't be read" {
  code = flutter_design("<b>Ré & 100%?</b> #1", 0).to_code()
  for size in 0..code.size { expect Design.from_code(code[..size]) is none }
}

test "a code can't be read if it has a place that's off the grid, or a part missing" {
  (part, damage) = each(
    (`"column":6`, `"column":30`),
    (`"column":6`, `"column":7`),
    (`"row":8`, `"row":-2`),
    (`"name":"Mine",`, ""),
    (`,"radius":4`, ""),
  )
  text = json.encode(flutter_design("Mine", 0)).replace(part, damage)
  expect Design.from_code(code_prefix + codec.base64_url(text)) is none
}
