test "a field is quoted only if it has a comma or a double quote" {
  expect field("Ben, Son & Co") == `"Ben, Son & Co"`
  expect field(`"Ivy" Cottage`) == `"""Ivy"" Cottage"`
  name = each(" Elm ", "O'Neil; Sons", "=1+1", "-1", "José", "\u{feff}Elm", `\.`)
  expect field(name) == name
}
