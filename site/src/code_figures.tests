test "entering one code's figures into another changes one at a time, until the two are the same" (
  one: Code,
  other: Code,
) {
  var code = one
  for row, figure in of_code(other) {
    code = figure.field.entered(figure.text, code) else panic("a figure's own text is taken")
    expect of_code(code) == of_code(other)[..=row] + of_code(one)[row + 1..]
  }

  expect code == other
}

test "a sentence gives a count of people with its commas, and the editor without" {
  expect of_code(Code { single_exit_allowance: 1000 })[3]
    is Figure { text: "1000", amount: "1,000 people", .. }
}
