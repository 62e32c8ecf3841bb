fn abc(take weights: List<F64>) -> Formula { Formula { names: ["a", "b", "c"], weights } }

test "a formula reads as a sum" {
  expect "{abc([2.0, -0.5, 0.00003])}" == "2 * a - 0.5 * b + 0.00003 * c"
  expect "{abc([0.0, -1.5, 0.0])}" == "-1.5 * b"
  expect "{abc([0.0, -0.0, 0.0])}" == "0"
}

test "it scores values, and finds a weight by name" {
  formula = abc([2.0, -0.5, 0.0])
  expect formula.score([3.0, 4.0, 9.0]) == 4.0 and formula.score([0.0, 4.0, 9.0]) == -2.0
  expect formula.weight("b") == -0.5 and formula.weight("d") is none
}

test "a name is in parentheses just if it has an operator, in any term" {
  symbol = Char(u8(each(32..127)))
  name = each("{symbol}", "{symbol}é", "a{symbol}b", "(a) {symbol} (b)", "a{symbol}")
  is_operator = symbol is '+' | '-' | '*' | '/' | '%' | '^' | '<' | '>' | '='
  factor = if is_operator { "({name})" } else { name }
  formula = Formula { names: List.filled(3, name), weights: [-1.0, 2.0, -3.0] }
  expect "{formula}" == "-1 * {factor} + 2 * {factor} - 3 * {factor}"
}
