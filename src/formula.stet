import ./scores

// A weight for each signal, in the order that the signals were declared.
pub data Formula { names: List<Text>, weights: List<F64> } where names.size == weights.size

// Returns none if no signal has that name.
pub fn Formula.weight(self, name: Str) -> F64? {
  @weights[try @names.find_where(each => each == name)]
}

// Scores a candidate exactly as tuning did. A higher score ranks first.
pub fn Formula.score(self, values: [F64]) -> F64 {
  require values.size == @weights.size

  scores.score(@weights, values).value
}

// Reads as "2 * title - 0.5 * spam", with no term for a weight of zero.
pub Formula is Shown {
  fn text(self) -> Text {
    var out = ""
    for i, weight in @weights {
      if weight == 0.0 { continue }
      if out.is_empty() {
        out.add("{weight}")
      } else {
        out.add(if weight < 0.0 { " - {-weight}" } else { " + {weight}" })
      }

      out.add(" * {as_factor(@names[i])}")
    }

    if out.is_empty() { "0" } else { out }
  }
}

const operators = ascii_set("+-*/%^<>=")

fn as_factor(name: Str) -> Text {
  if name.bytes.find_in(operators) is none { name } else { "({name})" }
}
