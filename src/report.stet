import unicode
import ./ascent { Step }
import ./cross_validation { CrossValidation, FoldOutcome, WeightRange }
import ./formula { Formula }
import ./means { Quality }
import ./queries { Candidate }
import ./results { Outcome, Results, Setback, Side, is_a_loss_in, lists_all_losses }
import ./shortening { Drop }

pub data Report {
  start: Formula,
  formula: Formula,
  training: Results,
  // This is none if no query was held out.
  held_out: Results?,
  // Every query that got worse, on either side, with the largest loss first.
  suffered: List<Setback>,
  // The ids of the queries that were left out because their candidates don't differ in grade.
  skipped: List<Text>,
  steps: List<Step>,
  // This is false if tuning stopped because it ran out of rounds.
  converged: Bool,
  // The signals that were dropped after the steps, in order. `formula` is what they left.
  drops: List<Drop> = [],
  // The signals whose drops the allowance covered, but were undone to rank no worse than the start,
  // in the order that they would have gone.
  undone: List<Text> = [],
  // This is none unless the options give folds.
  cross_validation: CrossValidation? = none,
}

// The outcomes of the held-out queries, if there are any.
pub spec fn Report.evaluated(self) -> [Outcome] {
  if @held_out is some(evaluation) { evaluation.outcomes } else { [] }
}

pub spec fn Report.lists_exactly_its_losses(self) -> Bool {
  held = @evaluated()
  lists_all_losses(@suffered, :training, @training.outcomes)
    and lists_all_losses(@suffered, :held_out, held)
    and every setback in @suffered {
      is_a_loss_in(setback, if setback.side == :training { @training.outcomes } else { held })
    }
}

// A page for a person to read. It lists every query that got worse with the final formula.
pub Report is Shown {
  fn text(self) -> Text {
    var sections: List<Text> = ["score = {@formula}", @weights_table()]
    if not @drops.is_empty() {
      sections.push("Dropped: {@drops.map(drop => drop.signal).join(", ")}.")
    }

    if not @undone.is_empty() {
      sections.push("Kept, to rank no worse than the start: {@undone.join(", ")}.")
    }

    sections.push(@quality_table())
    if not @converged {
      sections.push("Tuning ran out of rounds, so more of them might help.")
    }

    if not @skipped.is_empty() {
      sections.push(
        "Skipped {@skipped.size.with_noun("query", "queries")} whose candidates don't differ in grade."
      )
    }

    sections.push(if @suffered.is_empty() { "No query got worse." } else { @suffered_table() })
    if @cross_validation is some(validated) { sections.append(validation_sections(validated)) }
    sections.map(section => section.trim_end()).join("\n\n")
  }
}

fn Report.weights_table(self) -> Text {
  var rows: List<List<Text>> = [["signal", "start", "tuned"]]
  for i, name in @formula.names {
    rows.push([name, "{@start.weights[i]}", "{@formula.weights[i]}"])
  }

  unicode.format_table(rows, [:left, :right, :right])
}

fn Report.quality_table(self) -> Text {
  var rows: List<List<Text>> = [["NDCG", "queries", "before", "after", "better", "worse"]]
  rows.push(quality_row(Side.training.title, @training))
  if @held_out is some(held) { rows.push(quality_row(Side.held_out.title, held)) }
  if @cross_validation is some(validated) {
    rows.push(quality_row("cross-validated", without_folds(validated)))
  }

  unicode.format_table(rows, [:left, :right, :right, :right, :right, :right])
}

fn quality_row(title: Str, results: Results) -> List<Text> {
  [
    title,
    "{results.outcomes.size}",
    short(results.before),
    short(results.after),
    "{results.outcomes.count(outcome => outcome.after > outcome.before)}",
    "{results.outcomes.count(outcome => outcome.after < outcome.before)}",
  ]
}

fn without_folds(validated: CrossValidation) -> Results {
  outcomes = validated.outcomes.map(outcome => {
    Outcome { query: outcome.query, before: outcome.before, after: outcome.after }
  })

  Results { before: validated.before, after: validated.after, outcomes }
}

fn Report.suffered_table(self) -> Text {
  var rows: List<List<Text>> = [
    ["got worse", "side", "before", "after", "top grades before", "top grades after"],
  ]
  for setback in @suffered {
    rows.push([
      setback.query,
      setback.side.title,
      short(setback.before),
      short(setback.after),
      grades(setback.top_before, setback.ties_before),
      grades(setback.top_after, setback.ties_after),
    ])
  }

  unicode.format_table(rows, [:left, :left, :right, :right])
}

fn validation_sections(validated: CrossValidation) -> List<Text> {
  estimate = validated.estimate
  interval = "{short(estimate.low)} to {short(estimate.high)}"
  var sections: List<Text> = [
    "Cross-validated gain: {short(estimate.gain)} ({interval}), {estimate.verdict.title}.",
  ]

  unfinished = validated.folds.count(fold => not fold.converged)
  if unfinished > 0 {
    sections.push("{unfinished.with_noun("fold", "folds")} ran out of rounds.")
  }

  sections.push(ranges_table(validated.weights))
  if not validated.suffered.is_empty() { sections.push(losses_table(validated.suffered)) }
  sections
}

fn ranges_table(ranges: [WeightRange]) -> Text {
  var rows: List<List<Text>> = [["over the folds", "lowest", "highest"]]
  for range in ranges {
    var row: List<Text> = [range.signal, "{range.lowest}", "{range.highest}"]
    if range.is_unsteady { row.push("unsteady") }
    rows.push(row)
  }

  unicode.format_table(rows, [:left, :right, :right])
}

const max_losses_shown = 10

fn losses_table(losses: [FoldOutcome]) -> Text {
  var rows: List<List<Text>> = [["cross-validated loss", "fold", "before", "after"]]
  for loss in losses.first_items(max_losses_shown) {
    rows.push([loss.query, "{loss.fold}", short(loss.before), short(loss.after)])
  }

  shown = unicode.format_table(rows, [:left, :right, :right, :right])
  if losses.size > max_losses_shown {
    "{shown}and {losses.size - max_losses_shown} more"
  } else {
    shown
  }
}

fn short(quality: Quality) -> Text { F64(quality).to_fixed(4) }

// Reads as "3 0=1 2=", where the last candidate ties with one below the cutoff.
fn grades(candidates: [Candidate], ties: [Int]) -> Text {
  tied = Set.of(ties)
  var out = ""
  for place, candidate in candidates {
    out.add("{candidate.grade}{if tied.has(place) { "=" } else { " " }}")
  }

  out.trim_end()
}
