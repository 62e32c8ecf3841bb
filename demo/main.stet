// A recipe site has been guessing at four weights. Its editors graded the results of ten searches,
// from 0 (useless) to 3 (just right).
import rankweights { Candidate, Options, Query, Signal }

const signals: List<Signal> = [
  // Only the ratios of the weights matter, so freezing one fixes the scale of the rest.
  Signal { name: "text_match", start: 1.0, limit: :frozen },
  Signal { name: "stars", start: 1.0, limit: :helpful },
  Signal { name: "saves", start: 0.005, limit: :helpful },
  Signal { name: "minutes" },
]

// Each row has a search, a recipe, its grade, and a value for each signal.
const rows: List<(Text, Text, u8, [F64; 4])> = [
  ("pancakes", "Buttermilk pancakes", 3, [9.1, 4.7, 820.0, 20.0]),
  ("pancakes", "Potato pancakes", 1, [7.4, 4.1, 150.0, 45.0]),
  ("pancakes", "Viral cloud bread", 0, [2.0, 3.2, 2400.0, 35.0]),
  ("tomato soup", "Roast tomato soup", 3, [9.5, 4.6, 310.0, 50.0]),
  ("tomato soup", "Minestrone", 1, [4.8, 4.4, 900.0, 70.0]),
  ("tomato soup", "Canned soup hack", 1, [8.8, 2.9, 1200.0, 10.0]),
  ("quick pasta", "Aglio e olio", 3, [6.0, 4.8, 640.0, 15.0]),
  ("quick pasta", "Lasagne", 0, [5.1, 4.9, 1900.0, 150.0]),
  ("quick pasta", "Pasta bake", 1, [6.6, 4.0, 420.0, 55.0]),
  ("easy curry", "Chickpea curry", 3, [7.0, 4.5, 380.0, 25.0]),
  ("easy curry", "Lamb rendang", 1, [7.3, 4.8, 510.0, 210.0]),
  ("easy curry", "Curry puffs", 0, [5.0, 3.6, 90.0, 80.0]),
  ("brisket", "Smoked brisket", 3, [9.0, 4.9, 700.0, 600.0]),
  ("brisket", "Brisket sandwich", 1, [8.1, 4.0, 260.0, 15.0]),
  ("brisket", "Beef stir fry", 0, [2.2, 4.3, 540.0, 20.0]),
  ("cookies", "Chocolate chip cookies", 3, [8.4, 4.9, 3100.0, 30.0]),
  ("cookies", "Cookie dough dip", 1, [8.9, 3.8, 400.0, 10.0]),
  ("cookies", "Macarons", 0, [3.9, 4.2, 650.0, 180.0]),
  ("salad", "Greek salad", 3, [8.7, 4.6, 280.0, 10.0]),
  ("salad", "Potato salad", 2, [8.9, 4.4, 610.0, 90.0]),
  ("salad", "Baked feta pasta", 0, [1.1, 4.3, 2800.0, 40.0]),
  ("omelette", "French omelette", 3, [9.3, 4.5, 190.0, 8.0]),
  ("omelette", "Spanish tortilla", 2, [5.9, 4.7, 730.0, 50.0]),
  ("omelette", "Quiche", 0, [3.0, 4.6, 1100.0, 95.0]),
  ("weeknight chili", "Pantry chili", 3, [7.2, 4.4, 350.0, 30.0]),
  ("weeknight chili", "All-day chili", 1, [7.6, 4.8, 980.0, 360.0]),
  ("weeknight chili", "Cornbread", 0, [1.9, 4.5, 760.0, 35.0]),
  ("sourdough", "Country loaf", 3, [9.4, 4.8, 1500.0, 1440.0]),
  ("sourdough", "Discard crackers", 1, [7.0, 4.3, 480.0, 40.0]),
  ("sourdough", "Soda bread", 0, [3.1, 4.2, 390.0, 50.0]),
]

// Gathers the rows of each search into one query, wherever they are in the list.
fn graded_searches() -> List<Query> {
  var searches = Map<Text, List<Candidate>>()
  for (search, recipe, grade, values) in rows {
    searches.get_or_insert(search, [])
      .push(Candidate { id: recipe, grade, values: copy values[..] })
  }

  searches.map((search, candidates) => Query { id: search, candidates })
}

fn main() {
  // With more searches than these, leave the options out, and a fifth of them are held out.
  options = Options { holdout: :named(["tomato soup", "quick pasta", "sourdough"]) }
  report = rankweights.tune(signals, graded_searches(), options)
  Console.print("{report}")

  if report.suffered.first() is some(worst) {
    Console.print(
      "\n\"{worst.query}\" led with {worst.top_before[0].id}, and now leads with {worst.top_after[0].id}."
    )
  }

  Console.print("A new recipe scores {report.formula.score([8.0, 4.5, 120.0, 25.0]).to_fixed(2)}.")
}
