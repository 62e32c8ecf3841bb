import system { FakeLog, FakeStdout }

test "the demo shows that preferring quick recipes hurts sourdough" {
  var stdout = FakeStdout.new()
  code = with Console = edit stdout, Log = FakeLog.new() { main() }
  page = stdout.out.utf8_lossy()
  expect code == 0
  expect page.starts_with("score = 1 * text_match + 17 * stars - 0.025 * minutes\n")
  expect page.contains("\"sourdough\" led with Country loaf, and now leads with Discard crackers.")
}

test "cross-validating the demo's searches is unclear, as the README says" {
  options = Options { holdout: :percent(0), folds: :count(5) }
  expect "{rankweights.tune(signals, graded_searches(), options)}" == """
    score = 1 * text_match + 15 * stars - 0.007 * minutes

    signal      start   tuned
    text_match      1       1
    stars           1      15
    saves       0.005       0
    minutes         0  -0.007

    NDCG             queries  before   after  better  worse
    training              10  0.8686  0.9557       4      0
    cross-validated       10  0.8686  0.8611       4      5

    No query got worse.

    Cross-validated gain: -0.0074 (-0.1548 to 0.1399), unclear.

    over the folds  lowest  highest
    text_match           1        1
    stars                3       80
    saves                0    0.005  unsteady
    minutes          -0.03        0  unsteady

    cross-validated loss  fold  before   after
    brisket                  2  1.0000  0.6885
    sourdough                1  1.0000  0.6885
    omelette                 3  1.0000  0.8212
    weeknight chili          3  0.7967  0.6885
    cookies                  5  1.0000  0.9639
    """
}

test "dropping from the demo's formula loses minutes, and hurts cookies" {
  options = Options { holdout: :percent(0), drop_allowance: 0.04 }
  expect "{rankweights.tune(signals, graded_searches(), options)}" == """
    score = 1 * text_match + 15 * stars

    signal      start  tuned
    text_match      1      1
    stars           1     15
    saves       0.005      0
    minutes         0      0

    Dropped: minutes.

    NDCG      queries  before   after  better  worse
    training       10  0.8686  0.9216       3      1

    got worse  side      before   after  top grades before  top grades after
    cookies    training  1.0000  0.9639  3 1 0              3 0 1
    """
}
