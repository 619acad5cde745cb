test "a worse trip doesn't replace the best, and each route has its own" {
  var scores = Saved {}
  scores.keep_best(:adagio, 70)
  scores.keep_best(:adagio, 40)
  scores.keep_best(:presto, 10)
  expect scores.best.get("adagio") == 70 and scores.best.get("presto") == 10
}

test "scores from before there were tours still open, and a worse tour doesn't replace the best" {
  var scores = json.decode<Saved>(`{"is_muted":true,"best":{"adagio":70}}`)
  expect scores.best_purse is none
  scores.keep_best_purse(176)
  scores.keep_best_purse(90)
  expect scores.best_purse == 176 and scores.best.get("adagio") == 70 and scores.is_muted
}
