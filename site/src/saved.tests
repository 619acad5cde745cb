test "a worse trip doesn't replace the best, and each route has its own" {
  var scores = Saved {}
  scores.keep_best(:adagio, 70)
  scores.keep_best(:adagio, 40)
  scores.keep_best(:presto, 10)
  expect scores.best.get("adagio") == 70 and scores.best.get("presto") == 10
}
