import ./samples { odd_notebook }

test "a search keeps the storm, and never ends with a worse plan than it began with" {
  book = odd_notebook(each(0..20))
  var search = Search(book.plan, book.guesses)
  search.advance(100)
  found = search.best_plan()
  expect found.storm == book.plan.storm
  expect merit(weigh(found, book.guesses).outcome) >= merit(weigh(book.plan, book.guesses).outcome)
}
