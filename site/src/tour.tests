test "strokes that are jumbled along a ruler are put in order, and turned the right way" {
  places = [0, 8, 7, 1, 2, 12, 10, 5, 4, 13]
  var tour = Tour(places.map(a => places.map(b => (a - b).abs())))
  tour.improve(50)
  expect tour.order.map(end => places[end]) == places.sorted()
  expect tour.cost() == 8
}
