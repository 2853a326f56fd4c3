import ../sequential

test "an awkward network is one sound river" {
  network = river(each(Awkward.all), 75)
  expect network.downstream.count(next => next == sea) == 1
  expect sequential.totals(network.downstream, List.filled(70, 1)).max() == 70
}
