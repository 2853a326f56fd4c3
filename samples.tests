import sim
import tasks
import ./catchment

expect river(:unbranched, 4).downstream == [sea, 0, 1, 2]
expect river(:forked, 7).downstream == [sea, 0, 0, 1, 1, 2, 2]
expect river(:comb, 7).downstream == [sea, 0, 0, 2, 2, 4, 4]
expect river(:lake, 4).downstream == [sea, 0, 0, 0]

test "a sample is one river that flows toward reach 0" (shape: Shape, size: u8, seed: u32) {
  sample = river(shape, size, seed)
  expect sample.downstream.size == size and sample.areas.size == size
  expect sample.areas.all(area => 1 <= area <= 1000)
  for reach, next in sample.downstream {
    expect if reach == 0 { next == sea } else { next < reach }
  }
}

test "the seed decides the sample" {
  expect river(:hillside, 100, seed: 1) == river(:hillside, 100, seed: 1)
  expect river(:hillside, 100, seed: 1).downstream != river(:hillside, 100, seed: 2).downstream
}

test "a small hillside has known links, areas and totals" {
  River { downstream, areas } = river(:hillside, 9, seed: 1)
  expect downstream == [sea, 0, 1, 1, 2, 2, 3, 3, 5]
  expect areas == [138, 510, 837, 934, 894, 914, 13, 848, 561]
  expect catchment.measure(downstream, areas).totals
    == [5649, 5511, 3206, 1795, 894, 1475, 13, 848, 561]
}

// Lists the links by the areas at their two ends, which don't depend on how reaches are numbered.
fn links(sample: River) -> List<(Int, Int)> {
  List
    .filled_by(sample.areas.size, reach => {
      next = sample.downstream[reach]
      (sample.areas[reach], if next == sea { 0 } else { sample.areas[next] })
    })
    .sorted()
}

test "shuffling changes the numbers and nothing else" {
  sample = river(each(Shape.all), 100)
  expect sample.shuffled() != sample
  expect links(sample.shuffled()) == links(sample)
}

test "shuffling doesn't quietly drop an area that has no link" {
  sim.allow_panics(1)
  uneven = River { downstream: [sea, 0], areas: [1, 2, 4] }
  expect tasks.isolated(() => uneven.shuffled().areas.sum()) fails _
}

test "shuffling doesn't quietly mend a link to a missing reach" {
  sim.allow_panics(1)
  broken = River { downstream: [sea, 2], areas: [1, 2] }
  expect tasks.isolated(() => broken.shuffled().areas.sum()) fails _
}
