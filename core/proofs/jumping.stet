// Why a pointer never passes an outlet, and goes twice as far in each round until it gets to one.

part of jumping

proof fn basins_grow_downstream(downstream: [u32], at: Int) {
  require is_sound(downstream), 0 <= at < downstream.size, downstream[at] != sea
  claim downstream[at] < downstream.size
  claim basin_size(downstream, at) < basin_size(downstream, downstream[at]) <= downstream.size

  next = downstream[at]
  drainage.a_sound_network_has_no_fault(downstream, at)
  drainage.basins_shrink_upstream(downstream, at, next)
}

// The subcatchment of the first outlet that a reach's water meets.
spec fn first_number(downstream: [u32], numbers: [u32], at: Int) -> Int {
  decreases max(downstream.size - basin_size(downstream, at), 0)

  if not (can_assign(downstream, numbers) and 0 <= at < downstream.size) { return unlisted }
  if numbers[at] != unlisted { return numbers[at] }
  proof basins_grow_downstream(downstream, at)
  first_number(downstream, numbers, downstream[at])
}

// Each link adds a reach to the basin, so basins stand in for how far a pointer goes.
spec fn points(downstream: [u32], numbers: [u32], at: Int, to: Int, links: Int) -> Bool {
  0 <= to < numbers.size
    and first_number(downstream, numbers, at) == first_number(downstream, numbers, to)
    and (numbers.get(at) == unlisted or to == at)
    and (numbers[to] != unlisted
      or basin_size(downstream, to) >= basin_size(downstream, at) + links)
}

spec fn all_point(downstream: [u32], numbers: [u32], pointers: [u32], links: Int) -> Bool {
  pointers.size == numbers.size
    and every at, to in pointers { points(downstream, numbers, at, to, links) }
}

proof fn the_pointers_start(downstream: [u32], numbers: [u32], pointers: [u32]) {
  require can_assign(downstream, numbers), pointers.size == numbers.size
  require every at, to in pointers {
    if numbers[at] == unlisted { to == downstream[at] } else { to == at }
  }

  claim all_point(downstream, numbers, pointers, 1)

  prove every at, to in pointers { points(downstream, numbers, at, to, 1) } by {
    if numbers[at] == unlisted { basins_grow_downstream(downstream, at) }
  }
}

proof fn a_round_doubles(
  downstream: [u32],
  numbers: [u32],
  pointers: [u32],
  further: [u32],
  links: Int,
) {
  require can_assign(downstream, numbers),
    all_point(downstream, numbers, pointers, links),
    links > 0
  require further.size == pointers.size,
    every at, to in pointers { pointers.get(to) == further[at] }
  claim all_point(downstream, numbers, further, 2 * links)
  claim if further == pointers {
    every at, to in pointers { numbers[to] == first_number(downstream, numbers, at) }
  } else {
    links < downstream.size
  }

  prove every to in pointers { numbers[to] != unlisted or links < downstream.size } by {
    if numbers[to] == unlisted { basins_grow_downstream(downstream, to) }
  }
}
