// Why each outlook is true, and why a reach that finds itself has measured its loop.

part of loops

// Having left `from`, its water first gets to `to` after this many links.
spec fn first_arrives(downstream: [u32], from: Int, to: Int, links: Int) -> Bool {
  links > 0
    and after(downstream, from, links) == to
    and every k in 1..links { after(downstream, from, k) != to }
}

spec fn sees(downstream: [u32], at: Int, outlook: Outlook, links: Int) -> Bool {
  opaque
  outlook.end == after(downstream, at, links)
    and first_arrives(downstream, at, outlook.lowest, outlook.distance)
    and every k in 1..links + 1 { after(downstream, at, k) >= outlook.lowest }
}

spec fn all_see(downstream: [u32], outlooks: [Outlook], links: Int) -> Bool {
  links > 0
    and outlooks.size == downstream.size <= sea
    and every at, outlook in outlooks { sees(downstream, at, outlook, links) }
}

// What one round makes of `near`.
spec fn extends(outlooks: [Outlook], links: Int, near: Outlook, whole: Outlook) -> Bool {
  if near.end == sea { return whole == near }
  outlooks.get(near.end) is some(far)
    and whole.end == far.end
    and whole.lowest == min(near.lowest, far.lowest)
    and whole.distance
      == if far.lowest < near.lowest { links + far.distance } else { near.distance }
}

spec fn all_extend(outlooks: [Outlook], links: Int, own: [Outlook], further: [Outlook]) -> Bool {
  further.size == own.size and every k, near in own { extends(outlooks, links, near, further[k]) }
}

// Whether any of the first `count` found a lower reach.
spec fn any_fell(own: [Outlook], further: [Outlook], count: Int) -> Bool {
  any k, near in own {
    k < count and k < further.size and further[k].lowest < near.lowest
  }
}

// However far the water goes, it comes to nothing lower.
spec fn is_final(downstream: [u32], at: Int, outlook: Outlook) -> Bool {
  opaque
  is_reach(downstream, at)
    and first_arrives(downstream, at, outlook.lowest, outlook.distance)
    and every lower in 0..Int(outlook.lowest) { not flows_to(downstream, downstream[at], lower) }
}

proof fn links_add_up(downstream: [u32], from: Int, first: Int, more: Int) {
  require first >= 0, more >= 0
  decreases first
  claim after(downstream, after(downstream, from, first), more)
    == after(downstream, from, first + more)

  if first > 0 and is_reach(downstream, from) {
    links_add_up(downstream, downstream[from], first - 1, more)
  }
}

proof fn an_outlook_doubles(
  downstream: [u32],
  outlooks: [Outlook],
  links: Int,
  at: Int,
  whole: Outlook,
) {
  require all_see(downstream, outlooks, links), 0 <= at < outlooks.size
  require extends(outlooks, links, outlooks[at], whole)
  claim sees(downstream, at, whole, 2 * links)
  claim if whole.lowest < outlooks[at].lowest { links <= downstream.size }

  near = outlooks[at]
  prove every k in links..2 * links + 1 {
    after(downstream, at, k) == after(downstream, near.end, k - links)
  } by {
    links_add_up(downstream, at, links, k - links)
  }

  if near.end != sea {
    far = outlooks[near.end]
    if far.lowest < near.lowest {
      prove every k in links..links + far.distance + 1 {
        after(downstream, at, k) == after(downstream, near.end, k - links)
      } by {
        links_add_up(downstream, at, links, k - links)
      }

      each_link_adds_a_reach(downstream, at, whole.lowest, whole.distance, links)
    }
  }
}

proof fn a_round_doubles(downstream: [u32], outlooks: [Outlook], further: [Outlook], links: Int) {
  require all_see(downstream, outlooks, links), all_extend(outlooks, links, outlooks, further)
  claim all_see(downstream, further, 2 * links)
  claim if any_fell(outlooks, further, outlooks.size) { links <= downstream.size }

  prove every at, whole in further {
    sees(downstream, at, whole, 2 * links)
      and (whole.lowest >= outlooks[at].lowest or links <= downstream.size)
  } by {
    an_outlook_doubles(downstream, outlooks, links, at, whole)
  }
}

// No outlook would fall in another round.
spec fn are_settled(outlooks: [Outlook]) -> Bool {
  every near in outlooks {
    near.end == sea or (near.end < outlooks.size and outlooks[near.end].lowest >= near.lowest)
  }
}

proof fn nothing_is_lower(downstream: [u32], outlooks: [Outlook], links: Int, at: Int, k: Int) {
  require all_see(downstream, outlooks, links),
    are_settled(outlooks),
    0 <= at < outlooks.size,
    k > 0
  decreases k
  claim after(downstream, at, k) >= outlooks[at].lowest

  near = outlooks[at]
  if k > links {
    links_add_up(downstream, at, links, k - links)
    if near.end != sea {
      nothing_is_lower(downstream, outlooks, links, near.end, k - links)
    }
  }
}

proof fn a_settled_outlook_is_final(downstream: [u32], outlooks: [Outlook], links: Int, at: Int) {
  require all_see(downstream, outlooks, links), are_settled(outlooks), 0 <= at < outlooks.size
  claim is_final(downstream, at, outlooks[at])

  near = outlooks[at]
  prove every count: Count {
    after(downstream, downstream[at], count.links) >= near.lowest
  } by {
    nothing_is_lower(downstream, outlooks, links, at, max(count.links, 0) + 1)
  }
}

spec fn comes_to(downstream: [u32], from: Int, to: Int, links: Int) -> Bool {
  any k in 1..links + 1 { after(downstream, from, k) == to }
}

// Water can't pass a reach twice on its way to somewhere new.
proof fn each_link_adds_a_reach(downstream: [u32], from: Int, to: Int, distance: Int, links: Int) {
  require first_arrives(downstream, from, to, distance), 0 <= links <= distance
  require is_reach(downstream, after(downstream, from, links))
  decreases links
  claim range_list(0, downstream.size).count(at => comes_to(downstream, from, at, links)) == links

  if links > 0 {
    last = after(downstream, from, links)
    links_add_up(downstream, from, links - 1, 1)
    each_link_adds_a_reach(downstream, from, to, distance, links - 1)
    links_add_up(downstream, from, links, distance - links)
    prove every k in 1..links { after(downstream, from, k) != last } by {
      links_add_up(downstream, from, k, distance - links)
    }

    count_differs_at(
      range_list(0, downstream.size),
      last,
      at => comes_to(downstream, from, at, links),
      at => comes_to(downstream, from, at, links - 1),
    )
  }
}

proof fn one_lap_has_it_all(downstream: [u32], at: Int, length: Int, links: Int) {
  require first_arrives(downstream, at, at, length)
  decreases max(links, 0)
  claim comes_to(downstream, at, after(downstream, at, links), length)

  if links > length {
    links_add_up(downstream, at, length, links - length)
    one_lap_has_it_all(downstream, at, length, links - length)
  }
}

proof fn a_lap_is_the_length(downstream: [u32], at: Int, length: Int) {
  require is_reach(downstream, at), first_arrives(downstream, at, at, length)
  claim course_length(downstream, at) == length

  prove every count: Count {
    comes_to(downstream, at, after(downstream, at, count.links), length)
  } by {
    one_lap_has_it_all(downstream, at, length, count.links)
  }

  // So the reaches that its water comes to are just those of one lap.
  prove every to in 0..downstream.size {
    flows_to(downstream, at, to) == comes_to(downstream, at, to, length)
  }

  each_link_adds_a_reach(downstream, at, at, length, length)
}

proof fn a_loop_comes_back(downstream: [u32], at: Int, links: Int) {
  require is_on_loop(downstream, at)
  decreases max(links, 0)
  claim flows_to(downstream, after(downstream, at, links), at)

  drainage.flows_on(downstream, at, at)
  if links > 0 {
    next = downstream[at]
    drainage.flows_after(downstream, at, Count { links: 1 })
    drainage.a_loop_has_no_way_out(downstream, at, next)
    a_loop_comes_back(downstream, next, links - 1)
    drainage.one_course(downstream, after(downstream, at, links), next, at)
  }
}

spec fn names_its_loop(downstream: [u32], at: Int, outlook: Outlook) -> Bool {
  is_lowest_on_loop(downstream, at) == (outlook.lowest == at)
    and (outlook.lowest != at or outlook.distance == course_length(downstream, at))
    and (not is_on_loop(downstream, at)
      or (is_lowest_on_loop(downstream, outlook.lowest)
        and flows_to(downstream, outlook.lowest, at)))
}

proof fn a_final_outlook_names_its_loop(downstream: [u32], at: Int, outlook: Outlook) {
  require is_final(downstream, at, outlook)
  claim names_its_loop(downstream, at, outlook)

  Outlook { lowest, distance, .. } = outlook
  next = downstream[at]
  if is_on_loop(downstream, at) {
    drainage.a_loop_has_no_way_out(downstream, at, lowest)
    a_loop_comes_back(downstream, at, distance)
    prove every lower in 0..Int(lowest) { not flows_to(downstream, lowest, lower) } by {
      drainage.one_course(downstream, next, lowest, lower)
    }
  }

  if lowest == at { a_lap_is_the_length(downstream, at, distance) }
}

proof fn a_loop_has_one_lowest(downstream: [u32], one: Int, other: Int, at: Int) {
  require is_lowest_on_loop(downstream, one), is_lowest_on_loop(downstream, other), one < other
  claim not (flows_to(downstream, one, at) and flows_to(downstream, other, at))

  prove every count: Count {
    flows_to(downstream, after(downstream, one, count.links), one)
  } by {
    a_loop_comes_back(downstream, one, count.links)
  }

  if flows_to(downstream, other, at) { drainage.one_course(downstream, other, at, one) }
}

proof fn a_reach_is_listed_once(downstream: [u32], loops: [Loop], at: Int) {
  require are_all(downstream, loops), 0 <= at < downstream.size
  claim loops.count(one => flows_to(downstream, one.lowest, at)) == Int(is_on_loop(downstream, at))

  if loops.find_where(one => flows_to(downstream, one.lowest, at)) is some(first) {
    drainage.a_loop_has_no_way_out(downstream, loops[first].lowest, at)
    prove every k in first + 1..loops.size { not flows_to(downstream, loops[k].lowest, at) } by {
      a_loop_has_one_lowest(downstream, loops[first].lowest, loops[k].lowest, at)
    }
  }
}

pub proof fn each_is_listed_once(downstream: [u32], loops: [Loop]) {
  require are_all(downstream, loops)
  claim have_each_once(downstream, loops)

  prove every at in 0..downstream.size {
    loops.count(one => flows_to(downstream, one.lowest, at)) == Int(is_on_loop(downstream, at))
  } by {
    a_reach_is_listed_once(downstream, loops, at)
  }
}
