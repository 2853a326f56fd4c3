// Tests the refusal for loops as a caller sees it.

import catchment { Refusal, divide, measure, sea }
import ./rivers

fn ones(downstream: [u32]) -> List<Int> { List.filled(downstream.size, 1) }

// Both calls give the same refusal, whatever is wrong with the gauges.
fn expect_loops(downstream: [u32], areas: [Int], expected: [(Int, Int)], sentence: Str) {
  _ = measure(downstream, areas) catch refusal {
    :has_loops(loops) = refusal else panic("it was refused because {refusal}")
    expect loops.map(one => (Int(one.lowest), one.length)) == expected
    expect "{refusal}" == sentence
    expect divide(downstream, areas, [7, 2, 2]) fails Refusal(same) and same == refusal
    return
  }

  panic("it wasn't refused")
}

test "a reach that flows into itself is a loop of one" {
  expect_loops([sea, 1], [1, 1], [(1, 1)], "reach 1 is on a loop of 1 reach")
}

test "a reach that only drains into a loop is neither counted nor named" {
  links: List<u32> = [3, 0, 4, 2, 3, sea]
  expect_loops(links, ones(links), [(2, 3)], "reach 2 is on a loop of 3 reaches")
}

test "several loops are listed by rising lowest reach" {
  links: List<u32> = [6, 5, 2, 1, sea, 3, 7, 6]
  sentence = "reach 1 is on a loop of 3 reaches, the first of 3 loops"
  expect_loops(links, ones(links), [(1, 3), (2, 1), (6, 2)], sentence)
}

test "that network is accepted once the named reaches are sent to the sea" {
  links: List<u32> = [6, sea, sea, 1, sea, 3, sea, 6]
  expect measure(links, ones(links)).totals == [1, 3, 1, 2, 1, 1, 3, 1]
}

test "every reach may be a loop" {
  sentence = "reach 0 is on a loop of 1 reach, the first of 3 loops"
  expect_loops([0, 1, 2], [1, 1, 1], [(0, 1), (1, 1), (2, 1)], sentence)
}

test "a missing reach and sizes that differ come before a loop" {
  expect measure([1, 0, 9], [1, 1, 1]) fails :missing_reach(2, 9)
  expect measure([1, 0], [1]) fails :sizes_differ(2, 1)
}

test "a loop comes before a total that doesn't fit" {
  areas = [1, 1, 1 << 62, 1 << 62]
  expect_loops([1, 0, sea, 2], areas, [(0, 2)], "reach 0 is on a loop of 2 reaches")
}

test "a long river that turns back every thousand reaches has all of its loops listed" {
  links = List.filled_by(200_000, at => {
    if at == 0 {
      sea
    } else {
      u32(if at % 1000 == 0 { at + 1 } else { at - 1 })
    }
  })

  sentence = "reach 1000 is on a loop of 2 reaches, the first of 199 loops"
  expect_loops(links, ones(links), List.filled_by(199, k => (1000 * (k + 1), 2)), sentence)
}

test "the sentence's numbers have no separators" {
  links = List.filled_by(2200, at => u32(if at < 1200 { (at + 1) % 1200 } else { at }))
  expected = List.filled_by(1001, k => if k == 0 { (0, 1200) } else { (1199 + k, 1) })
  sentence = "reach 0 is on a loop of 1200 reaches, the first of 1001 loops"
  expect_loops(links, ones(links), expected, sentence)
}

type Tangle = List<u8> where it.size <= 60

test "one refusal is enough to mend any tangle, and names no reach needlessly" (tangle: Tangle) {
  links = rivers.tangle(tangle)
  _ = measure(links, ones(links)) catch :has_loops(loops) {
    var mended = copy links
    for one in loops { mended[one.lowest] = sea }
    _ = measure(mended, ones(links))

    for one in loops {
      mended[one.lowest] = links[one.lowest]
      expect measure(mended, ones(links)) fails :has_loops([left]) and left == one
      mended[one.lowest] = sea
    }
  }
}
