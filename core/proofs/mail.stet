// Why the shares cover the network, an outbox is sorted, and every letter arrives.

part of mail

spec fn count_before<T: Letter + Plain>(sharing: Sharing, letters: [T], share: Int) -> Int {
  letters.count(letter => sharing.owner(letter.address()) < share)
}

proof fn counts_add_up<T: Letter + Plain>(sharing: Sharing, letters: [T], share: Int, later: Int) {
  decreases letters.size
  claim count_before(sharing, letters, share + 1)
    == count_before(sharing, letters, share) + addressed_to(sharing, letters, share).size
  claim if share < later {
    count_before(sharing, letters, share + 1) <= count_before(sharing, letters, later)
  }

  claim if share <= 0 { count_before(sharing, letters, share) == 0 }

  if letters.size > 0 {
    counts_add_up(sharing, letters[..letters.size - 1], share, later)
  }
}

spec fn is_filled_from<T: Letter + Plain>(
  sharing: Sharing,
  sent: [T],
  first: Int,
  letters: [T],
  share: Int,
  start: Int,
) -> Bool {
  end = count_before(sharing, sent, share + 1)
  0 <= first <= sent.size
    and 0 <= start <= end <= letters.size
    and start
      == count_before(sharing, sent, share) + addressed_to(sharing, sent[..first], share).size
    and identical(letters[start..end], addressed_to(sharing, sent[first..], share))
}

pub proof fn where_a_share_is(sharing: Sharing, share: Int) {
  require 0 <= share < sharing.share_count()

  spec (first, end) = (sharing.first_of(share), sharing.first_of(share + 1))
  claim first == share * sharing.share_size()
  claim first < end == min(first + sharing.share_size(), sharing.reach_count)
  claim every at in 0..sharing.reach_count { (sharing.owner(at) == share) == (first <= at < end) }
}

pub proof fn the_shares_cover_it(sharing: Sharing) {
  claim sharing.first_of(0) == 0, sharing.first_of(sharing.share_count()) == sharing.reach_count
  claim every at in 0..sharing.reach_count { sharing.owner(at) < sharing.share_count() }
}

pub proof fn a_share_gets_all_of_its_letters<T: Letter + Plain>(
  sharing: Sharing,
  letters: [T],
  to: Int,
  value: fn(T) -> Int,
) {
  decreases letters.size
  claim total_for(addressed_to(sharing, letters, sharing.owner(to)), to, value)
    == total_for(letters, to, value)

  if letters.size > 0 {
    a_share_gets_all_of_its_letters(sharing, letters[..letters.size - 1], to, value)
  }
}

// The offsets in a share that pass a test, each once.
pub spec fn lists(offsets: [Int], size: Int, passes: fn(Int) -> Bool) -> Bool {
  (every j in 0..offsets.size {
    every i in 0..j { offsets[i] < offsets[j] }
  })
    and (every at in offsets { 0 <= at < size and passes(at) })
    and every at in 0..size { not passes(at) or offsets.has(at) }
}

// There's one letter from each reach in `first..end` that has somewhere to send its value.
pub spec fn are_from<T: Letter + Plain>(
  letters: [T],
  offsets: [Int],
  first: Int,
  end: Int,
  next: [Int],
  values: [Int],
  value: fn(T) -> Int,
) -> Bool {
  0 <= first <= end <= next.size == values.size
    and lists(offsets, end - first, at => next[first + at] >= 0)
    and letters.size == offsets.size
    and every k, at in offsets {
      letters[k].address() == next[first + at] and value(letters[k]) == values[first + at]
    }
}

pub proof fn letters_add_up<T: Letter + Plain>(
  letters: [T],
  offsets: [Int],
  first: Int,
  end: Int,
  next: [Int],
  values: [Int],
  value: fn(T) -> Int,
  to: Int,
) {
  require are_from(letters, offsets, first, end, next, values, value), to >= 0
  decreases end - first
  claim total_for(letters, to, value) == drainage.inflow_between(next, values, to, first, end)

  if first == end {} else if next[end - 1] >= 0 {
    last = offsets.size - 1
    letters_add_up(letters[..last], offsets[..last], first, end - 1, next, values, value, to)
  } else {
    letters_add_up(letters, offsets, first, end - 1, next, values, value, to)
  }
}

// One share's outbox has the values that its reaches send.
pub spec fn Outbox.carries<T: Letter + Plain>(
  self,
  sharing: Sharing,
  sender: Int,
  next: [Int],
  values: [Int],
  value: fn(T) -> Int,
) -> Bool {
  every to in 0..sharing.reach_count {
    total_for(@sent, to, value) == drainage.inflow_between(
      next,
      values,
      to,
      sharing.first_of(sender),
      sharing.first_of(sender + 1),
    )
  }
}

pub proof fn it_all_arrives<T: Letter + Plain>(
  sharing: Sharing,
  outboxes: [Outbox<T>],
  next: [Int],
  values: [Int],
  value: fn(T) -> Int,
  to: Int,
) {
  require outboxes.size <= sharing.share_count(), 0 <= to < sharing.reach_count
  require every k, outbox in outboxes { outbox.carries(sharing, k, next, values, value) }
  decreases outboxes.size
  claim arriving(outboxes, to, value)
    == drainage.inflow_between(next, values, to, 0, sharing.first_of(outboxes.size))

  if outboxes.size > 0 {
    last = outboxes.size - 1
    where_a_share_is(sharing, last)
    it_all_arrives(sharing, outboxes[..last], next, values, value, to)
  }
}
