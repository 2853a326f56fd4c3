// Why an outbox is sorted.

part of mail

spec fn count_before<T: Letter + Plain>(division: Division, letters: [T], share: Int) -> Int {
  letters.count(letter => division.owner(letter.address()) < share)
}

proof fn counts_add_up<T: Letter + Plain>(
  division: Division,
  letters: [T],
  share: Int,
  later: Int,
) {
  decreases letters.size
  claim count_before(division, letters, share + 1)
    == count_before(division, letters, share) + addressed_to(division, letters, share).size
  claim if share < later {
    count_before(division, letters, share + 1) <= count_before(division, letters, later)
  }

  claim if share <= 0 { count_before(division, letters, share) == 0 }

  if letters.size > 0 {
    counts_add_up(division, letters[..letters.size - 1], share, later)
  }
}

spec fn is_filled_from<T: Letter + Plain>(
  division: Division,
  sent: [T],
  first: Int,
  letters: [T],
  share: Int,
  start: Int,
) -> Bool {
  end = count_before(division, sent, share + 1)
  0 <= first <= sent.size
    and 0 <= start <= end <= letters.size
    and start
      == count_before(division, sent, share) + addressed_to(division, sent[..first], share).size
    and identical(letters[start..end], addressed_to(division, sent[first..], share))
}
