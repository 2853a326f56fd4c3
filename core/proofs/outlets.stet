// Why every position is sent to its reach, and the lowest is kept.

part of outlets

spec fn mentions(letters: [Mention], listed: [u32], first: Int, end: Int) -> Bool {
  0 <= first <= end <= listed.size and letters.size == end - first and every k, letter in letters {
    letter.position == first + k and letter.to == listed[first + k]
  }
}

spec fn tells(letters: [Mention], at: Int, position: Int) -> Bool {
  any letter in letters { letter.to == at and letter.position == position }
}

spec fn has_none_below(letters: [Mention], at: Int, position: Int) -> Bool {
  every letter in letters { letter.to != at or position <= letter.position }
}

spec fn is_lowered(letters: [Mention], at: Int, before: Int, position: Int) -> Bool {
  position <= before
    and has_none_below(letters, at, position)
    and (position == before or tells(letters, at, position))
}

spec fn is_sent(outboxes: [Outbox<Mention>], at: Int, position: Int) -> Bool {
  any outbox in outboxes { tells(outbox.sent, at, position) }
}

spec fn is_lowest(outboxes: [Outbox<Mention>], at: Int, position: Int) -> Bool {
  opaque
  (position == unlisted or is_sent(outboxes, at, position))
    and every outbox in outboxes { has_none_below(outbox.sent, at, position) }
}

proof fn all_are_mentioned(outboxes: [Outbox<Mention>], listed: [u32], size: Int) {
  require size > 0, outboxes.size == listed.size.ceil_div(size)
  require every k, outbox in outboxes {
    mentions(outbox.sent, listed, k * size, min((k + 1) * size, listed.size))
  }

  claim every position, at in listed { is_sent(outboxes, at, position) } by {
    prove outboxes[position / size].sent[position % size].position == position
  }
}
