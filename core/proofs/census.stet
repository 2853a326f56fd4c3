// Why each link is reported to the share that it leads to.

part of census

spec fn offset_of(bits: OffsetBits, at: Int) -> Int { at.floor_mod(1 << bits) }

spec fn key_of(bits: OffsetBits, share_count: Int, next: Int) -> Int {
  if next == sea { share_count } else { next >> bits }
}

spec fn Bundle.letters_for(self, share: Int) -> [u16] {
  if 0 <= share < @starts.size - 1 and @starts[share] <= @starts[share + 1] <= @letters.size {
    @letters[@starts[share]..@starts[share + 1]]
  } else {
    []
  }
}

spec fn Bundle.count_for(self, share: Int, offset: Int) -> Int {
  @letters_for(share).count(letter => letter == offset)
}

spec fn arrived(bundles: [Bundle], share: Int, offset: Int) -> Int {
  bundles.sum(bundle => bundle.count_for(share, offset))
}

// None of the links is missing, and there's a letter for each one that leads to a reach.
spec fn Bundle.is_of(self, bits: OffsetBits, reach_count: Int, links: [u32]) -> Bool {
  (every to in links { to == sea or to < reach_count }) and every at in 0..min(reach_count, sea) {
    @count_for(at >> bits, offset_of(bits, at)) == links.count(to => to == at)
  }
}

spec fn is_inside(bits: OffsetBits, from: Int, to: Int, end: Int) -> Bool {
  to < end and not crosses(bits, from, to)
}

spec fn is_reported(
  bundle: Bundle,
  bits: OffsetBits,
  reach_count: Int,
  from: Int,
  to: Int,
) -> Bool {
  to == sea
    or (to < reach_count
      and (not crosses(bits, from, to) or bundle.count_for(to >> bits, offset_of(bits, to)) > 0))
}

spec fn stands_for(tally: u8, count: Int) -> Bool {
  if count <= 1 { tally == count } else { tally > 1 and tally % 4 == 3 }
}

// Shares and batches.

proof fn in_its_batch(at: Int, batch_size: Int, size: Int) {
  require 0 <= at < size, batch_size > 0

  spec k = at / batch_size
  claim 0 <= k < size.ceil_div(batch_size) and k * batch_size <= at < (k + 1) * batch_size
}

pub proof fn batches_have_whole_shares(bits: OffsetBits, k: Int, batch_size: Int) {
  require batch_size % (1 << bits) == 0
  claim (k * batch_size) % (1 << bits) == 0
}

pub proof fn one_share(bits: OffsetBits, first: Int, share: Int) {
  require first >= 0, first % (1 << bits) == 0, share >= 0

  spec low = first + (share << bits)
  claim every at in low..low + (1 << bits) { at >> bits == low >> bits }
}

proof fn a_share_of_words(bits: OffsetBits, start: Int) {
  require start >= 0, start % (1 << (bits - 6)) == 0
  claim every at in start * 64..(start + (1 << (bits - 6))) * 64 {
    at >> bits == start >> (bits - 6) and offset_of(bits, at) == at - start * 64
  }
}

proof fn batches_add_up(
  bundles: [Bundle],
  bits: OffsetBits,
  downstream: [u32],
  batch_size: Int,
  count: Int,
  at: Int,
) {
  require are_batches(bundles, bits, downstream, batch_size),
    0 <= count <= bundles.size,
    0 <= at < downstream.size <= sea
  decreases count
  claim arrived(bundles[..count], at >> bits, offset_of(bits, at))
    == downstream[..min(count * batch_size, downstream.size)].count(to => to == at)

  if count > 0 {
    batches_add_up(bundles, bits, downstream, batch_size, count - 1, at)
    unfold is_batch(bundles[count - 1], bits, downstream, count - 1, batch_size)
  }
}

spec fn batch_of(downstream: [u32], k: Int, batch_size: Int) -> [u32] {
  first = (k * batch_size).clamp(0, downstream.size)
  downstream[first..(k * batch_size + batch_size).clamp(first, downstream.size)]
}

spec fn is_batch(
  bundle: Bundle,
  bits: OffsetBits,
  downstream: [u32],
  k: Int,
  batch_size: Int,
) -> Bool {
  opaque
  bundle.is_of(bits, downstream.size, batch_of(downstream, k, batch_size))
}

spec fn reports_batch(
  bundle: Bundle,
  bits: OffsetBits,
  downstream: [u32],
  k: Int,
  batch_size: Int,
) -> Bool {
  opaque
  every from, to in downstream {
    not k * batch_size <= from < (k + 1) * batch_size
      or is_reported(bundle, bits, downstream.size, from, to)
  }
}

spec fn are_batches(
  bundles: [Bundle],
  bits: OffsetBits,
  downstream: [u32],
  batch_size: Int,
) -> Bool {
  batch_size > 0
    and bundles.size == downstream.size.ceil_div(batch_size)
    and every k, bundle in bundles { is_batch(bundle, bits, downstream, k, batch_size) }
}

proof fn every_link_is_posted(
  bundles: [Bundle],
  bits: OffsetBits,
  downstream: [u32],
  batch_size: Int,
) {
  require are_batches(bundles, bits, downstream, batch_size), downstream.size <= sea
  claim has_all_links(downstream)
  claim every at in 0..downstream.size {
    arrived(bundles, at >> bits, offset_of(bits, at)) == downstream.count(to => to == at)
  } by {
    batches_add_up(bundles, bits, downstream, batch_size, bundles.size, at)
  }

  prove every from, to in downstream { to == sea or to < downstream.size } by {
    k = from / batch_size
    unfold is_batch(bundles[k], bits, downstream, k, batch_size)
  }
}

// The counting sort.

spec fn below(keys: [Int], share: Int) -> Int { keys.count(key => key < share) }

proof fn keys_add_up(keys: [Int], share: Int, later: Int) {
  require every key in keys { key >= 0 }
  decreases keys.size
  claim below(keys, share + 1) == below(keys, share) + keys.count(key => key == share)
  claim if share < later { below(keys, share + 1) <= below(keys, later) }
  claim if share <= 0 { below(keys, share) == 0 }

  if keys.size > 0 { keys_add_up(keys[..keys.size - 1], share, later) }
}

// A share's letters from the first `count` links, with the latest first.
spec fn stack(keys: [Int], offsets: [Int], count: Int, share: Int) -> [Int] {
  if not 0 < count <= min(keys.size, offsets.size) { return [] }
  earlier = stack(keys, offsets, count - 1, share)
  if keys[count - 1] == share { [offsets[count - 1]] + earlier } else { earlier }
}

proof fn stack_size(keys: [Int], offsets: [Int], count: Int, share: Int) {
  require 0 <= count <= keys.size, keys.size == offsets.size
  decreases count
  claim stack(keys, offsets, count, share).size == keys[..count].count(key => key == share)
  claim stack(keys, offsets, count, share).size <= keys.count(key => key == share)

  if count > 0 { stack_size(keys, offsets, count - 1, share) }
}

spec fn is_filled_from(
  keys: [Int],
  offsets: [Int],
  count: Int,
  letters: [Int],
  share: Int,
  start: Int,
) -> Bool {
  end = below(keys, share + 1)
  0 <= below(keys, share) <= start <= end <= letters.size
    and letters[start..end] == stack(keys, offsets, count, share)
}

proof fn stack_count(
  bits: OffsetBits,
  share_count: Int,
  links: [u32],
  keys: [Int],
  offsets: [Int],
  count: Int,
  at: Int,
) {
  require 0 <= count <= links.size, 0 <= at < sea, at >> bits < share_count
  require keys == links.map(next => key_of(bits, share_count, next)),
    offsets == links.map(next => offset_of(bits, next))
  decreases count
  claim stack(keys, offsets, count, at >> bits).count(letter => letter == offset_of(bits, at))
    == links[..count].count(to => to == at)

  if count > 0 {
    stack_count(bits, share_count, links, keys, offsets, count - 1, at)
  }
}

proof fn it_is_posted(
  bundle: Bundle,
  bits: OffsetBits,
  reach_count: Int,
  links: [u32],
  keys: [Int],
  offsets: [Int],
) {
  spec share_count = reach_count.ceil_div(1 << bits)

  require reach_count >= 0, bundle.starts.size == share_count + 1
  require keys == links.map(next => key_of(bits, share_count, next)),
    offsets == links.map(next => offset_of(bits, next))
  require every share, start in bundle.starts {
    is_filled_from(keys, offsets, links.size, bundle.letters, share, start)
  }

  claim every at in 0..min(reach_count, sea) {
    bundle.count_for(at >> bits, offset_of(bits, at)) == links.count(to => to == at)
  } by {
    share = at >> bits
    stack_size(keys, offsets, links.size, share + 1)
    keys_add_up(keys, share + 1, 0)
    stack_count(bits, share_count, links, keys, offsets, links.size, at)
  }
}
