data Note { to: u32, serial: Int }

Note is Letter {
  fn address(self) -> u32 { @to }
}

type SmallBits = Int where 0 <= it <= 5
type Address = u32 where it <= 20

test "a share gets just its own letters, in order" (senders: List<List<Address>>, bits: SmallBits) {
  sharing = Sharing { reach_count: 20, bits }
  var notes = List<Note>(), outboxes = List<Outbox<Note>>()
  for addresses in senders {
    first = notes.size
    for to in addresses {
      notes.push(Note { to: if to == 20 { sea } else { to }, serial: notes.size })
    }

    outboxes.push(post(sharing, notes[first..], note => note))
  }

  for share in 0..sharing.share_count() {
    var received = List<Note>()
    for sender in 0..outboxes.size { received.extend(open(outboxes, sender, share)) }
    expect received == notes.filter(note => note.to != sea and note.to / (1 << bits) == share)
  }
}

test "the shares cover a network of any size, and there are never too many" (reach_count: u32) {
  sharing = Sharing.of(reach_count)
  expect sharing.share_count() <= max_shares
  expect 0 <= sharing.share_count() * sharing.share_size() - reach_count < sharing.share_size()
}

test "in the largest network, the last share doesn't get the sea's letters" {
  sharing = Sharing.of(u32.max_value())
  notes = [Note { to: sea, serial: 0 }, Note { to: sea - 1, serial: 1 }]
  expect open([post(sharing, notes, note => note)], sender: 0, max_shares - 1) == [notes[1]]
}
