// Real networks are often numbered along a grid's rows or columns, which a weak hash would notice.
test "about a third of an evenly numbered chain is spliced" {
  stride = each(1, 2, 1000, 4096, 65_537, 1 << 20)
  round = u32(each(0, 1, 40))
  var spliced = 0
  for k in 1..=3000 {
    reach = k * stride
    if is_spliced(round, u32(reach + stride), u32(reach), u32(reach - stride)) { spliced += 1 }
  }

  expect 900 <= spliced <= 1100
}

test "about a third of an evenly numbered chain is spliced within a share" (round: u8, first: u32) {
  stride = each(1, 2, 3, 16, 21)
  salt = share_salt(round, first)
  var spliced = 0
  for k in 1..=3000 {
    at = k * stride
    if is_spliced_within(salt, u16(at + stride), u16(at), u16(at - stride)) { spliced += 1 }
  }

  expect 800 <= spliced <= 1250
}
