// What happens when a program has several offices.

import lostmail { PostOffice }

test "handles that belong to different numbers are never equal" {
  var a = PostOffice<Text>.new()
  var b = PostOffice<Text>.new(each(-1, 1 << 32, Int.min_value(), Int.max_value()))
  (a1, a2) = a.open_channel()
  (b1, b2) = b.open_channel()
  expect a1 != b1 and a2 != b2
  expect Int(a.status(a1).id) == 0 and Int(b.status(b1).id) == 0
  expect a.duplicate(a1) != b.duplicate(b1)

  a.send(a1, "myself", [a1])
  b.send(b1, "myself", [b1])
  expect a.receive(a2) != b.receive(b2)
}

test "an office that's made without a number can't be told from number 0" {
  var unnumbered = PostOffice<Text>.new(), zero = PostOffice<Text>.new(0)
  (handle, _) = unnumbered.open_channel()
  expect zero.open_channel().0 == handle
  zero.release(handle)
  expect zero.open_count == 1
}
