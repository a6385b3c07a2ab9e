test "a share that's too small for one round adds up over several" {
  var share = Share(3)
  expect List.filled_by(10, _ => share.earn(100)) == [0, 0, 0, 1, 0, 0, 1, 0, 0, 1]
}

test "unused shares are passed along" {
  expect divide(100, [900, 900, 900]) == [100, 100, 100]
  expect divide(100, [0, 900, 900]) == [0, 150, 150]
  expect divide(100, [20, 130, 900]) == [20, 130, 150]
  expect divide(100, [5, 6, 7]) == [5, 6, 7]
  expect divide(0, [5, 6]) == [0, 0]
  expect divide(100, []).is_empty()
}

test "dividing is like dealing a byte to everyone who wants one, while that's possible" (
  share: u8,
  wants: List<u8>,
) {
  var dealt = List.filled(wants.size, 0), left = Int(share) * wants.size
  loop {
    wanting = List.filled_by(wants.size, i => i).filter(i => dealt[i] < wants[i])
    if wanting.is_empty() or wanting.size > left { break }
    for i in wanting { dealt[i] += 1 }

    left -= wanting.size
  }

  expect divide(share, wants.map(want => Size(want))).map(part => Int(part)) == dealt
}
