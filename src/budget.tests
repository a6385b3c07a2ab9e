test "a share that's too small for one round adds up over several" {
  var share = Share(weight: 1, per_second: 3, unspent: 0)
  expect List.filled_by(10, _ => share.earn(100)) == [0, 0, 0, 1, 0, 0, 1, 0, 0, 1]
}

fn divide_equally(share: Size, wants: [Size], weight: Weight = 1) -> List<Size> {
  divide(List.filled(wants.size, share), List.filled(wants.size, weight), wants)
}

test "unused shares are passed along" {
  expect divide_equally(100, [900, 900, 900]) == [100, 100, 100]
  expect divide_equally(100, [0, 900, 900]) == [0, 150, 150]
  expect divide_equally(100, [20, 130, 900]) == [20, 130, 150]
  expect divide_equally(100, [5, 6, 7]) == [5, 6, 7]
  expect divide_equally(0, [5, 6]) == [0, 0]
  expect divide_equally(100, []).is_empty()
}

test "dividing is like dealing a byte to everyone who wants one, while that's possible" (
  share: u8,
  wants: List<u8>,
  weight: Weight,
) {
  var dealt = List.filled(wants.size, 0), left = Int(share) * wants.size
  loop {
    wanting = List.filled_by(wants.size, i => i).filter(i => dealt[i] < wants[i])
    if wanting.is_empty() or wanting.size > left { break }
    for i in wanting { dealt[i] += 1 }

    left -= wanting.size
  }

  expect divide_equally(share, wants.map(want => Size(want)), weight).map(part => Int(part))
    == dealt
}

test "unused shares are passed along in proportion to weight" {
  expect divide([300, 100, 400], [3, 1, 4], [900, 900, 900]) == [300, 100, 400]
  expect divide([300, 100, 400], [3, 1, 4], [900, 900, 0]) == [600, 200, 0]
  expect divide([300, 100, 400], [3, 1, 4], [450, 900, 0]) == [450, 350, 0]
  expect divide([1, 1_000], [1, 1_000], [5_000, 0]) == [1_001, 0]

  // There's far less than a byte for each unit of weight.
  expect divide([100, 50, 30], [1_000, 500, 300], [900, 900, 0]) == [120, 60, 0]
}

test "the largest budget can be divided when the largest savings are empty" {
  hour = 3_600 * 10_000_000_000
  expect divide([hour, 0, 1_001], [1_000, 1, 1], [2 * hour, 2 * hour, 0]) == [hour + 1_000, 1, 0]
}

// In each turn, a customer earns a thousandth of a byte for each unit of its weight.
test "dividing by weight is like dealing in small turns, while that's possible" (
  customers: List<(u8, Weight, u8)>,
) {
  var dealt = customers.map(((share, _, want)) => Int(min(share, want)))
  var earned = List.filled(customers.size, 0)
  total = customers.sum(((share, _, _)) => Int(share))
  wants = customers.map(((_, _, want)) => Size(want))
  while dealt.sum() < wants.sum() {
    var next = copy dealt
    for i, (_, weight, want) in customers {
      earned[i] += weight
      if earned[i] >= 1_000 and next[i] < want { next[i] += 1 }
      earned[i] %= 1_000
    }

    if next.sum() > total { break }
    dealt = next
  }

  parts = divide(customers.map(it => Size(it.0)), customers.map(it => it.1), wants)
  expect parts.map(part => Int(part)) == dealt
}
