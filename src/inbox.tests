test "a time's lines are all read once the socket is emptied, or all that it holds is read" {
  start = Clock.monotonic()
  var ends = Ends { times: [start], socket_size: 3 * max_bytes + 1 }, seconds = List<Int>()
  for second in 1..=9 {
    complete_before = ends.add(start + 1s * second, has_emptied_socket: second is 1 | 8)
    seconds.push((complete_before - start).seconds())
  }

  expect seconds == [1, 1, 1, 1, 1, 2, 3, 8, 8]
}
