fn weights_in(text: Str) -> List<Int> {
  parse(text, Set.of<Text>(["ann", "bob", "cy"])).values().map(weight => Int(weight))
}

test "a customer that has no plan has weight 1" {
  expect weights_in("") == [1, 1, 1]
  expect weights_in("cy 1000\nann 4") == [4, 1, 1_000]
}

test "blank lines, comments and extra spaces are skipped" {
  expect weights_in("# bob 3\n\n \t\n#\n ann\t 2 \r\ncy 1\n") == [2, 1, 1]
}

test "any other line is an error" {
  line = each(
    "cy 0",
    "cy 1001",
    "cy -1",
    "cy +1",
    "cy 1.5",
    "cy 1,000",
    "cy two",
    "cy 99999999999999999999",
    "cy",
    "cy 2 3",
    "cy 2 # large",
    "Cy 2",
    "ops 2",
    "ann 1",
  )
  _ = weights_in("ann 1\n\n{line}\nbob 2") catch e {
    expect e.exit_code() == 2 and "{e}".contains("line 3 of the plans file")
    return
  }

  panic("the file was accepted")
}
