// The plans file, which gives customers their weights.
import cli
import error
import io
import server/config
import ./budget { Weight }

// Returns the weight of each of these customers.
pub fn load(file: cli.File?, customers: Set<Text>) -> Map<Text, Weight> {
  given = file else return parse("", customers)
  contents = io.read(given.path()) catch e {
    fail config.exit_error(2, "can't read the plans file: {e}")
  }

  parse(contents.utf8_lossy(), customers)
}

// Each line is `NAME WEIGHT`.
fn parse(text: Str, customers: Set<Text>) -> Map<Text, Weight> {
  var listed = Map<Text, Weight>()
  for index, line in text.lines() {
    if line.is_blank() or line.starts_with("#") { continue }
    [name, number] = line.words().list()[..] else fail bad_line(index, "isn't NAME WEIGHT")
    if not customers.has(name) { fail bad_line(index, "doesn't name a customer") }
    if listed.has(name) { fail bad_line(index, "repeats a name") }
    listed[name] = parse_weight(number) else fail bad_line(index, "needs a weight from 1 to 1000")
  }

  Map.of(customers.keys(), name => (name, listed.get(name) else 1))
}

fn parse_weight(word: Str) -> Weight? { Weight.of(try word.parse_digits(10)) }

// The line isn't quoted, since a file that was named by mistake may hold tokens.
fn bad_line(index: Int, problem: Literal) -> error.Error {
  config.exit_error(2, "line {index + 1} of the plans file {problem}")
}
