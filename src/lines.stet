// A log line, and how it's written in a datagram.

pub const max_datagram_size = 65_536  // UDP can't carry more.
const max_name_size = 253             // A site may be named by its domain.

// Charged for a line's tags and time, so that a flood of empty lines isn't free.
pub const line_overhead = 64
pub const max_cost = line_overhead + max_datagram_size

const name_characters =
  ascii_set_where(c => c is 'a'..='z' | 'A'..='Z' | '0'..='9' | '.' | '-' | '_')

// Syslog's severities, with the most severe first.
pub type Severity = emerg | alert | crit | err | warning | notice | info | debug

pub fn Severity.is_urgent(self) -> Bool { self is :emerg | :alert | :crit }

pub data Line { customer: Text, site: Text, severity: Severity, message: List<u8> }

// What storing a line takes from the budget, in bytes.
pub fn Line.cost(self) -> Size { line_overhead + @message.size }

// Whether this can be the name of a customer or a site.
pub fn is_name(word: [u8]) -> Bool {
  1 <= word.size <= max_name_size and word.all(c => name_characters.has(c))
}

// Reads `CUSTOMER SITE SEVERITY MESSAGE`. A datagram is one line even if it has line breaks in it,
// or a website could write a line under its neighbor's tags.
pub fn parse(datagram: [u8]) -> Line? {
  (customer, after_customer) = (datagram.strip_suffix("\n") else datagram).cut(' ')
  (site, after_site) = (try after_customer).cut(' ')
  (severity, message) = (try after_site).cut(' ')
  if not is_name(customer) or not is_name(site) { return none }
  Line {
    customer: try customer.utf8(),
    site: try site.utf8(),
    severity: try Severity.from_name(try severity.utf8()),
    message: message else [],
  }
}

// Returns a message as one line that's safe to print. A backslash, a control character and any
// byte that isn't UTF-8 are written as `\xHH`.
pub fn escape(message: [u8]) -> Text {
  claim result.bytes.all(byte => byte >= ' ')  // So it has no line break.

  var text = "", at = 0
  while at < message.size {
    if message.decode_char(at) is some((char, size))
        and char != '\\'
        and not char.is_unsafe_to_print() {
      text.push_char(char)
      at += size
    } else {
      text.add("\\x{message[at].hex(2)}")
      at += 1
    }
  }

  text
}
