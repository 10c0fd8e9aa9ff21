// Compares the checker with a validator that's written by hand for one problem, as a setter would
// write one. It reads a byte at a time, and shares no code with the checker.
import ./checker
import ./description

const described = """
  t: 1..2
  repeat t \{
    n: 1..4, k: 0..min(2, n - 1)
    a[n]: -10^20..10^20
    promise distinct a
    b[k]: 0..n
    promise sorted b
    s: word [a1] k
    repeat n - 1 \{
      u: 1..n, v: 1..n
    }
    promise tree u v on 1..n
  }
  promise sum(n) <= 5
  """

const samples: List<Text> = [
  "1\n1 0\n0\n\n\n",
  "1\n4 2\n-100000000000000000000 10 1 100000000000000000000\n1 4\na1\n1 2\n3 2\n2 4\n",
  "2\n3 1\n1 2 -1\n3\n1\n1 2\n1 3\n2 1\n0 11\n2\na\n2 1\n",
]

const likely_bytes = "01234-+ a\n\r\t"

type Invalid {}
type Input { rest: [u8] }

fn Input.skip(edit self, byte: u8) {
  if @rest.first() != byte { fail Invalid {} }
  @rest = @rest[1..]
}

fn Input.token(edit self) -> Text {
  size = @rest.find_where(byte => byte == ' ' or byte == '\n') else @rest.size
  token = @rest[..size].utf8_lossy()
  @rest = @rest[size..]
  token
}

fn Input.integer(edit self, low: i128, high: i128) -> i128 {
  token = @token()
  var value: i128 = 0
  for byte in token.trim_prefix("-").bytes {
    if not byte.is_digit() or token.size > 30 { fail Invalid {} }
    value = value * 10 + i128(byte - '0')
  }

  if token.starts_with("-") { value = -value }
  if "{value}" != token or value < low or value > high { fail Invalid {} }
  value
}

fn Input.integer_line(edit self, count: i128, low: i128, high: i128) -> List<i128> {
  var values = List<i128>()
  for at in 0..Int(count) {
    if at > 0 { @skip(' ') }
    values.push(@integer(low, high))
  }

  @skip('\n')
  values
}

fn validate(text: [u8]) {
  var input = Input { rest: text }, total: i128 = 0
  for _ in 0..Int(input.integer_line(1, 1, 2)[0]) {
    n = input.integer(1, 4)
    input.skip(' ')
    k = input.integer_line(1, 0, min(2, n - 1))[0]
    total += n
    a = input.integer_line(n, -100_000_000_000_000_000_000, 100_000_000_000_000_000_000)
    if a.any(x => a.count(y => y == x) > 1) { fail Invalid {} }
    if not input.integer_line(k, 0, n).is_sorted() { fail Invalid {} }
    s = input.token()
    input.skip('\n')
    if s.size != Int(k) or s.bytes.any(byte => byte != 'a' and byte != '1') { fail Invalid {} }

    // With n - 1 edges, it's a tree if each joins two parts.
    var part = [0, 1, 2, 3, 4]
    for _ in 1..Int(n) {
      ends = input.integer_line(2, 1, n).map(end => part[Int(end)])
      if ends[0] == ends[1] { fail Invalid {} }
      for edit label in part {
        if label == ends[0] { label = ends[1] }
      }
    }
  }

  if total > 5 or not input.rest.is_empty() { fail Invalid {} }
}

fn is_accepted(text: [u8]) -> Bool {
  validate(text) catch _ { return false }
  true
}

test "the two agree on each sample, and on every slip of one byte in it" {
  format = description.parse(described)
  text = samples[each(0..3)].bytes
  expect is_accepted(text) and checker.check(format, text).is_valid()
  for at in 0..=text.size {
    var slips: List<List<u8>> = [
      copy text[..at],
      concat([text[..at], text[min(at + 1, text.size)..]]),
    ]
    for byte in likely_bytes.bytes {
      slips.push(concat([text[..at], [byte], text[at..]]))
      slips.push(concat([text[..at], [byte], text[min(at + 1, text.size)..]]))
    }

    for slip in slips {
      expect checker.check(format, slip).is_valid() == is_accepted(slip)
    }
  }
}

data Slip { at: u8, removes: Bool, adds: u8? }

test "the two agree after several slips" (sample: u8, slips: List<Slip>) {
  var text = copy samples[sample % samples.size].bytes
  format = description.parse(described)
  for slip in slips {
    at = Int(slip.at) % (text.size + 1)
    if slip.removes and at < text.size { _ = text.remove(at) }
    if slip.adds is some(byte) {
      text.insert(at, if byte < 200 { likely_bytes[byte % likely_bytes.size] } else { byte })
    }

    expect checker.check(format, text).is_valid() == is_accepted(text)
  }
}
