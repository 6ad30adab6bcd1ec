import ./escaping { Prefixes }
import ./packets { Format }

test "a list of terms has the prefixes, the check, the lengths and shorter retries" {
  expect write(Terms {}) == "#  #  N1p  N".bytes

  terms = Terms {
    format: Format { check: :crc16, short_limit: 94, long_limit: 1000 },
    outgoing: Prefixes { control: '#', eighth_bit: '&', repeat: '~' },
    incoming: Prefixes { control: '!', eighth_bit: '&', repeat: '~' },
    carries_eighth_bit: true,
    shorter_retries: true,
  }

  expect write(terms) == "#&~!&~Y3~*RY".bytes
  expect confirms("!&~#&~Y3~*RY", terms)
  expect not confirms(each("", "#&~!&~Y3~*RY", "!&~#&~Y3~*R", "!&~#&~Y3~*RY "), terms)
}
