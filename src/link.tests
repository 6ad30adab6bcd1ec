import ./escaping { Prefixes }
import ./old_kermit { packet }

test "each end's error message is escaped with that end's own control prefix" {
  var link = Link.new(Settings {})
  link.terms = Terms { outgoing: Prefixes { control: 'e' }, incoming: Prefixes { control: 'c' } }
  expect link.write_problem(5, :canceled) == packet(5, "E", "canceeleed")
  expect link.read_problem("ccancceled") == :other_end("canceled")
}

test "until terms are agreed, a packet has this end's own padding and is at most 20 long" {
  link = Link.new(Settings { padding: 2 })
  expect link.write_problem(0, :eighth_bit_unavailable)
    == concat([[0, 0], packet(0, "E", "can't send 8-bit ")])
}

test "a message keeps its printable ASCII, and nothing else" {
  link = Link.new(Settings {})
  expect link.read_problem([31, ' ', '~', 127, 0xc1]) == :other_end("? ~??")
}
