fn bits(digits: Str) -> List<Bool> { digits.bytes.map(digit => digit == '1') }

// Returns the reading that these devices give.
pub fn bits_of(codes: [Code]) -> List<Bool> {
  codes.flat_map(code => match code {
    :bypass => [false]
    :identity(identity) => List.filled_by(32, at => ((identity >> at) & 1) == 1)
  })
}

test "an identity is read lowest bit first, and the zeros inside it aren't bypasses" {
  codes: List<Code> = [:bypass, :identity(0x4BA0_0477), :bypass]
  expect split(bits("0" + "11101110001000000000010111010010" + "0")) == codes
  expect "{codes[0]} {codes[1]}" == "bypass 0x4BA00477"
}

test "an empty reading is a chain with no devices" { expect split([]) == List<Code>() }

test "a one bit needs 32 bits remaining" {
  expect split(bits("1" + "0".repeat(each(0..31)))) is none
  expect split(bits("1".repeat(33))) is none
  expect split(bits("1" + "0".repeat(31))) is some([:identity(1)])
  expect split(bits("1".repeat(32))) is some([:identity(0xFFFF_FFFF)])
}

test "any chain's reading splits into its own devices" (codes: List<Code>) {
  expect split(bits_of(codes)) == codes
}

test "a split accounts for every bit" (reading: List<Bool>) {
  if split(reading) is some(codes) { expect bits_of(codes) == reading }
}
