test "a bill has a site on each line" {
  text = """
    # Nearest the output first
    U1  0x4BA00477
    U2  bypass             socket  # the CPLD

    U3  0x06413041,bypass  jumper JP1
    U4  0xffffffff         bridge JP2
    X5  spare              socket
    """
  expect parse(text) == [
    Site { name: "U1", codes: [:identity(0x4BA0_0477)] },
    Site { name: "U2", codes: [:bypass], mount: :socket },
    Site { name: "U3", codes: [:identity(0x0641_3041), :bypass], mount: :jumper("JP1") },
    Site { name: "U4", codes: [:identity(0xFFFF_FFFF)], mount: :bridge("JP2") },
    Site { name: "X5", codes: [], mount: :socket },
  ]
}

test "a bill may come from Windows" {
  expect parse("\u{FEFF}U1 bypass\r\n") == [Site { name: "U1", codes: [:bypass] }]
}

test "a code that no device could give is refused" {
  word =
    each("0x4BA00476", "0x0", "0x100000001", "0xFFFFFFFFFFFFFFFFF", "0x", "0x-1", "17", "spare", "")
  expect parse("\nU1 bypass,{word}") fails Problem.bad_code(2, word)
}

test "a malformed line is refused" {
  line = each("U1", "U1 bypass glued", "U1 bypass jumper", "U1 bypass socket X1", "U\u{1b}1 bypass")
  expect parse(line) fails Problem.malformed(1)
}

test "a site or a jumper is listed only once" {
  expect parse("U1 bypass\nu1 bypass") fails Problem.repeated_name(2, "u1")
  expect parse("U1 bypass jumper J\nU2 bypass bridge J") fails Problem.repeated_name(2, "J")
}

test "an empty bill is refused" { expect parse(each("", "# nothing\n")) fails Problem.no_sites }
