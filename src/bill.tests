test "a bill has a site on each line" {
  text = """
    # Nearest the output first
    U1  0x4BA00477
    U2  bypass             socket  # the CPLD

    U3  0x06413041,bypass  jumper JP1
    U4  0xffffffff         bridge JP2
    X5  spare              socket
    """
  expect parse(text).sites == [
    Site { name: "U1", codes: [:identity(0x4BA0_0477)] },
    Site { name: "U2", codes: [:bypass], mount: :socket },
    Site { name: "U3", codes: [:identity(0x0641_3041), :bypass], mount: :jumper("JP1") },
    Site { name: "U4", codes: [:identity(0xFFFF_FFFF)], mount: :bridge("JP2") },
    Site { name: "X5", codes: [], mount: :socket },
  ]
}

test "a bill may come from Windows" {
  expect parse("\u{FEFF}U1 bypass\r\n").sites == [Site { name: "U1", codes: [:bypass] }]
}

test "a code that no device could give is refused" {
  word =
    each("0x4BA00476", "0x0", "0x100000001", "0xFFFFFFFFFFFFFFFFF", "0x", "0x-1", "17", "spare", "")
  expect parse("\nU1 bypass,{word}") fails Problem.bad_code(2, word)
}

test "a malformed line is refused" {
  line = each("U1", "U1 bypass glued", "U1 bypass jumper", "U1 bypass socket X1", "U\u{1b}1 bypass")
  expect parse(line) fails Problem.malformed(1)
}

test "a site or a jumper is listed only once" {
  expect parse("U1 bypass\nu1 bypass") fails Problem.repeated_name(2, "u1")
  expect parse("U1 bypass jumper J\nU2 bypass bridge J") fails Problem.repeated_name(2, "J")
}

test "a bill with no sites is refused" {
  expect parse(each("", "# nothing\n", "TP1 point")) fails Problem.no_sites
}

test "test points may be first, last or adjacent, and aren't sites" {
  expect parse("A point\nU1 bypass\nB point\nC point  # by the CPLD\nX2 spare\nD point") == Bill {
    sites: [Site { name: "U1", codes: [:bypass] }, Site { name: "X2", codes: [] }],
    points: [
      TestPoint { name: "A", sites_above: 0, points_above: 0 },
      TestPoint { name: "B", sites_above: 1, points_above: 1 },
      TestPoint { name: "C", sites_above: 1, points_above: 2 },
      TestPoint { name: "D", sites_above: 2, points_above: 3 },
    ],
  }
}

test "a test point has a printable name of its own, and no mount" {
  earlier = each("P point", "P bypass", "U1 bypass jumper P")
  expect parse("{earlier}\np point") fails Problem.repeated_name(2, "p")
  expect parse("p point\n{earlier}") fails Problem.repeated_name(2, "P")
  expect parse("T\u{1b}1 point") fails Problem.malformed(1)
  expect parse("TP1 point socket") fails Problem.bad_code(1, "point")
}
