test "the demo blocks three prefixes, and spares the doctor" {
  expect report(3) == [
    "block 20255501*",
    "block 415555013*",
    "block 6465550190*",
    "misses 4155550177, costing 6",
    "wrongly blocks 2025550115, costing 2",
    "rule 1 saves 73, leaving 59",
    "rule 2 saves 42, leaving 17",
    "rule 3 saves 9, leaving 8",
  ]
}

test "with exceptions, the demo lets the pizza place through too" {
  expect report_with_exceptions(5) == [
    "allow 2025550115*",
    "block 20255501*",
    "block 415555013*",
    "block 4155550177*",
    "block 6465550190*",
  ]
}

test "the demo keeps the approved prefixes, even the one that no caller has" {
  expect report_keeping(4) == ["add 20255501*", "add 415555013*", "keep 646*", "keep 900*"]
}
