test "reads a schedstat file" {
  expect parse_usage("817083 13266 3\n") == Usage { ran: 817, waited: 13 }
  expect parse_usage(each("", "1 2", "1 x 3", "1 -2 3")) is none
}
