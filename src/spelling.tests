test "a photo that's stored in its record has tails no larger than itself" {
  photo = "data:image/jpeg;base64," + ("A".repeat(63) + "/").repeat(3_000)
  expect tails(photo).sum(tail => tail.size) <= photo.size
}

test "a path shares a form with itself, however often it's escaped" (path: List<u8>) {
  plain = loose(system.decode_file_name(path)).replace(`\`, "/")
  expect forms(path.percent_encode()).has(plain)
  expect forms(path.percent_encode(space_is_plus: true).percent_encode()).has(plain)
}

expect loose("100%Déco.jpg") == loose("100%De\u{301}co.jpg")
