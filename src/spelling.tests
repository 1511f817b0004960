test "a photo that's stored in its record has tails no larger than itself" {
  photo = "data:image/jpeg;base64," + ("A".repeat(63) + "/").repeat(3_000)
  expect tails(photo).sum(tail => tail.size) <= photo.size
}
