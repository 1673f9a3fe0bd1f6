test "readers are named after their folders" {
  expect reader_names("plan/ana/", "ben") == ("ana", "ben")
  expect reader_names("ana/done", "ben/done/") == ("ana/done", "ben/done")
  expect reader_names(".", "../ben") == (".", "ben")
}
