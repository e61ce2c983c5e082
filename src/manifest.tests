test "columns are found by name, and others are ignored" {
  expect parse("downloads,owner,release\r\n12,ann,\"a,b.tar\"\r\n0,bo,lib/c.tar\r\n")
    == [Entry { release: "a,b.tar", downloads: 12 }, Entry { release: "lib/c.tar", downloads: 0 }]

  expect parse("release,downloads\n") == []
}

test "downloads have to be a whole number from 0 up" {
  downloads = each("-1", "1.5", "many", "", "9223372036854775808")
  expect parse("release,downloads\na,{downloads}\n") fails :malformed(_)
}

test "a file that isn't such a list is refused" {
  expect parse(each("", "a,1\n", "release\na\n", "release,downloads\na\n")) fails :malformed(_)
  expect parse([0xff]) fails :malformed(_)
}

test "a release can't be counted twice" {
  expect parse("release,downloads\na,1\nb,1\na,2\n") fails :listed_twice("a")
}

test "the downloads have to add up to an Int" {
  expect parse("release,downloads\na,9223372036854775806\nb,1\n").size == 2
  expect parse("release,downloads\na,9223372036854775806\nb,2\n") fails :too_many_downloads
}
