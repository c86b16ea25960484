test "locks are ranked in the order of their lines" {
  ranking = Ranking.parse("# Outermost first\r\ntoolchain\r\n\r\n  rootfs-2.x  # staging\nimage")
  expect ranking.locks == ["toolchain", "rootfs-2.x", "image"]
  expect ranking.rank("toolchain") == 1
  expect ranking.rank("image") == 3
  expect ranking.rank("Image") is none
}

test "an empty ranking declares nothing" { expect Ranking.parse("").rank("") is none }

test "a name can't leave the folder, hide or look like an option" {
  name = each("../x", "a/b", ".hidden", "-s", "two words", "é")
  expect Ranking.parse("first\n{name}\n") fails BadLine { number: 2, mistake: :bad_name }
}

test "a lock has only one rank" {
  expect Ranking.parse("a\nb\n\na\n") fails BadLine { number: 4, mistake: :repeated }
}

test "a list is put in order of rank, after any names that aren't ranked" {
  ranking = Ranking.parse("toolchain\nrootfs\nkernel\nimage\n")
  var names: List<Text> = ["image", "z", "rootfs", "toolchain", "y"]
  names.swap(each(0..5), each(0..5))
  expect ranking.in_order(names) == ["y", "z", "toolchain", "rootfs", "image"]
}
