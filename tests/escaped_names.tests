// Stet spells the bytes of a name that aren't UTF-8 with the escape characters U+10FE80 to
// U+10FEFF, which a name may also really have.
import layers
import system
import ./helpers { Word, load, loader_with_tls, write_tls }

with layers

const odd = "\u{10feff}"

// Writes a file in the root, whose name has exactly these bytes.
fn write_named(name: [u8], contents: Str) {
  layers.fake_folder("config", [(system.decode_file_name(name), contents)])
}

test "a name with an escape character is read by every kind of include" {
  write_named("a{odd}.conf", "n += [a]\n")
  write_named(
    "top.conf",
    each(
      "include a{odd}.conf\ninclude_if_exists a{odd}.conf\ninclude_once a{odd}.conf\n",
      "include a*.conf\ninclude_if_exists a{odd}.conf\n",
    ),
  )

  expect load("top.conf").list("n") == ["a", "a"]
}

test "a folder with an escape character is read, and so is what its files include" {
  name = "d{Char.of(u32(each(0x10fe00, 0x10fe7f, 0x10fe80, 0x10feff, 0x10ff00))) else ' '}"
  write_named("{name}/a", "include b")
  write_named("{name}/b", "n += [b]")
  write_named("top.conf", "{each(Word.all).text} {name}/{each("a", "a*")}")
  expect load("top.conf").list("n") == ["b"]
}

test "an escape character isn't taken for the byte that it stands for, which a pattern matches" {
  write_named("b{odd}.conf", "n += [character]\n")
  write_named(concat(["b", [0xff], ".conf"]), "n += [byte]\n")
  write_named("top.conf", "include_once b{odd}.conf\ninclude_once b*.conf\n")
  expect load("top.conf").list("n") == ["character", "byte"]
}

test "the top file is named as an argument or a listing would name it" {
  write_named([0xff], "n += [byte]")
  expect load(system.decode_file_name([0xff])).list("n") == ["byte"]
}

test "the marked call may spell a name as its include does, or as a listing does" {
  write_tls()
  write_named(concat(["b", [0xff]]), "tls = off")
  write_named("c{odd}", "tls = off")
  (path, allowed) = each<(Text, Text)>(
    ("/etc/{odd}", "/etc/{odd}"),
    ("c{odd}", "c{odd}"),
    ("b*", system.decode_file_name(concat(["b", [0xff]]))),
    ("c*", system.decode_file_name("c{odd}")),
  )

  write_named("top.conf", "include_if_exists {path}")
  var loader = loader_with_tls(allowed)
  expect loader.load("top.conf").text("tls") == "on"
}
