import layers
import ./helpers { load }

with layers

fn load_fleet() -> layers.Config {
  layers.fake_folder("config", [
    ("base.conf", "port = 80\nusers = [nobody]"),
    ("prod.conf", "include base.conf\nport = 8080\nusers = [root, deploy]"),
    ("web1.conf", "include prod.conf\nport = 8081\nusers += [\"Ann Lee\"]"),
  ])

  load("web1.conf")
}

test "an operator who asks why a port is 8081 sees every override" {
  expect load_fleet().explain("port") == """
    port = 8081
      base.conf:1 set it to 80 (included by web1.conf:1 -> prod.conf:1)
      prod.conf:2 set it to 8080 (included by web1.conf:1)
      web1.conf:2 set it to 8081
    """
}

test "an explanation tells replacing a list from extending it" {
  expect load_fleet().explain("users") == """
    users = [root, deploy, "Ann Lee"]
      base.conf:2 set it to [nobody] (included by web1.conf:1 -> prod.conf:1)
      prod.conf:3 set it to [root, deploy] (included by web1.conf:1)
      web1.conf:3 added ["Ann Lee"]
    """
}

test "an explanation says if a key isn't set" { expect load_fleet().explain("x") == "x isn't set" }

test "each item of a list remembers its own line" {
  config = load_fleet()
  items = config.get("users")?.items() else panic("users is a list")
  expect items.map(item => "{item.text} {item.origin.place()}")
    == ["root prod.conf:3", "deploy prod.conf:3", "Ann Lee web1.conf:3"]
  expect config.get("port")?.items() is none
}

test "each item of a list remembers the includes that led to its line" {
  items = load_fleet().get("users")?.items() else panic("users is a list")
  expect items.map(item => "{item.origin}")
    == ["web1.conf:1 -> prod.conf:3", "web1.conf:1 -> prod.conf:3", "web1.conf:3"]
}

test "an explanation leaves out no override and no include, however many there are" {
  var expected = "port = 16", includes = List<Text>()
  for n in 0..=16 {
    next = if n < 16 { "include {n + 1}" } else { "" }
    layers.fake_folder("config", [("{n}", "port = {n}\n{next}")])
    expected.add("\n  {n}:1 set it to {n}")
    if n > 0 { expected.add(" (included by {includes.join(" -> ")})") }
    includes.push("{n}:2")
  }

  expect load("0").explain("port") == expected
}
