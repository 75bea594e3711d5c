import layers
import ./helpers { load }

with layers

fn config_with(value: Str) -> layers.Config {
  layers.fake_folder("config", [("top.conf", "x = 0\ninclude a.conf"), ("a.conf", "x = {value}")])
  load("top.conf")
}

test "a value is read as the type that's asked for" {
  expect config_with("007").text("x") == "007"
  expect config_with("-8081").int("x") == -8081
  expect config_with("true").bool("x") and not config_with("false").bool("x")
  expect config_with("[a, b]").list("x") == ["a", "b"]
}

test "a getter refuses a value of another type" {
  expect config_with("[a]").text("x") fails layers.Error { problem: :wrong_type("x", _), .. }
  expect config_with("a").list("x") fails layers.Error { problem: :wrong_type("x", _), .. }
  for value in ["80a", "1.5", "[1]", `""`, "9223372036854775808"] {
    expect config_with(value).int("x") fails layers.Error { problem: :wrong_type("x", _), .. }
  }
}

test "a getter's error names the chain that led to the value, and not the value" {
  message = "{config_with("hunter2").bool("x")}" catch error { "{error}" }
  expect message == "top.conf:2 -> a.conf:1: x has to be true or false"
}

test "a key that isn't set has no default" {
  message = config_with("a").text("y") catch error { "{error}" }
  expect message == "y isn't set"
}
