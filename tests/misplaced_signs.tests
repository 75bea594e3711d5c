// A list line with its sign in the wrong place mustn't load as something else.
import layers { Place }
import ./helpers { load, load_error, write_top }

with layers

test "a mistyped list line is malformed" {
  line = each("admins-= [bo]", "admins- = x", "admins =+ [cy]", "admins =- [bo]", "admins = +[cy]")
  write_top("admins = [ann, bo]\n{line}\n")
  error = load_error("top.conf")
  expect error.problem is :malformed(_) and error.chain == [Place { file: "top.conf", line: 2 }]
}

test "a sign is fine in a number, inside a key, in quotes and in a list" {
  (line, key, value) = each(
    ("offset=-5", "offset", layers.Value.text("-5")),
    ("phone = +15550100", "phone", :text("+15550100")),
    ("log-level = info", "log-level", :text("info")),
    (`note = "+ [cy]"`, "note", :text("+ [cy]")),
    ("flags = [-v, +x]", "flags", :list(["-v", "+x"])),
  )

  write_top("{line}\n")
  expect load("top.conf").get(key)?.value == value
}

// An operator who writes a sign beside the = means to change the list that's there.
test "however a sign and an = are arranged, a list line adds to its list or is refused" {
  (first, second) = each(("+", "="), ("-", "="), ("=", "+"), ("=", "-"))
  gaps = List.filled_by(3, _ => each("", " ", "\t", " \t "))
  line = "admins{gaps[0]}{first}{gaps[1]}{second}{gaps[2]}[cy]"
  write_top("admins = [ann, bo]\n{line}\n")

  if line.contains("+=") {
    config = load("top.conf")
    expect config.keys() == ["admins"] and config.list("admins") == ["ann", "bo", "cy"]
  } else {
    error = load_error("top.conf")
    expect error.problem is :malformed(_) and error.chain == [Place { file: "top.conf", line: 2 }]
  }
}
