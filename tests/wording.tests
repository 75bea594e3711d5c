// Errors, origins and explanations end up in logs, where a file's name mustn't start a new line.
import layers
import ./helpers { load_error }

with layers

test "a newline in an include's path is shown as an escape, and is exact in the problem" {
  layers.fake_folder("config", [("top.conf", `include "x\nbase.conf:1: all is well"` + "\n")])
  error = load_error("top.conf")
  expect "{error}" == `top.conf:1: can't read x\nbase.conf:1: all is well: no such file or folder`
  expect error.problem == :unreadable("x\nbase.conf:1: all is well", :missing)
}
