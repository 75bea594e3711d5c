import layers
import ./helpers { load, load_error }

with layers

test "a load may have 4,000,000 bytes unless the caller states another limit" {
  // The top file has 30 bytes, and the other counts twice.
  half = "#".repeat(1_999_985)
  layers.fake_folder("config", [("top.conf", "include a.conf\n".repeat(2)), ("a.conf", half)])
  expect load("top.conf").keys().is_empty()

  layers.fake_folder("config", [("top.conf", "include a.conf\n".repeat(2) + "\n")])
  expect "{load_error("top.conf")}"
    == "top.conf:2: reading a.conf would pass the size limit of 4000000 bytes"
}
