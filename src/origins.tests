test "an origin's chain starts in the top file" {
  top = Origin { file: "web1.conf", line: 1 }
  middle = Origin { file: "prod.conf", line: 2, included_by: Frozen.of(top) }
  bottom = Origin { file: "base.conf", line: 3, included_by: Frozen.of(middle) }

  expect top.chain() == [Place { file: "web1.conf", line: 1 }]
  expect "{bottom}" == "web1.conf:1 -> prod.conf:2 -> base.conf:3"
}
