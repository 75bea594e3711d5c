import layers { Place }
import ./helpers { load }

with layers

fn load_drop_ins() -> layers.Config {
  layers.fake_folder("config", [
    (
      "top.conf",
      "include conf.d/*.conf\ninclude_if_exists hosts/web1.conf\n"
        + "include_if_exists extra/*.conf\ninclude base.conf\n",
    ),
    ("conf.d/a.conf", "include ../base.conf\ninclude *.local\n"),
    ("base.conf", ""),
  ])

  load("top.conf")
}

test "what was picked up is worded in the order in which it was met" {
  expect load_drop_ins().explain_sources() == """
    read top.conf
    read conf.d/a.conf (included by top.conf:1)
    read base.conf (included by top.conf:1 -> conf.d/a.conf:1)
    no match for conf.d/*.local (included by top.conf:1 -> conf.d/a.conf:2)
    no file hosts/web1.conf (included by top.conf:2)
    no match for extra/*.conf (included by top.conf:3)
    read base.conf (included by top.conf:4)
    """
}

test "each source has its kind, its name and its chain" {
  sources = load_drop_ins().sources
  expect sources.map(source => (source.kind, source.name, source.chain().size)) == [
    (:read, "top.conf", 0),
    (:read, "conf.d/a.conf", 1),
    (:read, "base.conf", 2),
    (:unmatched, "conf.d/*.local", 2),
    (:absent, "hosts/web1.conf", 1),
    (:unmatched, "extra/*.conf", 1),
    (:read, "base.conf", 1),
  ]

  expect sources[3].chain()
    == [Place { file: "top.conf", line: 1 }, Place { file: "conf.d/a.conf", line: 2 }]
}

test "explain_sources shows no values, and a listed name can't forge a line in it" {
  layers.fake_folder("config", [("top.conf", "include ./x*"), ("x\nread y\r", "key = secret")])
  config = load("./top.conf")
  expect config.explain_sources() == "read top.conf\n" + `read x\nread y\r (included by top.conf:1)`
  expect config.sources[1].name == "x\nread y\r"
}
