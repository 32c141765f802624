// Renamed and forwarded names.

import lazylink { Ambiguous, ModuleBuilder }
import ./helpers/logged { counter, runtime_of }
import ./helpers/modules { barrel, constant, forwarding, reader }
import ./helpers/outcomes { error_of, member, outcome, status_of }

test "a name stays live through renames and forwards" {
  var runtime = runtime_of([
    ("counter", counter("counter")),
    ("renamer", forwarding(ModuleBuilder(), "total", "counter", "count")),
    ("index", barrel(["renamer"])),
    ("app", reader("index", "total")),
  ])

  for count in 0..3 {
    expect runtime.call("app", "read") == :int(count)
    _ = runtime.call("counter", "bump")
  }

  expect runtime.get("index", "count") fails :missing_export(member("index", "count"))
}

test "a name from two sources is ambiguous, whether it's forwarded in bulk or by name" {
  by_name = forwarding(forwarding(ModuleBuilder(), "count", "a", "count"), "count", "b", "count")
  var runtime = runtime_of([
    ("a", counter("a")),
    ("b", counter("b")),
    ("index", if each(true, false) { by_name } else { barrel(["a", "b"]) }),
    ("outer", barrel(["index"])),
    ("app", reader("outer", "count")),
  ])

  clash = Ambiguous {
    wanted: member("outer", "count"),
    sources: [member("a", "n"), member("b", "n")],
  }

  error = try error_of(() => runtime.call("app", "read"))
  expect error == :ambiguous(clash)
  expect "{error}" == "outer.count is ambiguous: it could be a.n or b.n"
}

test "one source by two routes isn't ambiguous" {
  var runtime = runtime_of([
    ("a", counter("a")),
    ("left", barrel(["a"])),
    ("right", forwarding(ModuleBuilder(), "count", "a", "count")),
    ("index", barrel(["left", "right"])),
  ])

  expect runtime.get("index", "count") == :int(0)
}

test "a name that a module exports itself hides those that it forwards in bulk" {
  var runtime = runtime_of([
    ("a", counter("a")),
    ("b", counter("b")),
    ("index", forwarding(barrel(["a", "b"]), "count", "b", "count")),
  ])

  _ = runtime.call("b", "bump")
  expect runtime.get("index", "count") == :int(1)
  expect runtime.get("index", "bump") fails :ambiguous(_)
}

test "forwards can go round in a circle" {
  var runtime = runtime_of([
    ("a", forwarding(barrel(["b"]), "ping", "b", "pong")),
    ("b", forwarding(barrel(["a", "counter"]), "pong", "a", "ping")),
    ("counter", counter("counter")),
  ])

  expect runtime.get("a", "count") == :int(0)
  name = each("ping", "other")
  expect runtime.get("a", name) fails :missing_export(member("a", name))
}

test "a forward of a name that isn't exported is passed over when another source has it" {
  var runtime = runtime_of([
    ("empty", ModuleBuilder()),
    ("a", forwarding(ModuleBuilder(), "x", "empty", "x")),
    ("b", constant("x", 7)),
    ("index", barrel(["a", "b"])),
  ])

  expect runtime.get("index", "x") == :int(7)
  expect outcome(() => runtime.get("a", "x")) == "a doesn't export x"
}

test "only the late modules on the first of the shortest routes are set up" {
  var runtime = runtime_of([
    ("base", constant("x", 7)),
    ("left", barrel(["base"], :late)),
    ("right", barrel(["base"], :late)),
    ("far", barrel(["right"], :late)),
    ("index", barrel(["far", "left", "right"])),
  ])

  expect runtime.get("index", "x") == :int(7)
  expect ["left", "far", "right"].map(name => status_of(runtime, name))
    == ["ready", "dormant", "dormant"]
}

test "a search meets a missing module each time, and finds its names once it's added" {
  var runtime = runtime_of([
    ("a", constant("x", 7)),
    ("mid", barrel(["extra"], :late)),
    ("index", barrel(["a", "mid"])),
  ])

  for _ in 0..1000 {
    expect outcome(() => runtime.get("index", "x"))
      == "mid needs the module extra, which hasn't been added"
  }

  expect status_of(runtime, "index") == "ready"
  runtime.add("extra", constant("x", 8))
  expect outcome(() => runtime.get("index", "x"))
    == "index.x is ambiguous: it could be a.x or extra.x"
  expect status_of(runtime, "mid") == "dormant" and status_of(runtime, "extra") == "dormant"
}
