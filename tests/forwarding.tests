// Renamed and forwarded names.

import lazylink { Ambiguous, ModuleBuilder }
import ./helpers/logged { counter, runtime_of }
import ./helpers/modules { barrel, forwarding, reader }
import ./helpers/outcomes { error_of, member }

test "a name stays live through renames and forwards" {
  var runtime = runtime_of([
    ("counter", counter("counter")),
    ("renamer", forwarding(ModuleBuilder(), "total", "counter", "count")),
    ("index", barrel(["renamer"])),
    ("app", reader("index", "total")),
  ])

  for count in 0..3 {
    expect runtime.call("app", "read") == :int(count)
    _ = runtime.call("counter", "bump")
  }

  expect runtime.get("index", "count") fails :missing_export(member("index", "count"))
}

test "a name from two sources is ambiguous, whether it's forwarded in bulk or by name" {
  by_name = forwarding(forwarding(ModuleBuilder(), "count", "a", "count"), "count", "b", "count")
  var runtime = runtime_of([
    ("a", counter("a")),
    ("b", counter("b")),
    ("index", if each(true, false) { by_name } else { barrel(["a", "b"]) }),
    ("outer", barrel(["index"])),
    ("app", reader("outer", "count")),
  ])

  clash = Ambiguous {
    wanted: member("outer", "count"),
    sources: [member("a", "n"), member("b", "n")],
  }

  error = try error_of(() => runtime.call("app", "read"))
  expect error == :ambiguous(clash)
  expect "{error}" == "outer.count is ambiguous: it could be a.n or b.n"
}

test "one source by two routes isn't ambiguous" {
  var runtime = runtime_of([
    ("a", counter("a")),
    ("left", barrel(["a"])),
    ("right", forwarding(ModuleBuilder(), "count", "a", "count")),
    ("index", barrel(["left", "right"])),
  ])

  expect runtime.get("index", "count") == :int(0)
}

test "a name that a module exports itself hides those that it forwards in bulk" {
  var runtime = runtime_of([
    ("a", counter("a")),
    ("b", counter("b")),
    ("index", forwarding(barrel(["a", "b"]), "count", "b", "count")),
  ])

  _ = runtime.call("b", "bump")
  expect runtime.get("index", "count") == :int(1)
  expect runtime.get("index", "bump") fails :ambiguous(_)
}

test "forwards can go round in a circle" {
  var runtime = runtime_of([
    ("a", forwarding(barrel(["b"]), "ping", "b", "pong")),
    ("b", forwarding(barrel(["a", "counter"]), "pong", "a", "ping")),
    ("counter", counter("counter")),
  ])

  expect runtime.get("a", "count") == :int(0)
  name = each("ping", "other")
  expect runtime.get("a", name) fails :missing_export(member("a", name))
}
