// Names that have the same hash and the same size, so that only their bytes tell them apart.

import lazylink { ModuleBuilder, Runtime }
import ../format/image { max_scanned }
import ../format/names
import ./helpers/logged { runtime_of }
import ./helpers/modules { barrel, forwarding, reader }
import ./helpers/outcomes { member }

// Names are hashed and compared in one way if they have 8 to 32 bytes, and in another if not.
pub const colliding: List<(Text, Text)> = [
  ("n029029", "n043493"),
  ("name_023319", "name_085334"),
  (
    "a_name_that_is_longer_than_thirty_two_bytes_005169",
    "a_name_that_is_longer_than_thirty_two_bytes_059514",
  ),
]

test "these names do collide" {
  for (a, b) in colliding { expect names.hash(a) == names.hash(b) }
}

fn each_pair() -> (Text, Text) {
  (a, b) = each(colliding)
  if each(true, false) { (a, b) } else { (b, a) }
}

// Exports a function under each name, which returns its own name. The fillers sort before them all.
fn exporting(wanted: [Str], fillers: Int = 0) -> ModuleBuilder {
  var built = ModuleBuilder()
  for name in wanted {
    built.export_as(name, built.function(name, 0, [:text(0, name), :ret(0)]))
  }

  for number in 0..fillers { built.export_as("{number}", :function(0)) }
  built
}

// This many searches earn an index for a module that forwards a few others.
const many_searches = 20

fn expect_found(edit runtime: Runtime, module: Str, name: Str) {
  expect "{runtime.call(module, name)}" == name
}

test "a module isn't taken for another that has its hash" {
  (a, b) = each_pair()
  var runtime = runtime_of([(a, exporting(["first"])), ("app", reader(b, "second"))])
  expect runtime.status(b) is none
  expect runtime.initialize(b) fails :missing_module(_)

  runtime.add(b, exporting(["second"]))
  expect_found(edit runtime, a, "first")
  expect_found(edit runtime, b, "second")
  expect runtime.call("app", "read") == runtime.get(b, "second")
}

test "an export isn't taken for a missing one that has its hash" {
  (a, b) = each_pair()
  fillers = each(0, max_scanned - 1, max_scanned)
  var runtime = runtime_of([("m", exporting([a], fillers)), ("index", barrel(["m", "log"]))])
  module = each("m", "index")
  for _ in 0..many_searches {
    expect runtime.get(module, b) fails :missing_export(member(module, b))
    expect_found(edit runtime, module, a)
  }
}

test "two exports with one hash are both found, and neither is ambiguous" {
  (a, b) = each_pair()
  between = each(a[..a.size - 1] + "~", "other")  // This sorts after `a`, and perhaps before `b`.
  fillers = each(0, max_scanned - 3, max_scanned - 2)
  var runtime = runtime_of([("m", exporting([a, between, b], fillers))])
  for name in [a, b] { expect_found(edit runtime, "m", name) }
}

test "an index tells apart two modules' names that have one hash" {
  (a, b) = each_pair()
  var runtime =
    runtime_of([("a", exporting([a])), ("b", exporting([b])), ("index", barrel(["a", "b"]))])
  for _ in 0..many_searches {
    for name in [a, b] { expect_found(edit runtime, "index", name) }
  }
}

test "a forwarder's own name doesn't hide another that has its hash" {
  (a, b) = each_pair()
  var runtime = runtime_of([
    ("m", exporting([b, "other"])),
    ("middle", forwarding(barrel(["m", "log"]), a, "m", "other")),
    ("index", barrel(["middle", "log"])),
  ])

  module = each("index", "middle")
  for _ in 0..many_searches {
    expect_found(edit runtime, module, b)
    expect "{runtime.call(module, a)}" == "other"
  }
}
