// The cycle that's named when an export is read too early.

import lazylink { ModuleBuilder }
import ./helpers/logged { counter, logging, runtime_of }
import ./helpers/modules { barrel, early_reader, reader }
import ./helpers/outcomes { error_of, member }

// Sets up the first module, which has to read the variable of the counter `a` too early.
fn cycle_of(modules: [(Str, ModuleBuilder)]) -> Text? {
  var runtime = runtime_of(modules)
  :uninitialized(early) = try error_of(() => runtime.initialize(modules[0].0)) else return none
  expect early.variable == member("a", "n")
  early.cycle.join(" ")
}

fn calling_in_setup(take built: ModuleBuilder, source: Str, name: Str) -> ModuleBuilder {
  built.set_setup([:load(0, built.import_name(source, name)), :call(0, 0, 0), :ret(0)])
  built
}

test "the message names the variable and the cycle" {
  var runtime = runtime_of([("a", counter("a", ["b"])), ("b", early_reader("a", "count"))])
  expect "{try error_of(() => runtime.initialize("a"))}"
    == "a.n was read before it was initialized, in the cycle a -> b -> a"
}

test "the same cycle works when it's entered from the other side" {
  var runtime = runtime_of([("a", counter("a", ["b"])), ("b", early_reader("a", "count"))])
  expect runtime.call("b", "read") == :int(0)
}

test "modules outside the cycle aren't named" {
  expect cycle_of([
    ("app", logging("app", ["a"])),
    ("a", counter("a", ["aside", "b"])),
    ("aside", logging("aside", ["a"])),
    ("b", logging("b", ["c"])),
    ("c", early_reader("a", "count")),
  ]) == "a b c a"
}

test "a module that forwarded the name is in the cycle" {
  expect cycle_of([
    ("a", counter("a", ["b"])),
    ("b", early_reader("index", "count")),
    ("index", barrel(["a"])),
  ]) == "a b index a"
}

test "a module whose function made the read is in the cycle" {
  expect cycle_of([
    ("a", counter("a", ["b"])),
    ("b", calling_in_setup(ModuleBuilder(), "helper", "read")),
    ("helper", reader("a", "count")),
  ]) == "a b helper a"
}

test "a cycle can go through a late module's first use" {
  expect cycle_of([
    ("a", calling_in_setup(counter("a"), "b", "read")),
    ("b", reader("late", "count")),
    ("late", counter("late", ["c"], :late)),
    ("c", early_reader("a", "count")),
  ]) == "a b late c a"
}

test "a module that forwarded a late module's name is in the cycle" {
  expect cycle_of([
    ("a", calling_in_setup(counter("a"), "index", "bump")),
    ("index", barrel(["late"])),
    ("late", counter("late", ["c"], :late)),
    ("c", early_reader("a", "count")),
  ]) == "a index late c a"
}

test "a setup that reads its own variable too early is a cycle of one" {
  var a = counter("a")
  a.set_setup([:load(0, :variable(0)), :ret(0)])
  expect cycle_of([("a", a)]) == "a a"
}

// Exports `bounce(n)`, which calls the partner's with n - 1, and at 0 reads the counter.
fn bouncer(partner: Str) -> ModuleBuilder {
  var built = ModuleBuilder()
  other = built.import_name(partner, "bounce")
  count = built.import_name("a", "count")
  bounce = built.function("bounce", 1, [
    :int(2, 1),
    :less(1, 0, 2),
    :jump_unless(1, 4),
    :load(1, count),
    :load(1, other),
    :subtract(2, 0, 2),
    :call(0, 1, 1),
    :ret(0),
  ])
  built.export_as("bounce", bounce)
  built
}

test "a recursion between modules is named once" {
  var ping = bouncer("pong")
  ping.set_setup([:load(0, :function(0)), :int(1, 1001), :call(0, 0, 1), :ret(0)])
  expect cycle_of([("a", counter("a", ["ping"])), ("ping", ping), ("pong", bouncer("ping"))])
    == "a ping pong a"
}

test "a recursion through forwarders is named once, however deep it is and however many they are" {
  count = each(1, 20_000)
  var ping = bouncer("0")
  ping.set_setup([:load(0, :function(0)), :int(1, 200_001), :call(0, 0, 1), :ret(0)])
  var runtime = runtime_of([
    ("a", counter("a", ["ping"])),
    ("ping", ping),
    ("pong", bouncer("back")),
    ("back", barrel(["ping"])),
  ])

  way = List.filled_by(count, number => "{number}")
  for at, name in way { runtime.add(name, barrel([way.get(at + 1) else "pong"])) }
  expect error_of(() => runtime.initialize("a")) is some(:uninitialized(early))
    and early.cycle.join(" ") == "a ping {way.join(" ")} pong a"
}
