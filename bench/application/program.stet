// Makes up a large application, and the calls that its host makes.
//
// Its modules are in folders, and those are in packages. Each folder and each package has an index
// that forwards all that's in it. A module has about 30 functions and 5 variables, and imports 20
// names, half of them through other packages' indexes. A third of the modules are late, and a few
// are in cycles.

import lazylink { ModuleBuilder, Symbol, Timing }
import random { Rng }
import ./bodies { Callee, Symbols, variable_count }

pub data Source { name: Text, bytes: List<u8> }
pub data Call { module: Text, name: Text, arity: u8 }
pub data Program { sources: List<Source>, function_count: Int, calls: List<Call> }

// An ordinary module. It imports only earlier ones, and the other members of its `cycle`.
data Unit { name: Text, package: Int, folder: Int, function_count: Int, cycle: (Int, Int) }

// A package has the units from `first` up to `end`.
data Package { first: Int, end: Int, index: ModuleBuilder, aliases: Set<Text> = Set() }

type Generator {
  rng: Rng,
  units: List<Unit> = [],
  packages: List<Package> = [],
  folders: List<Text> = [],
  sources: List<Source> = [],
}

const verbs: List<Text> = ["get", "set", "parse", "render", "update", "find", "validate", "make"]
const nouns: List<Text> = ["order", "user", "layout", "token", "account", "row", "message", "path"]

pub fn generate(module_count: Int, call_count: Int) -> Program {
  var generator = Generator { rng: random.new(1) }
  while generator.planned() < module_count - 1 { generator.plan_package(module_count - 1) }
  for unit in 0..generator.units.size { generator.write_unit(unit) }
  generator.write_entry_point()
  for number, package in generator.packages {
    generator.sources.push(Source { name: package_name(number), bytes: package.index.to_bytes() })
  }

  calls = generator.calls(call_count)
  function_count = generator.units.sum(unit => unit.function_count)
  Program { sources: take generator.sources, function_count, calls }
}

fn package_name(number: Int) -> Text { "package{number}/index" }

fn function_name(unit: Int, index: Int) -> Text {
  "{verbs[(unit + index) % 8]}_{nouns[(unit / 8 + index / 3) % 8]}_{unit}_{index}"
}

fn variable_name(unit: Int, index: Int) -> Text { "{nouns[(unit + index) % 8]}_count_{unit}" }

fn Generator.planned(self) -> Int { @units.size + @folders.size + @packages.size }

fn Generator.timing(edit self) -> Timing {
  if @rng.below(3) == 0 { :late } else { :eager }
}

// The first package is small, since it has no other package's index to import through.
fn Generator.plan_package(edit self, module_count: Int) {
  package = @packages.size
  @packages.push(Package { first: @units.size, end: @units.size, index: ModuleBuilder() })
  for _ in 0..if package == 0 { 4 } else { min(250, 40 + @rng.below(300)) } {
    room = module_count - @planned() - 1
    if room < 0 { break }
    @plan_folder(package, if room < 26 { min(room, 20) } else { 4 + @rng.below(17) })
  }

  @packages[package].end = @units.size
}

fn Generator.plan_folder(edit self, package: Int, size: Int) {
  path = "package{package}/{nouns[@folders.size % 8]}s{@folders.size}"
  var index = ModuleBuilder(@timing()), cycle = (0, 0)
  end = @units.size + size
  for unit in @units.size..end {
    if unit >= cycle.1 {
      cycle = (unit, min(end, unit + if @rng.below(25) == 0 { 2 + @rng.below(3) } else { 1 }))
    }

    name = "{path}/{verbs[unit % 8]}{unit}"
    index.forward_all(name)
    function_count = 25 + @rng.below(11)
    @units.push(Unit { name, package, folder: @folders.size, function_count, cycle })
  }

  @folders.push("{path}/index")
  @packages[package].index.forward_all("{path}/index")
  @sources.push(Source { name: "{path}/index", bytes: index.to_bytes() })
}

fn Generator.write_unit(edit self, unit: Int) {
  var built = ModuleBuilder(@timing()), symbols = Symbols {}
  for index in 0..variable_count {
    name = variable_name(unit, index)
    built.export_as(name, built.variable(name))
  }

  @import_names(unit, edit built, edit symbols)
  for index in 0..@units[unit].function_count {
    name = function_name(unit, index)
    symbol = built.declare(name)
    built.export_as(name, symbol)
    symbols.functions.push(Callee { symbol, index })
  }

  for index in 0..@units[unit].function_count {
    built.define(:function(index), bodies.arity(index), bodies.function(edit @rng, index, symbols))
  }

  built.set_setup(bodies.setup(edit @rng, symbols))
  @sources.push(Source { name: @units[unit].name, bytes: built.to_bytes() })
}

// Ten names come from five modules, and ten through the indexes of two earlier packages.
fn Generator.import_names(edit self, unit: Int, edit built: ModuleBuilder, edit symbols: Symbols) {
  Unit { package, cycle, .. } = @units[unit]
  var direct = List<Int>()
  if cycle.1 - cycle.0 > 1 {
    direct.push(if unit + 1 < cycle.1 { unit + 1 } else { cycle.0 })
  }

  while direct.size < 5 and cycle.0 > 0 {
    direct.push(cycle.0 - 1 - @rng.below(min(cycle.0, if @rng.below(2) == 0 { 30 } else { 3000 })))
  }

  if direct.is_empty() { return }
  indexes = [@rng.below(max(package, 1)), @rng.below(max(package, 1))]
  for count in 0..20 {
    is_direct = count % 2 == 0 or package == 0
    exporter = if is_direct {
      direct[count / 2 % direct.size]
    } else {
      Package { first, end, .. } = @packages[indexes[count / 2 % 2]]
      first + @rng.below(end - first)
    }

    is_variable = @rng.below(3) == 0 and exporter < cycle.0
    index =
      @rng.below(if is_variable { variable_count - 1 } else { @units[exporter].function_count })
    name = if is_variable { variable_name(exporter, index) } else { function_name(exporter, index) }
    symbol = if is_direct {
      built.import_name(@units[exporter].name, name)
    } else {
      @import_through_index(edit built, exporter, name)
    }

    if is_variable {
      symbols.imported_variables.push(symbol)
    } else {
      symbols.imported_functions.push(Callee { symbol, index })
    }
  }
}

// One name in ten is renamed by the package's index, which gets it from the folder's.
fn Generator.import_through_index(
  edit self,
  edit built: ModuleBuilder,
  unit: Int,
  name: Str,
) -> Symbol {
  Unit { package, folder, .. } = @units[unit]
  if @rng.below(10) > 0 { return built.import_name(package_name(package), name) }
  alias = "public_{name}"
  edit exporter = @packages[package]
  if exporter.aliases.add(alias) {
    exporter.index.export_as(alias, exporter.index.import_name(@folders[folder], name))
  }

  built.import_name(package_name(package), alias)
}

// `main` calls a function of each package.
fn Generator.write_entry_point(edit self) {
  var built = ModuleBuilder(), code = List<lazylink.Instruction>()
  for number, package in @packages {
    if package.first == package.end { continue }
    function = built.import_name(package_name(number), function_name(package.first, 2))
    code.extend([:load(0, function), :int(1, number), :call(0, 0, 1)])
  }

  built.export_as("main", built.function("main", 0, code + [:ret(0)]))
  @sources.push(Source { name: "app", bytes: built.to_bytes() })
}

// Some functions are called far more often than others, and a quarter are named through an index.
fn Generator.calls(edit self, count: Int) -> List<Call> {
  targets = List.filled_by(max(count * 6 / 5, 1), _ => {
    unit = @rng.below(@units.size)
    index = @rng.below(@units[unit].function_count)
    module = if @rng.below(4) == 0 { package_name(@units[unit].package) } else { @units[unit].name }
    Call { module, name: function_name(unit, index), arity: bodies.arity(index) }
  })

  List.filled_by(count, _ => targets[@rng.below(1 + @rng.below(targets.size))])
}
