// What opening a module establishes about its tables. Only claims use this file.

import ./names
import ./wire { Scope, is_number, number_at, number_end }

// A field is some bytes with their size in front of them.
pub spec fn field_end(bytes: [u8], at: Int) -> Int { number_end(bytes, at) + number_at(bytes, at) }

pub spec fn is_field(bytes: [u8], at: Int) -> Bool {
  is_number(bytes, at) and field_end(bytes, at) <= bytes.size
}

pub spec fn field_at(bytes: [u8], at: Int) -> [u8] {
  if is_field(bytes, at) { bytes[number_end(bytes, at)..field_end(bytes, at)] } else { [] }
}

pub spec fn is_name(bytes: [u8], at: Int) -> Bool {
  is_field(bytes, at) and is_utf8(field_at(bytes, at))
}

pub spec fn is_dependency(bytes: [u8], at: Int) -> Bool {
  is_name(bytes, at) and field_end(bytes, at) < bytes.size
}

pub spec fn is_import(bytes: [u8], at: Int, dependencies: Int) -> Bool {
  is_number(bytes, at)
    and number_at(bytes, at) < dependencies
    and is_name(bytes, number_end(bytes, at))
}

pub spec fn is_function(bytes: [u8], at: Int) -> Bool {
  is_name(bytes, at) and is_field(bytes, field_end(bytes, at))
}

pub spec fn is_declared(symbol: Int, scope: Scope) -> Bool {
  symbol >= 0 and match symbol % 4 {
    0 => symbol / 4 < scope.variables
    1 => symbol / 4 < scope.functions
    2 => symbol / 4 < scope.imports
    else => false
  }
}

// Each offset is that of a whole entry of its table, apart from those that are exports' symbols.
pub spec fn are_checked(
  bytes: [u8],
  offsets: [Size],
  dependencies: Size,
  scope: Scope,
  exports: Int,
) -> Bool {
  first_variable = dependencies + scope.imports
  first_function = first_variable + scope.variables
  setup = first_function + scope.functions
  exports >= 0
    and offsets.size == setup + 1 + 2 * exports
    and (every k in 0..dependencies { is_dependency(bytes, offsets[k]) })
    and (every k in dependencies..first_variable { is_import(bytes, offsets[k], dependencies) })
    and (every k in first_variable..first_function { is_name(bytes, offsets[k]) })
    and (every k in first_function..setup { is_function(bytes, offsets[k]) })
    and is_field(bytes, offsets[setup])
    and every k in 0..exports {
      is_name(bytes, offsets[setup + 1 + 2 * k]) and is_declared(offsets[setup + 2 + 2 * k], scope)
    }
}

// An export's name, where the exports' offsets begin at `first`.
pub spec fn export_name(bytes: [u8], offsets: [Size], first: Int, position: Int) -> [u8] {
  field_at(bytes, offsets.get(first + 2 * position) else 0)
}

// The exports are in order, and each hash is that of its name.
pub spec fn are_searchable(bytes: [u8], offsets: [Size], first: Int, hashes: [u32]) -> Bool {
  bytes.size <= 1 << 48
    and (every k, hash in hashes { hash == names.hash(export_name(bytes, offsets, first, k)) })
    and every j in 0..hashes.size {
      every i in 0..j {
        export_name(bytes, offsets, first, i) <= export_name(bytes, offsets, first, j)
      }
    }
}
