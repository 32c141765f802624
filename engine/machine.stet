// The interpreter. It knows nothing about modules: when it meets a function that isn't decoded, an
// import that isn't linked or an empty slot, it stops, and can be resumed at the same instruction.

import ../format/code { Register }
import ../format/memory
import ../format/wire { Defect, Scope }
import ./cells { Slots, Stack, window_size }
import ./frame as hot
import ./ops { Bases, Code, FunctionNumber }
import ./value { ArgumentCount, Fault, FunctionId, Origin, Value }

// What an import refers to once it's linked.
pub type Place = slot(Size) | function(FunctionNumber)

// Why `run` stopped. An import or a slot belongs to the module of the innermost call.
pub type Stop = returned(Value) | needs_code(FunctionNumber) | needs_link(Size) | empty_slot(Size)

// What it takes to undo a link.
data Patch { position: Size, original: u64 }

// A call in progress. Its registers are base..top, and its result goes to its caller's `result_to`,
// or out of `run` if it was started by `enter`.
data Frame { function: FunctionNumber, position: Size, base: Size, top: Size, result_to: Register? }

pub type Machine {
  max_registers: Size,
  pub readonly origin: Origin,
  code: Code = Code(),
  // Where each function's header is, or until it's decoded, -1 less its module's number.
  entries: List<Int> = [],
  links: List<u64> = [],  // The operation that loads each import, or 0 if it isn't linked.
  provisional: List<Patch> = [],
  slots: Slots = Slots(),
  stack: Stack = Stack(),
  frames: List<Frame> = [],
}

pub fn Machine.new(max_registers: Size, origin: Origin) -> Machine {
  Machine { max_registers, origin }
}

// Makes room for a module, with empty slots, no links, and no code for its functions or setup.
pub fn Machine.reserve(edit self, owner: u32, scope: Scope) -> Bases {
  bases = Bases { slot: @slots.bytes.size, function: @entries.size, link: @links.size }
  @slots.bytes.grow_by(scope.variables * ops.slot_size, cells.empty)
  @entries.grow_by(scope.functions + 1, -1 - Int(owner))
  @links.grow_by(scope.imports, 0)
  bases
}

pub fn Machine.read(self, place: Place) -> Value? {
  match place {
    :slot(slot) => @slots.get(slot, @origin)
    :function(function) => Value.function(FunctionId { origin: @origin, index: function.index })
  }
}

// Says whether the value is a function that this machine didn't give out.
pub inline fn Machine.is_foreign(self, given: Value) -> Bool {
  given is :function(id) and (id.origin != @origin or id.index >= @entries.size)
}

pub inline fn Machine.is_empty(self, slot: Size) -> Bool { @slots.is_empty(slot) }

pub fn Machine.has_code(self, function: FunctionNumber) -> Bool { @entries[function.index] >= 0 }

pub inline fn Machine.owner(self, function: FunctionNumber) -> u32 {
  entry = @entries[function.index]
  if entry >= 0 { @code.bytes.load_le32(entry + 3) } else { u32(-1 - entry) }
}

pub fn Machine.last_imports(self) -> u64 { @code.last_imports }

pub fn Machine.install(edit self, function: FunctionNumber, body: [u8], scope: Scope, bases: Bases)
    fails Defect {
  @entries[function.index] = @code.append(body, @owner(function), scope, bases)
}

// Makes each later call of the function stop with `needs_code`.
pub fn Machine.uninstall(edit self, function: FunctionNumber) {
  @entries[function.index] = -1 - Int(@owner(function))
}

// Each operation that loads the import is rewritten when it's next run.
pub fn Machine.link(edit self, link: Size, place: Place) {
  @links[link] = match place {
    :slot(slot) => ops.with_operand(ops.load, 0, slot)
    :function(function) => ops.with_operand(ops.load_function, 0, function.index)
  }
}

pub fn Machine.keep_provisional_links(edit self) { @provisional.clear() }

pub fn Machine.undo_provisional_links(edit self) {
  while @provisional.pop() is some(patch) {
    @code.patch(patch.position, patch.original)
    @links[ops.operand(patch.original)] = 0
  }
}

pub fn Machine.depth(self) -> Size { @frames.size }

// The function of a call in progress, where the outermost is at depth 0.
pub fn Machine.function_at(self, depth: Int) -> FunctionNumber { @frames[depth].function }

pub fn Machine.abandon_calls(edit self) { @frames.clear() }

// Starts a call on top of any that are stopped. `run` stops again when this one returns.
pub fn Machine.enter(edit self, function: FunctionNumber, arguments: [Value]) fails Fault {
  entry = @entries[function.index]
  if entry < 0 { panic("a function is installed before it's entered") }
  if @frames.is_empty() { @stack.texts.release() }
  base = @frames.last()?.top else 0
  @push_frame(function, entry, arguments.size, base, none)
  for offset, argument in arguments { @stack.set(base + offset, argument) }
}

// Leaves the arguments' registers for the caller to fill.
inline fn Machine.push_frame(
  edit self,
  function: FunctionNumber,
  entry: Size,
  given: Int,
  base: Size,
  result_to: Register?,
) fails Fault {
  arity = @code.bytes[entry]
  if given != arity {
    fail :wrong_argument_count(ArgumentCount { expected: arity, given })
  }

  top = base + @code.bytes.load_le16(entry + 1)
  if top > @max_registers { fail :stack_full }
  if top + window_size > @stack.tags.size { @stack.grow_to(top + window_size) }
  @stack.clear(base + given, top)
  @frames.push(Frame { function, position: entry + ops.header_size, base, top, result_to })
}

// A link that's used during a setup may lead to or through a module that goes on to fail. It's then
// provisional, so that it can be undone, and a linked read never has to ask whether that happened.
pub fn Machine.run(edit self, is_provisional: Bool = false) -> Stop fails Fault {
  var position = @frames[@frames.size - 1].position, base = @frames[@frames.size - 1].base
  loop {
    position = hot.run(
      @code.bytes,
      position,
      @code.long_texts,
      base,
      edit @stack.tags[base..base + window_size],
      edit @stack.numbers[base..base + window_size],
      edit @stack.texts,
      edit @slots.bytes,
      edit @slots.texts,
    )

    word = @code.bytes.load_le64(position)
    (to, callee, count) = (u8.wrap(word >> 8), base + u8.wrap(word >> 16), Int(u8.wrap(word >> 24)))
    edit frame = @frames[@frames.size - 1]
    frame.position = position
    match u8.wrap(word) {
      ops.call => {
        if @stack.tags[callee] != cells.function { fail :not_a_function(@value_at(callee)) }
        function = FunctionNumber { index: @stack.numbers[callee] }
        entry = @entries[function.index]
        if entry < 0 { return :needs_code(function) }
        frame.position += 4
        (position, base) = (entry + ops.header_size, frame.top)
        @prefetch_code(function)
        @push_frame(function, entry, count, base, to)
        @stack.move_arguments(base, callee + 1, count)
      }
      ops.ret => {
        (answer, result_to) = (base + to, frame.result_to)
        @frames.truncate(@frames.size - 1)
        register = result_to else return :returned(@value_at(answer))
        caller = @frames[@frames.size - 1]
        (position, base) = (caller.position, caller.base)
        @stack.move(base + register, answer)
      }
      ops.load_import => {
        link = @links[ops.operand(word)]
        if link == 0 { return :needs_link(ops.operand(word)) }
        @code.patch(position, link | (u64(to) << 8))
        if is_provisional { @provisional.push(Patch { position, original: word }) }
      }
      ops.load => return :empty_slot(ops.operand(word))
      else => fail @fault_of(word, base)
    }
  }
}

inline fn Machine.value_at(self, register: Size) -> Value { @stack.get(register, @origin) }

// Says why the hot loop couldn't run an operation.
fn Machine.fault_of(self, word: u64, base: Size) -> Fault {
  opcode = u8.wrap(word)
  if opcode == ops.throw { return :thrown(@value_at(base + u8.wrap(word >> 8))) }
  if opcode is ops.jump_if | ops.jump_unless {
    return :not_a_bool(@value_at(base + u8.wrap(word >> 8)))
  }

  (a, b) = (@value_at(base + u8.wrap(word >> 16)), @value_at(base + u8.wrap(word >> 24)))
  if a is not :int(_) { return :not_an_int(a) }
  if b is not :int(_) { return :not_an_int(b) }
  if b == :int(0) { :division_by_zero } else { :overflow }
}

pub inline fn Machine.prefetch_code(self, function: FunctionNumber) {
  entry = @entries[function.index]
  for line in 0..5 {
    @code.bytes.prefetch(if entry < 0 { 0 } else { entry + line * 64 })
  }
}

pub inline fn Machine.prefetch_entries(self, first: Size, count: Size) {
  memory.prefetch(@entries, first, first + count, 8, 4)
}

pub inline fn Machine.prefetch_links(self, first: Size, count: Size) {
  memory.prefetch(@links, first, first + count, 8, 3)
}

pub inline fn Machine.prefetch_slot(self, slot: Size) { @slots.bytes.prefetch(slot) }

// Returns false if the import isn't linked.
pub inline fn Machine.prefetch_linked(self, link: Size) -> Bool {
  word = @links[link]
  if u8.wrap(word) == ops.load {
    @prefetch_slot(ops.operand(word))
  } else {
    @entries.prefetch(ops.operand(word))
  }

  word != 0
}
