// The interpreter. It knows nothing about modules: when it meets a function that isn't decoded, an
// import that isn't linked or an empty slot, it stops, and can be resumed at the same instruction.

import ../format/code { Register }
import ../format/memory
import ../format/wire { Defect, Scope }
import ./cells
import ./frame as hot
import ./joining { Joiner }
import ./layout {
  Limits, frame_size, is_header, is_in_tables, is_op, op_at, op_of, stays_in_tables,
}
import ./ops { Bases, Code, FunctionNumber }
import ./slots { Slots, are_slots, stay_filled }
import ./stack { Stack, window_size }
import ./texts { Held }
import ./value { ArgumentCount, Fault, FunctionId, Origin, StepCount, Value }

// What an import refers to once it's linked.
pub type Place = slot(Size) | function(FunctionNumber)

// Why `run` stopped. An import or a slot belongs to the module of the innermost call.
pub type Stop = returned(Value) | needs_code(FunctionNumber) | needs_link(Size) | empty_slot(Size)

// What it takes to undo a link.
data Patch { position: Size, original: u64 }

// A call in progress. Its registers are base..top, and its result goes to its caller's `result_to`,
// or out of `run` if it was started by `enter`.
data Frame { function: FunctionNumber, position: Size, base: Size, top: Size, result_to: Register? }

// At a nanosecond each, these would last for 292 years. Counting them saves testing for a limit.
pub const unlimited_steps: StepCount = Int.max_value()

pub type Machine {
  max_registers: Size,
  pub readonly origin: Origin,
  code: Code = Code(),
  // Where each function's header is, or until it's decoded, -1 less its module's number.
  entries: List<Int> = [],
  links: List<u64> = [],  // The operation that loads each import, or 0 if it isn't linked.
  provisional: List<Patch> = [],
  undone: Map<Size, FunctionNumber> = Map(),  // What imports of functions were once linked to.
  slots: Slots = Slots(),
  stack: Stack = Stack(),
  joiner: Joiner,
  frames: List<Frame> = [],
  pub steps_left: StepCount = unlimited_steps,  // Set by allowances.stet, and only used up here.
}
  // These are what let the machine run decoded code without checking it again.
  claim stays_in_tables(@code.bytes, @code.marks, limits_of(@slots, @entries, @links))
  claim are_slots(@slots.bytes, @slots.texts, @entries.size)
  claim every entry in @entries {
    -1 - u32.max_value() <= entry < 0 or is_header(@code.bytes, @code.marks, entry)
  }
  claim every link in @links {
    link == 0 or is_link(link, limits_of(@slots, @entries, @links))
  }
  claim every patch in @provisional { can_undo(patch, @code, @links.size) }
  claim every depth in 0..@frames.size { is_resumable(@frames, depth, @code, @stack.tags.size) }
  claim @stack.has_values(top_of(@frames), @entries.size)
  // A variable that has been given a value always has one.
  claim every method { stay_filled(old @slots.bytes, @slots.bytes) }

spec fn is_link(word: u64, limits: Limits) -> Bool {
  op = op_of(word)
  op.opcode is ops.load | ops.load_function
    and op.highest_register == 0
    and is_in_tables(op, limits)
}

spec fn can_undo(patch: Patch, code: Code, links: Int) -> Bool {
  code.can_patch(patch.position, patch.original)
    and op_of(patch.original).opcode == ops.load_import
    and op_of(patch.original).operand < links
}

spec fn top_of(frames: [Frame]) -> Int {
  if frames.size == 0 { 0 } else { frames[frames.size - 1].top }
}

spec fn is_resumable(frames: [Frame], depth: Int, code: Code, stack_size: Int) -> Bool {
  require 0 <= depth < frames.size

  frame = frames[depth]
  is_op(code.marks, frame.position, frame.top - frame.base)
    and frame.top + window_size <= stack_size
    and if depth == 0 { frame.result_to is none } else { frame.base == frames[depth - 1].top }
}

fn limits_of(slots: Slots, entries: [Int], links: [u64]) -> Limits {
  Limits { slot_bytes: slots.bytes.size, functions: entries.size, links: links.size }
}

pub fn Machine.new(max_registers: Size, max_text_size: Size, origin: Origin) -> Machine {
  Machine { max_registers, origin, joiner: Joiner(max_text_size) }
}

// Makes room for a module, with empty slots, no links, and no code for its functions or setup.
pub fn Machine.reserve(edit self, owner: u32, scope: Scope) -> Bases {
  claim never panics
  claim @has_room(scope, result)

  // No other module has any of these places.
  claim result.slot == old @slots.bytes.size
    and result.function == old @entries.size
    and result.link == old @links.size

  bases = Bases { slot: @slots.bytes.size, function: @entries.size, link: @links.size }
  @slots.bytes.grow_by(scope.variables * ops.slot_size, cells.empty)
  @entries.grow_by(scope.functions + 1, -1 - Int(owner))
  @links.grow_by(scope.imports, 0)
  bases
}

// The tables have a place for each of a module's variables, functions and imports.
fn Machine.has_room(self, scope: Scope, bases: Bases) -> Bool {
  bases.slot % ops.slot_size == 0
    and bases.slot + scope.variables * ops.slot_size <= @slots.bytes.size
    and bases.function + scope.functions <= @entries.size
    and bases.link + scope.imports <= @links.size
}

fn Machine.has_place(self, place: Place) -> Bool {
  match place {
    :slot(slot) => slot % ops.slot_size == 0 and slot + ops.slot_size <= @slots.bytes.size
    :function(function) => function.index < @entries.size
  }
}

pub fn Machine.read(self, place: Place) -> Value? {
  require @has_place(place)
  claim never panics
  claim (result is none) == (place is :slot(slot) and @is_empty(slot))

  match place {
    :slot(slot) => @slots.get(slot, @origin)
    :function(function) => Value.function(FunctionId { origin: @origin, index: function.index })
  }
}

// Stores a value that comes from the host.
pub fn Machine.store(edit self, slot: Size, given: Value) {
  require @has_place(:slot(slot)), not @is_foreign(given)
  claim never panics

  // The slot has the value, and no other changes.
  claim given is :text(_) or @read(:slot(slot)) == given
  claim slots.others_are_kept(old @slots.bytes, old @slots.texts, @slots.bytes, @slots.texts, slot)

  functions: ProofOnly<Int> = proof_only(@entries.size)
  if given is :text(content) {
    slots.store_text(edit @slots.bytes, edit @slots.texts, slot, Held.of(content), functions)
  } else {
    (tag, number) = cells.tag_and_number(given)
    slots.store_plain(edit @slots.bytes, edit @slots.texts, slot, tag, number, functions)
  }
}

// Says whether the value is a function that this machine didn't give out.
pub inline fn Machine.is_foreign(self, given: Value) -> Bool {
  given is :function(id) and (id.origin != @origin or id.index >= @entries.size)
}

pub inline fn Machine.is_empty(self, slot: Size) -> Bool { @slots.is_empty(slot) }

pub fn Machine.has_code(self, function: FunctionNumber) -> Bool { @entries[function.index] >= 0 }

pub inline fn Machine.owner(self, function: FunctionNumber) -> u32 {
  entry = @entries[function.index]
  if entry >= 0 { @code.bytes.load_le32(entry + 3) } else { u32(-1 - entry) }
}

pub fn Machine.last_imports(self) -> u64 { @code.last_imports }

pub fn Machine.install(edit self, function: FunctionNumber, body: [u8], scope: Scope, bases: Bases)
    fails Defect {
  require function.index < @entries.size, body.size < ops.operand_limit, @has_room(scope, bases)
  claim never panics

  @entries[function.index] = @code.append(body, @owner(function), scope, bases)
}

// Makes each later call of the function stop with `needs_code`.
pub fn Machine.uninstall(edit self, function: FunctionNumber) {
  @entries[function.index] = -1 - Int(@owner(function))
}

// Each operation that loads the import is rewritten when it's next run.
pub fn Machine.link(edit self, link: Size, place: Place) {
  require link < @links.size, @has_place(place)
  claim never panics

  // The import will load the exporter's own slot, and not a copy of its value.
  claim match place {
    :slot(slot) => op_of(@links[link]).opcode == ops.load and op_of(@links[link]).operand == slot
    :function(function) => op_of(@links[link]).opcode == ops.load_function
      and op_of(@links[link]).operand == function.index
  }

  @links[link] = match place {
    :slot(slot) => ops.with_operand(ops.load, 0, slot)
    :function(function) => ops.with_operand(ops.load_function, 0, function.index)
  }
}

pub fn Machine.keep_provisional_links(edit self) { @provisional.clear() }

pub fn Machine.provisional_count(self) -> Size { @provisional.size }

pub fn Machine.undo_provisional_links(edit self, kept: Size = 0) {
  claim never panics

  while @provisional.size > kept and @provisional.pop() is some(patch) {
    @code.patch(patch.position, patch.original)
    link = ops.operand(patch.original)
    if @linked_function(link) is some(function) { @undone[link] = function }
    @links[link] = 0
  }
}

// The function that an import has been linked to, even if that link has been undone since.
pub fn Machine.linked_function(self, link: Size) -> FunctionNumber? {
  require link < @links.size
  claim never panics

  word = @links[link]
  if u8.wrap(word) != ops.load_function { return @undone.get(link) }
  FunctionNumber { index: ops.operand(word) }
}

pub fn Machine.depth(self) -> Size { @frames.size }

// The function of a call in progress, where the outermost is at depth 0.
pub fn Machine.function_at(self, depth: Int) -> FunctionNumber { @frames[depth].function }

// The innermost call's arguments, if it hasn't written to its registers yet.
pub fn Machine.arguments(self) -> List<Value> {
  frame = @frames[@frames.size - 1]
  arity = @code.bytes[@entries[frame.function.index]]
  List.filled_by(arity, offset => @stack.get(frame.base + offset, @origin))
}

// Goes on from a stop at an empty slot as if that held this value. The slot stays empty.
pub fn Machine.finish_load(edit self, given: Value) {
  require @frames.last() is some(last) and @code.bytes[last.position] == ops.load
  require not @is_foreign(given)
  claim never panics

  // Only the innermost call gets the value.
  claim identical(@slots, old @slots) and @frames.size == old @frames.size
  claim identical(@frames[..@frames.size - 1], old @frames[..@frames.size - 1])
  claim every at in 0..@frames[@frames.size - 1].base {
    @stack.tags[at] == (old @stack.tags)[at] and @stack.numbers[at] == (old @stack.numbers)[at]
  }

  claim every at, held in old @stack.texts.held {
    at >= @frames[@frames.size - 1].base or identical(@stack.texts.held[at], held)
  }

  edit frame = @frames[@frames.size - 1]
  @stack.set(frame.base + @code.bytes[frame.position + 1], given)
  frame.position += 8
}

pub fn Machine.abandon_calls(edit self, kept: Size) {
  claim identical(@frames, (old @frames).first_items(kept))

  // The calls that are kept have their registers still, and no other call's long text is held.
  claim @stack.tags == old @stack.tags and @stack.numbers == old @stack.numbers
  claim @stack.texts.held.size == old @stack.texts.held.size
    and every at, held in @stack.texts.held {
      if at < top_of(@frames) {
        identical(held, (old @stack.texts.held)[at])
      } else {
        held is :short(_)
      }
    }

  proof tops_rise(@frames, kept)
  @frames.truncate(kept)
  @stack.texts.release(@frames.last()?.top else 0)
}

proof fn tops_rise(frames: [Frame], kept: Size) {
  require every depth in 1..frames.size { frames[depth - 1].top <= frames[depth].top }
  claim if 0 < kept <= frames.size { frames[kept - 1].top <= top_of(frames) }
  decreases frames.size - kept

  if kept < frames.size { tops_rise(frames, kept + 1) }
}

// Starts a call on top of any that are stopped. `run` stops again when this one returns.
pub fn Machine.enter(edit self, function: FunctionNumber, arguments: [Value]) fails Fault {
  require function.index < @entries.size, @has_code(function)
  require arguments.all(argument => not @is_foreign(argument))
  claim never panics

  entry = @entries[function.index]
  if @frames.last() is some(stopped) { @stack.sweep(stopped.base, stopped.top) }
  base = @frames.last()?.top else 0
  top = clear_frame(edit @stack, @code.bytes, entry, arguments.size, base, @max_registers)
  for offset, argument in arguments {
    invariant @stack.tags.size >= max(top + window_size, old @stack.tags.size)
      and @stack.has_values(base + offset, @entries.size)

    @stack.set(base + offset, argument)
  }

  @frames.push(Frame { function, position: entry + ops.header_size, base, top, result_to: none })
}

// Makes room for a call, and returns its frame's top. The caller has to fill in the arguments.
inline fn clear_frame(
  edit stack: Stack,
  code: [u8],
  entry: Size,
  given: Size,
  base: Size,
  max_registers: Size,
) -> Size fails Fault {
  proved require entry + ops.header_size <= code.size, code[entry] <= frame_size(code, entry)
  proved require base <= stack.tags.size, stack.numbers.size == stack.tags.size
  claim never panics
  claim if fails { identical(stack, old stack) }
  claim if succeeds {
    base + given <= result
      and result == base + frame_size(code, entry)
      and result <= max_registers
      and result + window_size <= stack.tags.size
  }

  // A call never sees what an earlier one left in its registers, and leaves its callers' alone.
  claim if succeeds {
    every at in base + given..result { stack.tags[at] == cells.nil }
  }

  claim stack.numbers.size == stack.tags.size >= old stack.tags.size
    and identical(stack.texts, old stack.texts)
  claim every at in 0..base {
    stack.tags[at] == (old stack.tags)[at] and stack.numbers[at] == (old stack.numbers)[at]
  }

  arity = code[entry]
  if given != arity {
    fail :wrong_argument_count(ArgumentCount { expected: arity, given })
  }

  top = base + code.load_le16(entry + 1)
  if top > max_registers { fail :stack_full }
  if top + window_size > stack.tags.size { stack.grow_to(top + window_size) }
  stack.clear(base + given, top)
  top
}

// A link that's used during a setup may lead to or through a module that goes on to fail. It's then
// provisional, so that it can be undone, and a linked read never has to ask whether that happened.
pub fn Machine.run(edit self, is_provisional: Bool = false) -> Stop fails Fault {
  require @depth() > 0
  claim never panics

  // It only asks for a function or a link when the operation that it has come to needs it.
  claim if succeeds {
    match result {
      :needs_code(function) => not @has_code(function) and @is_calling(function)
      :needs_link(link) => @links[link] == 0 and @is_stopped_at(ops.load_import, link)
      :empty_slot(slot) => @is_empty(slot) and @is_stopped_at(ops.load, slot)
      :returned(_) => true
    }
  }

  // No code can keep it running without using up its steps, and none is stopped while it has any.
  claim terminates
  claim @steps_left <= old @steps_left
  claim if fails :step_limit_reached { @steps_left == 0 }

  var position = @frames[@frames.size - 1].position, base = @frames[@frames.size - 1].base
  loop {
    // A call or a jump back uses a step, a return ends a frame, and an import is rewritten once.
    decreases (
      @steps_left,
      @frames.size,
      @code.bytes.size - position,
      Int(@code.bytes[position] == ops.load_import),
    )
    invariant @steps_left <= old @steps_left

    // The two variables are a copy of the innermost frame's.
    invariant @is_at(position, base) and stay_filled(old @slots.bytes, @slots.bytes)

    position = @run_frame(position, base)
    word = @code.bytes.load_le64(position)
    proof layout.word_is_op(@code.bytes, position)
    match u8.wrap(word) {
      ops.call => {
        if @steps_left == 0 { fail :step_limit_reached }
        callee = base + u8.wrap(word >> 16)
        if @stack.tags[callee] != cells.function { fail :not_a_function(@value_at(callee)) }
        function = FunctionNumber { index: @stack.numbers[callee] }
        if not @has_code(function) { return :needs_code(function) }
        @steps_left -= 1  // Not before that stop, after which the call is run again.
        (position, base) =
          @start_call(function, callee + 1, u8.wrap(word >> 24), u8.wrap(word >> 8))
      }
      ops.ret => {
        answer = base + u8.wrap(word >> 8)
        register = @frames[@frames.size - 1].result_to else return :returned(@leave(answer))
        (position, base) = @return_to_caller(answer, register)
      }
      ops.load_import => {
        link = @links[ops.operand(word)]
        if link == 0 { return :needs_link(ops.operand(word)) }
        @rewrite(position, word, link, is_provisional)
      }
      ops.load => return :empty_slot(ops.operand(word))
      else => fail @fault_of(word, base)
    }
  }
}

spec fn Machine.is_calling(self, function: FunctionNumber) -> Bool {
  @frames.last() is some(frame)
    and @code.bytes[frame.position] == ops.call
    and @stack.numbers[frame.base + @code.bytes[frame.position + 2]] == function.index
}

spec fn Machine.is_stopped_at(self, opcode: u8, operand: Int) -> Bool {
  @frames.last() is some(frame)
    and op_at(@code.bytes, frame.position).opcode == opcode
    and op_at(@code.bytes, frame.position).operand == operand
}

spec fn Machine.is_at(self, position: Int, base: Int) -> Bool {
  @frames.last() is some(last) and last.position == position and last.base == base
}

// Runs the innermost call until it comes to something that the hot loop leaves to the machine.
inline fn Machine.run_frame(edit self, start: Size, base: Size) -> Size {
  proved require @is_at(start, base)
  claim never panics
  claim @is_at(result, base) and result + ops.padding <= @code.bytes.size
  claim hot.is_left_to_machine(@code.bytes[result])
  claim if @code.bytes[result] == ops.load { @is_empty(op_at(@code.bytes, result).operand) }
  claim base + op_at(@code.bytes, result).highest_register < top_of(@frames)
  claim @steps_left < old @steps_left or (@steps_left == old @steps_left and result >= start)
  claim if hot.is_sound_jump(@code.bytes[result], @stack.tags[base + @code.bytes[result + 1]]) {
    @steps_left == 0
  }

  spec top = top_of(@frames)
  position = hot.run(
    @code.bytes,
    start,
    @code.long_texts,
    base,
    edit @stack.tags[base..base + window_size],
    edit @stack.numbers[base..base + window_size],
    edit @stack.texts,
    edit @slots.bytes,
    edit @slots.texts,
    edit @joiner,
    edit @steps_left,
    proof_only(
      hot.Known {
        marks: @code.marks,
        frame_size: top - base,
        limits: limits_of(@slots, @entries, @links),
      }
    ),
  )

  @frames[@frames.size - 1].position = position
  position
}

// Makes the call that the innermost frame is at. Returns the new frame's position and base.
inline fn Machine.start_call(
  edit self,
  function: FunctionNumber,
  arguments: Size,
  count: u8,
  result_to: Register,
) -> (Size, Size) fails Fault {
  proved require @frames.last() is some(caller)
    and op_at(@code.bytes, caller.position).opcode == ops.call
    and arguments + count <= caller.top
  proved require function.index < @entries.size, @has_code(function)
  claim never panics
  claim if succeeds { @is_at(result.0, result.1) }

  entry = @entries[function.index]
  edit frame = @frames[@frames.size - 1]
  frame.position += 4
  (position, base) = (entry + ops.header_size, frame.top)
  @stack.sweep(frame.base, frame.top)
  @prefetch_code(function)
  top = clear_frame(edit @stack, @code.bytes, entry, count, base, @max_registers)
  @stack.move_arguments(base, arguments, count)
  @frames.push(Frame { function, position, base, top, result_to })
  (position, base)
}

// Ends a call that `enter` started.
inline fn Machine.leave(edit self, answer: Size) -> Value {
  proved require answer < top_of(@frames)
  claim never panics

  returned = @value_at(answer)
  @stack.texts.release(@frames[@frames.size - 1].base)
  @frames.truncate(@frames.size - 1)
  returned
}

// Ends a call that another made, and returns that one's position and base.
inline fn Machine.return_to_caller(edit self, answer: Size, register: Register) -> (Size, Size) {
  proved require @frames.size >= 2, answer < top_of(@frames)
  claim never panics
  claim @is_at(result.0, result.1)

  @frames.truncate(@frames.size - 1)
  caller = @frames[@frames.size - 1]
  @stack.move(caller.base + register, answer)
  @stack.texts.release(caller.top)
  (caller.position, caller.base)
}

// Makes an operation that loads an import load what it's linked to, into the same register.
inline fn Machine.rewrite(
  edit self,
  position: Size,
  original: u64,
  link: u64,
  is_provisional: Bool,
) {
  proved require @code.marks.get(position) is some(:op(_)),
    op_at(@code.bytes, position) == op_of(original)
  proved require op_of(original).opcode == ops.load_import,
    is_link(link, limits_of(@slots, @entries, @links))
  claim never panics
  claim op_at(@code.bytes, position)
    == layout.Op { ..op_of(link), highest_register: op_of(original).highest_register }

  word = link | (original & 0xff00)
  prove op_of(word)
    == layout.Op { ..op_of(link), highest_register: op_of(original).highest_register }
  @code.patch(position, word)
  if is_provisional { @provisional.push(Patch { position, original }) }
}

inline fn Machine.value_at(self, register: Size) -> Value {
  proved require register < top_of(@frames)
  claim never panics

  @stack.get(register, @origin)
}

// Says why the hot loop couldn't run an operation.
fn Machine.fault_of(self, word: u64, base: Size) -> Fault {
  proved require @frames.last() is some(frame)
    and frame.base == base
    and frame.position + 8 <= @code.bytes.size
    and word == @code.bytes.load_le64(frame.position)
  proved require u8.wrap(word) is ops.throw | ops.jump | ops.jump_if | ops.jump_unless
    | ops.add..=ops.less | ops.join
  claim never panics

  spec position = @frames[@frames.size - 1].position
  prove base + op_at(@code.bytes, position).highest_register < top_of(@frames)
  opcode = u8.wrap(word)
  if opcode == ops.throw { return :thrown(@value_at(base + u8.wrap(word >> 8))) }
  if opcode == ops.join { return :text_too_long }
  if opcode == ops.jump { return :step_limit_reached }
  if opcode is ops.jump_if | ops.jump_unless {
    flag = @value_at(base + u8.wrap(word >> 8))
    return if flag is :bool(_) { :step_limit_reached } else { :not_a_bool(flag) }
  }

  (a, b) = (@value_at(base + u8.wrap(word >> 16)), @value_at(base + u8.wrap(word >> 24)))
  if a is not :int(_) { return :not_an_int(a) }
  if b is not :int(_) { return :not_an_int(b) }
  if b == :int(0) { :division_by_zero } else { :overflow }
}

// The size of a function's code isn't kept, so this asks for as much as a typical one has.
pub inline fn Machine.prefetch_code(self, function: FunctionNumber) {
  entry = @entries[function.index]
  for line in 0..5 {
    @code.bytes.prefetch(if entry < 0 { 0 } else { entry + line * memory.line_size })
  }
}

pub inline fn Machine.prefetch_entries(self, first: Size, count: Size) {
  memory.prefetch(@entries, first, first + count, item_size: 8, lines: 5)
}

pub inline fn Machine.prefetch_links(self, first: Size, count: Size) {
  memory.prefetch(@links, first, first + count, item_size: 8, lines: 4)
}

pub inline fn Machine.prefetch_slot(self, slot: Size) { @slots.bytes.prefetch(slot) }

// Returns false if the import isn't linked.
pub inline fn Machine.prefetch_linked(self, link: Size) -> Bool {
  word = @links[link]
  if u8.wrap(word) == ops.load {
    @prefetch_slot(ops.operand(word))
  } else {
    @entries.prefetch(ops.operand(word))
  }

  word != 0
}
