// What lookups can spend on making later ones faster. Indexes and surveys are both allowed in
// proportion to the program's size, so that neither can take much more than the program does.

// Work and space are counted in names that could be indexed with as much.
const forward_cost = 16
const query_cost = 32

// The indexes can hold this many copies of the program. It's enough for each level of a deep
// package to have its own.
const max_copies = 16

// Searches can cost as much as this many copies of the program before any module is surveyed. Where
// indexes do pay, they seldom get that far.
const unsurveyed_copies = 8

// The cost of going through this many exported names, forwards and queries.
pub inline fn cost_of(names: Int = 0, forwards: Int = 0, queries: Int = 0) -> Int {
  names + forwards * forward_cost + queries * query_cost
}

pub type Budget {
  program: Size = 0,   // What one index of all that has been opened would cost.
  indexes: Size = 0,   // What those that are held did.
  searches: Size = 0,  // What all searches have.
  surveys: Size = 0,
}

pub fn Budget.new() -> Budget { Budget {} }

// More of the program has been opened.
pub inline fn Budget.grow(edit self, names: Size = 0, forwards: Size = 0) {
  @program += cost_of(names, forwards)
}

pub inline fn Budget.has_room_for_index(self, cost: Size) -> Bool {
  @indexes + cost <= @program * max_copies
}

pub inline fn Budget.count_index(edit self, cost: Size) { @indexes += cost }
pub inline fn Budget.forget_indexes(edit self) { @indexes = 0 }
pub inline fn Budget.count_search(edit self, cost: Size) { @searches += cost }
pub inline fn Budget.count_survey(edit self, cost: Size) { @surveys += cost }

// A survey can come to nothing, so each has to be paid for by searches before there's another.
pub inline fn Budget.has_earned_survey(self) -> Bool {
  @searches >= @surveys + @program * unsurveyed_copies
}
