// What a runtime's calls fail with. Each error owns its names, so it outlives the runtime.

import ../format/wire { Defect }
import ./value { Fault }

// A variable, a function or an exported name, and the module that has it.
pub data Member { module: Text, name: Text }

pub Member is Shown {
  fn text(self) -> Text { "{@module}.{@name}" }
}

pub type Error =
  | duplicate_module(Text)
  | missing_module(MissingModule)
  | malformed(Malformed)
  | missing_export(Member)
  | ambiguous(Ambiguous)
  | uninitialized(Uninitialized)
  | unset(Member)  // The variable's module is set up, but has never stored into it.
  | fault(FaultAt)
  | foreign_link  // The host gave this runtime a link that another one made.
  | foreign_function
  | not_a_host_variable(Member)  // The host tried to store into it.

// `importer` is none if the host asked for the module.
pub data MissingModule { name: Text, importer: Text? }

// `function` is none if the defect is in the module's header or tables.
pub data Malformed { module: Text, function: Text?, defect: Defect }

// `sources` has each variable or function that the name could mean, nearest first.
pub data Ambiguous { wanted: Member, sources: List<Member> }

// `cycle` begins and ends with the variable's module, and each module in it imports the next, or
// called a function of the next that it only got as a value, or is a host module whose request
// named or reached the next.
pub data Uninitialized { variable: Member, cycle: List<Text> }

pub data FaultAt { function: Member, fault: Fault }

pub Error is Shown {
  fn text(self) -> Text {
    match self {
      :duplicate_module(name) => "there's already a module named {name}"
      :missing_module(missing) => "{missing.importer else "the host"} needs the module {missing.name}, which hasn't been added"
      :malformed(bad) => match bad.function {
        some(function) => "{bad.module}.{function} is malformed: {bad.defect}"
        none => "{bad.module} is malformed: {bad.defect}"
      }
      :missing_export(wanted) => "{wanted.module} doesn't export {wanted.name}"
      :ambiguous(clash) => {
        sources = clash.sources.map(source => "{source}").join(" or ")
        "{clash.wanted} is ambiguous: it could be {sources}"
      }
      :uninitialized(early) => {
        cycle = early.cycle.join(" -> ")
        "{early.variable} was read before it was initialized, in the cycle {cycle}"
      }
      :unset(variable) => "{variable} was read, but nothing has been stored in it"
      :fault(at) => "in {at.function}: {at.fault}"
      :foreign_link => "the link came from another runtime"
      :foreign_function => "a function came from another runtime"
      :not_a_host_variable(target) => "{target} isn't a host module's variable"
    }
  }
}
