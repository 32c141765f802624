// The trace: what a runtime has done, and why.
//
// Only first-use work is recorded, so a trace grows with the program's size, and not with how long
// it runs. But a setup that fails undoes the links that were made during it, even a sound module's,
// and each is recorded again when it's next used.

import ./errors { Error, Member }

pub type Event =
  | needed(Need)  // The module will be set up, after its imports.
  | opened(Text)  // The module's tables were read, to set it up or to look for a forwarded name.
  | deferred(Import)  // The import was passed over, since its module is late.
  | circular(Import)  // The import was passed over, since its module is already on its way.
  | started(Text)
  | finished(Text)
  | failed(Failure)
  | decoded(FirstCall)
  | linked(Linking)

pub data Need { module: Text, reason: Reason }

pub type Reason =
  | host  // The host named this module.
  | imported_by(Text)
  | used(Use)
  | host_used(Member)  // The host used another module's export, which leads to or through this one.

// A function's use of an import, as the function's module names it.
pub data Use { function: Member, imported: Member }

pub data Import { importer: Text, module: Text }
pub data Failure { module: Text, error: Frozen<Error> }

// `caller` is none if it was the host.
pub data FirstCall { function: Member, caller: Member? }

pub data Linking { use: Use, target: Member }

pub Event is Shown {
  fn text(self) -> Text {
    match self {
      :needed(need) => "need {need.module}: {need.reason}"
      :opened(module) => "open {module}"
      :deferred(skip) => "skip {skip.module}: {skip.importer} imports it, but it's late"
      :circular(skip) => "skip {skip.module}: {skip.importer} imports it in a cycle"
      :started(module) => "start {module}"
      :finished(module) => "finish {module}"
      :failed(failure) => "fail {failure.module}: {failure.error.value}"
      :decoded(call) => match call.caller {
        some(caller) => "decode {call.function}: {caller} called it"
        none => "decode {call.function}: the host called it"
      }
      :linked(link) => "link {link.use.imported} to {link.target}: {link.use.function} used it"
    }
  }
}

pub Reason is Shown {
  fn text(self) -> Text {
    match self {
      :host => "the host asked for it"
      :imported_by(importer) => "{importer} imports it"
      :used(use) => "{use.function} used {use.imported}"
      :host_used(wanted) => "the host used {wanted}"
    }
  }
}
