import ./value { ArgumentCount, FunctionId }

const member = Member { module: "app", name: "f" }

fn message(error: Error) -> Text { "{error}" }

test message {
  :duplicate_module("app")     => "there's already a module named app"
  :missing_module(MissingModule { name: "x", importer: none }) => "the host needs the module x, which hasn't been added"
  :missing_module(MissingModule { name: "x", importer: "app" }) => "app needs the module x, which hasn't been added"
  :malformed(Malformed { module: "app", function: none, defect: :truncated }) => "app is malformed: it ends too soon"
  :malformed(Malformed { module: "app", function: "f", defect: :truncated }) => "app.f is malformed: it ends too soon"
  :missing_export(member)      => "app doesn't export f"
  :unset(member)               => "app.f was read, but nothing has been stored in it"
  :foreign_link                => "the link came from another runtime"
  :foreign_function            => "a function came from another runtime"
  :not_a_host_variable(member) => "app.f isn't a host module's variable"
}

fn fault_message(fault: Fault) -> Text { message(:fault(FaultAt { function: member, fault })) }

test fault_message {
  :not_an_int(:function(FunctionId { origin: 0, index: 0 })) => "in app.f: <function> isn't an integer"
  :not_a_bool(:nil)        => "in app.f: nil isn't true or false"
  :not_a_function(:int(3)) => "in app.f: 3 isn't a function"
  :wrong_argument_count(ArgumentCount { expected: 1, given: 2 }) => "in app.f: expected 1 argument, but was given 2"
  :stack_full              => "in app.f: the calls need more registers than max_registers allows"
}
