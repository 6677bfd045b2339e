fn linked(pairs: [(Str, Str)]) -> Sessions {
  var sessions = Sessions()
  for (session_id, account_id) in pairs { sessions.add(Link { session_id, account_id }) }
  sessions
}

test "an account gets the activity of all its sessions, however often they're linked" {
  sessions = linked([("phone", "ann"), ("laptop", "ann"), ("phone", "ann")])
  expect sessions.credit(:anonymous(each("phone", "laptop"))) == :account("ann")
}

test "a session with no link is its own visitor, even if an account has the same id" {
  expect linked([("phone", "7")]).credit(:anonymous("7")) == :anonymous("7")
}

test "a shared device keeps its accounts apart" {
  sessions = linked([("kiosk", "ann"), ("kiosk", "bob"), ("kiosk", "ann"), ("phone", "bob")])
  expect sessions.credit(:anonymous("kiosk")) is none
  expect sessions.credit(:account("ann")) == :account("ann")
  expect sessions.credit(:anonymous("phone")) == :account("bob")
}
