fn from_ada(number: Number, intent: Intent) -> Message {
  Message { from: "ADA", to: "BEA", number, intent }
}

fn from_bea(number: Number, intent: Intent) -> Message {
  Message { from: "BEA", to: "ADA", number, intent }
}

fn ada_passes(side: Side, request: Number) -> Overtake {
  Overtake { overtaker: "ADA", overtaken: "BEA", side, request }
}

fn after(messages: [Message]) -> Pair {
  var pair = Pair()
  for message in messages { _ = pair.hear(message) }
  pair
}

test "an agreement binds the side that was requested" {
  side = each(Side.all)
  var pair = Pair()
  expect pair.hear(from_ada(7, :request(side))) == :accepted
  expect pair.status == :requested(ada_passes(side, 7))
  expect pair.hear(from_bea(1, :agreement(7))) == :accepted
  expect pair.status == :agreed(ada_passes(side, 7))
}

test "an agreement with no pending request is ignored, and so is a later copy of it" {
  var pair = Pair()
  expect pair.hear(from_bea(1, :agreement(1))) == :ignored(:no_pending_request)
  expect pair.status == :clear

  _ = pair.hear(from_ada(1, :request(:port)))
  expect pair.hear(from_bea(1, :agreement(1))) == :ignored(:old_number)
  expect pair.status == :requested(ada_passes(:port, 1))
}

test "a vessel can't agree to its own request" {
  var pair = after([from_ada(1, :request(:port))])
  expect pair.hear(from_ada(2, :agreement(1))) == :ignored(:no_pending_request)
  expect pair.status == :requested(ada_passes(:port, 1))
}

test "an agreement to starboard that was held up doesn't bind port" {
  var pair = after([from_ada(1, :request(:starboard)), from_ada(2, :request(:port))])
  expect pair.hear(from_bea(1, :agreement(1))) == :ignored(:other_request)
  expect pair.status == :requested(ada_passes(:port, 2))
}

test "a new request replaces an agreement, and needs one of its own" {
  var pair = after([from_ada(1, :request(:starboard)), from_bea(1, :agreement(1))])
  expect pair.hear(from_ada(2, :request(:port))) == :accepted
  expect pair.status == :requested(ada_passes(:port, 2))
}

test "when requests cross, only the one that arrived last can be agreed" {
  var pair = after([from_bea(1, :request(:starboard)), from_ada(1, :request(:port))])
  expect pair.hear(from_ada(2, :agreement(1))) == :ignored(:no_pending_request)
  expect pair.hear(from_bea(2, :agreement(1))) == :accepted
  expect pair.status == :agreed(ada_passes(:port, 1))
}

test "a doubt from either vessel cancels a request or an agreement" {
  var pair = after([from_ada(1, :request(:port))])
  if each(false, true) { _ = pair.hear(from_bea(1, :agreement(1))) }
  expect pair.hear(each(from_ada(2, :doubt), from_bea(2, :doubt))) == :cancelled
  expect pair.status == :clear
}

test "a doubt that arrives late still cancels, but only once" {
  var pair = after([from_ada(1, :request(:port)), from_bea(1, :agreement(1))])
  expect pair.hear(from_bea(3, :agreement(1))) == :ignored(:no_pending_request)
  expect pair.hear(from_bea(2, :doubt)) == :cancelled

  _ = pair.hear(from_ada(2, :request(:port)))
  expect pair.hear(from_bea(2, :doubt)) == :ignored(:old_number)
  expect pair.status == :requested(ada_passes(:port, 2))
}

test "a request that arrives after the doubt that withdrew it stays withdrawn" {
  var pair = Pair()
  expect pair.hear(from_ada(2, :doubt)) == :ignored(:nothing_to_cancel)
  expect pair.hear(from_ada(1, :request(:port))) == :ignored(:old_number)
  expect pair.status == :clear
}

test "a request that arrives after its sender's ignored agreement replaces the old side" {
  var pair = after([from_ada(1, :request(:starboard)), from_bea(1, :agreement(1))])
  expect pair.hear(from_ada(3, :agreement(2))) == :ignored(:no_pending_request)
  expect pair.hear(from_ada(2, :request(:port))) == :accepted
  expect pair.status == :requested(ada_passes(:port, 2))

  expect pair.hear(from_ada(4, :request(:port))) == :accepted
  expect pair.status == :requested(ada_passes(:port, 4))
}

test "a finish holds back its sender's agreements up to the request that it names" {
  var pair = after([from_bea(1, :request(:port)), from_ada(9, :finish(7))])
  expect pair.hear(from_ada(7, :agreement(1))) == :ignored(:old_number)
  expect pair.hear(from_ada(8, :agreement(1))) == :accepted
}

test "a finish holds back no doubt, and nothing from the other vessel" {
  var pair = after([from_ada(9, :finish(7))])
  expect pair.hear(from_bea(1, :request(:port))) == :accepted
  expect pair.hear(from_ada(6, :doubt)) == :cancelled
}

test "only a finish that names the same request or a later one makes a finish old" {
  var pair = after([from_ada(7, :request(:port)), from_ada(20, :agreement(1))])
  expect pair.hear(from_ada(30, :finish(5))) == :ignored(:nothing_to_finish)
  expect pair.hear(from_ada(8, :finish(7))) == :finished
  expect pair.hear(from_ada(40, :finish(each(6, 7)))) == :ignored(:old_number)
}

test "the highest number can be used" {
  top = Int.max_value()
  pair = after([from_ada(top, :request(:port)), from_bea(top, :agreement(top))])
  expect pair.status == :agreed(ada_passes(:port, top))
}
