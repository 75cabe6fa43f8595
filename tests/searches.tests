import convoy { Report, Schema, Tracker }
import random
import ./game { Game, Move, exchange, investigate, new_game }
import ./models/checksums_and_reports { Chronicle, expected_report }

// Two players who agree in tick 0, make the given moves in tick 1, and agree on the next two.
fn split_in_tick_1(game: Game, ours: [Move], theirs: [Move], ticks: Size = 9) -> [Tracker; 2] {
  var players = [game.tracker(ticks), game.tracker(ticks)]
  for at in 0..2 {
    game.play_tick(edit players[at], [:fuel(0, 1), :mass(0, 1)])
    game.play_tick(edit players[at], if at == 0 { ours } else { theirs })
    game.play_tick(edit players[at], [:speed(0, 1)])
    game.play_tick(edit players[at], [:speed(0, 2)])
  }

  players
}

test "both players learn the tick, the object and the field" {
  [one, other] = split_in_tick_1(new_game(), [:fuel(0, 2), :smoke(0, 1)], [:smoke(0, 2)])
  (ours, theirs) = investigate(one, other)
  heading = "The worlds split in tick 1.\n"
  expect "{ours}" == heading + "  truck 0, fuel: was 1, and became 2 here but 1 there"
  expect "{theirs}" == heading + "  truck 0, fuel: was 1, and became 1 here but 2 there"
}

test "the oldest retained tick is traced, and a split before it blames no field" {
  [one, other] = split_in_tick_1(new_game(), [:fuel(0, 2)], [], ticks: 3)
  expect investigate(one, other).0 is :diverged(1, _)

  [forgetful, another] = split_in_tick_1(new_game(), [:fuel(0, 2)], [], ticks: 2)
  expect investigate(forgetful, another) == (:predates_history(2), :predates_history(2))
  expect investigate(one, another) == (:predates_history(2), :predates_history(2))
}

// One player's horn sounds in ticks 10 and 11, and the other's fuel goes astray in the last tick.
fn reports_after_horn(last_tick: Int) -> (Report, Report) {
  var schema = Schema.new()
  truck = schema.kind("truck")
  (fuel, horn) = (schema.field<Int>(truck, "fuel", start: 900), schema.field<Bool>(truck, "horn"))
  var one = Tracker(schema), other = Tracker(schema)
  (our_rig, their_rig) = (one.spawn(truck, 1), other.spawn(truck, 1))
  for tick in 0..=last_tick {
    one.set(our_rig, horn, tick is 10 | 11)
    if tick == last_tick { other.set(their_rig, fuel, 899) }
    _ = (one.end_tick(), other.end_tick())
  }

  investigate(one, other)
}

test "a split that has healed hides a later one, until it has left the history" {
  expect "{reports_after_horn(609).0}".lines() == [
    "The worlds split in tick 10.",
    "  truck 1, horn: was false, and became true here but false there",
  ]

  expect reports_after_horn(610) == (:predates_history(11), :predates_history(11))
  expect "{reports_after_horn(611).0}".lines() == [
    "The worlds split in tick 611.",
    "  truck 1, fuel: was 900, and became 900 here but 899 there",
  ]
}

test "players whose schema has no kinds can search and repair, and find nothing" {
  var one = Tracker(Schema.new()), other = Tracker(Schema.new())
  expect investigate(one, other) == (:no_shared_ticks, :no_shared_ticks)
  for _ in 0..3 { expect one.end_tick() == 0 and other.end_tick() == 0 }
  expect investigate(one, other) == (:no_difference(0, 2), :no_difference(0, 2))

  var repair = other.repair()
  expect "{exchange(one.offer(), edit repair).corrections}"
    == "The world is already the host's at the start of tick 3."
}

test "a tick with more changes than the history holds blames no field" {
  game = new_game()
  var roomy = game.tracker(), cramped = game.tracker(changes: 2)
  game.play_tick(edit roomy, [:fuel(0, 1), :speed(0, 1)])
  game.play_tick(edit cramped, [:fuel(0, 2), :speed(0, 1)])
  expect investigate(roomy, cramped) == (:changes_lost(0), :changes_lost(0))
}

test "cosmetic and repeated values take no room in the history" {
  game = new_game()
  var one = game.tracker(changes: 2), other = game.tracker(changes: 2)
  game.play_tick(edit one, [:fuel(0, 1), :fuel(0, 1), :smoke(0, 1), :smoke(0, 2)])
  game.play_tick(edit other, [:fuel(0, 2)])
  expect investigate(one, other).0 is :diverged(0, _)
}

test "a player who joins late is compared from the tick that they joined in" {
  game = new_game()
  var host = game.tracker(), guest = game.tracker()
  for fuel in [1, 2] { game.play_tick(edit host, [:fuel(0, fuel)]) }
  game.play(edit guest, :fuel(0, 2))
  guest.restart(2)

  game.play_tick(edit host, [:toggle_truck(0)])
  game.play_tick(edit guest, [])
  (ours, _) = investigate(host, guest)
  expect "{ours}" == "The worlds split in tick 2.\n  truck 0: despawned only here"
}

test "a game that restarts at the largest Tick can play on, and trace a split" {
  game = new_game()
  var players = List.filled(2, game.tracker(ticks: 2))
  for at, edit player in players {
    player.restart(1 << 56)
    for _ in 0..4 { game.play_tick(edit player, []) }
    game.play_tick(edit player, [:fuel(0, at)])
  }

  expect investigate(players[0], players[1]).0 is :diverged(tick, [_]) and tick == (1 << 56) + 4
}

// The three messages that the second player sends to the first.
fn messages_to(one: Tracker, other: Tracker) -> List<List<u8>> {
  var ours = one.search(), theirs = other.search()
  var sent = List.filled(1, theirs.opening()), to_them = ours.opening()
  for round in 0..2 {
    :send(from_them) = theirs.receive(to_them) else panic("the search ended early")
    :send(from_us) = ours.receive(sent[round]) else panic("the search ended early")
    sent.push(from_them)
    to_them = from_us
  }

  sent
}

test "the game can outrun its history while a search goes on" {
  game = new_game()
  var players = split_in_tick_1(game, [:fuel(0, 2)], [])
  messages = messages_to(players[0], players[1])
  var ours = players[0].search()
  for _ in 0..20 { game.play_tick(edit players[0], [:toggle_truck(1)]) }
  expect ours.receive(messages[0]) is :send(_) and ours.receive(messages[1]) is :send(_)
  expect ours.receive(messages[2]) is :done(:diverged(1, _))
}

test "a message that's cut short, repeated or early is refused, and the search can go on" {
  [one, other] = split_in_tick_1(new_game(), [:fuel(0, 2)], [:toggle_trailer(0), :speed(1, 1)])
  messages = messages_to(one, other)
  var ours = one.search()
  for round, message in messages {
    for at, wrong in messages {
      if at != round { expect ours.receive(wrong) fails :out_of_turn }
    }

    for size in 0..message.size { expect ours.receive(message[..size]) fails :malformed }
    expect (ours.receive(message) is :done(:diverged(1, _))) == (round == 2)
  }

  for message in messages { expect ours.receive(message) fails :out_of_turn }
}

test "a third player's groups and changes are refused" {
  [one, other] = split_in_tick_1(new_game(), [:fuel(0, 2)], [])
  [_, third] = split_in_tick_1(new_game(), [], [:mass(0, 2)])
  (messages, strays) = (messages_to(one, other), messages_to(one, third))
  var ours = one.search()
  for round in 1..3 {
    expect ours.receive(messages[round - 1]) is :send(_)
    expect ours.receive(strays[round]) fails :inconsistent
  }
}

test "groups and changes that have a flipped bit are refused" {
  [one, other] = split_in_tick_1(new_game(), [:fuel(0, 2)], [:toggle_trailer(0), :speed(1, 1)])
  messages = messages_to(one, other)
  var ours = one.search()
  for round in 1..3 {
    expect ours.receive(messages[round - 1]) is :send(_)
    for bit in 0..8 * messages[round].size {
      var damaged = copy messages[round]
      damaged[bit / 8] ^= u8(1) << (bit % 8)
      expect ours.receive(damaged) fails _
    }
  }
}

test "sums that have a flipped bit don't make a search panic, or blame anything" {
  [one, other] = split_in_tick_1(new_game(), [:fuel(0, 2)], [:toggle_trailer(0)], ticks: 3)
  opening = other.search().opening()
  for bit in 0..8 * opening.size {
    var damaged = copy opening, ours = one.search()
    damaged[bit / 8] ^= u8(1) << (bit % 8)
    progress = ours.receive(damaged) catch _ { continue }
    expect progress is :send(_) | :done(:predates_history(1..=3) | :no_shared_ticks)
  }
}

test "a peer with another schema is refused" {
  var newer = new_game()
  _ = newer.schema.field<Int>(newer.truck, "gear")
  var ours = new_game().tracker().search()
  expect ours.receive(newer.tracker().search().opening()) fails :different_schema
}

fn random_moves(edit rng: random.Rng, count: Size) -> List<Move> {
  List.filled_by(count, _ => {
    (id, amount) = (rng.below(2), rng.below(3))
    moves: [Move; 7] = [
      :toggle_truck(id),
      :toggle_trailer(id),
      :fuel(id, amount),
      :speed(id, amount),
      :smoke(id, amount),
      :mass(id, amount),
      :wheels(id, amount),
    ]

    moves[rng.below(moves.size)]
  })
}

// Each player has their own limits, sometimes makes a move of their own, and may be behind. After
// each of their ticks, the reports are compared with the model's. Returns the reports.
fn play_at_random(seed: u64) -> List<Report> {
  game = new_game()
  var rng = random.new(seed), reports = List<Report>()
  script = List.filled_by(12, _ => random_moves(edit rng, rng.below(4)))
  var models = List.filled_by(2, _ => {
    Chronicle { max_ticks: 1 + rng.below(8), max_changes: 1 + rng.below(24) }
  })

  var trackers = models.map(player => game.tracker(player.max_ticks, player.max_changes))
  for _ in 0..2 * script.size {
    at = rng.below(2)
    common = script.get(trackers[at].tick()) else continue
    moves = common + random_moves(edit rng, if rng.below(4) == 0 { 2 } else { 0 })
    game.play_tick(edit trackers[at], moves)
    models[at].play_tick(moves)

    (ours, theirs) = investigate(trackers[0], trackers[1])
    expect ours == expected_report(models[0], models[1])
    expect theirs == expected_report(models[1], models[0])
    reports.push(ours)
  }

  reports
}

test "the reports are those of a model that keeps whole worlds" (seed: u64) {
  expect not play_at_random(seed).is_empty()
}

test "random games reach every kind of report" {
  var reports = List<Report>()
  for seed in 0..20 { reports.append(play_at_random(u64(seed))) }
  expect reports.any(found => found is :diverged(_, differences) and differences.size > 1)
  expect reports.any(found => found is :changes_lost(_))
  expect reports.any(found => found is :predates_history(_))
  expect reports.any(found => found is :no_difference(_, _))
  expect reports.any(found => found is :no_shared_ticks)
}

type Forged { word: u64 }

Forged is convoy.Value {
  format = :bool
  fn to_word(self) -> u64 { @word }
}

test "a peer's value that its field can't have is refused, even if the sums fit" {
  var schema = Schema.new()
  truck = schema.kind("truck")
  brake = schema.field<Forged>(truck, "brake")
  var players = List.filled(2, Tracker(schema, convoy.Limits { changes: 10 }))
  for at, edit player in players {
    player.set(player.spawn(truck, 1), brake, Forged { word: u64(1 + at) })
    _ = player.end_tick()
  }

  messages = messages_to(players[0], players[1])
  var ours = players[0].search()
  expect ours.receive(messages[0]) is :send(_) and ours.receive(messages[1]) is :send(_)
  expect ours.receive(messages[2]) fails :inconsistent
}
