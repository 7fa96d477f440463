test "the favorite has won most often, or most lately" {
  expect favorite([]) is none
  expect favorite([:grim, :grim, :happy]) == :grim
  expect favorite([:grim, :happy]) == :happy
    and favorite([:happy, :grim, :grim, :happy, :twist]) == :happy
}

test "a change of heart shows within four wins" {
  expect favorite(List.filled(100, Style.grim) + List.filled(4, Style.happy)) == :happy
}

test "every style is called once" (winners: List<Style>, seed: Int) {
  var rng = random.new(seed)
  order = running_order(winners, edit rng)
  expect order.size == Style.all.size and Style.all.all(style => order.has(style))
}

test "a runner-up is called early more often than a style that never won" {
  var rng = random.new(1), runner_up = 0, loser = 0
  for _ in 0..300 {
    called = running_order([:grim, :grim, :grim, :happy, :happy], edit rng)[..3]
    if called.has(:happy) { runner_up += 1 }
    if called.has(:moral) { loser += 1 }
  }

  expect runner_up > 2 * loser > 0
}
