// What the winners so far say about the sort of ending to offer next.
import random { Rng }
import ./style { Style }

// Only the latest winners count, so that a change of heart soon shows.
pub const remembered_wins = 8

spec fn last_eight(winners: [Style]) -> [Style] { winners[max(winners.size - 8, 0)..] }

pub fn recent_wins(winners: [Style], style: Style) -> Int {
  claim result == last_eight(winners).count(winner => winner == style)

  winners.last_items(remembered_wins).count(winner => winner == style)
}

// The style that has won most often of late. Of two that tie, it's the one that won last.
pub fn favorite(winners: [Style]) -> Style? {
  claim (result is none) == winners.is_empty()
  claim if result is some(best) {
    every style: Style { recent_wins(winners, style) <= recent_wins(winners, best) }
  }

  // No style that's level with it has won since.
  claim if result is some(best) {
    every at in 0..last_eight(winners).size {
      recent_wins(winners, last_eight(winners)[at]) < recent_wins(winners, best)
        or last_eight(winners)[at..].has(best)
    }
  }

  var best = try winners.last()
  for style in reverse winners.last_items(remembered_wins) {
    if recent_wins(winners, style) > recent_wins(winners, best) { best = style }
  }

  best
}

// However long the history, a player who chooses one sort four times running is offered it first.
pub proof fn four_wins_make_a_favorite(winners: [Style], style: Style) {
  require winners.size >= 4 and every winner in winners[winners.size - 4..] { winner == style }
  claim favorite(winners) == style
}

// The order in which the styles are called. The favorite is first, and the rest are drawn by lot,
// with more tickets for each win, so that no style is shut out for good.
pub fn running_order(winners: [Style], edit rng: Rng) -> List<Style> {
  claim if favorite(winners) is some(best) { result.first() == best }

  var tickets = Style.all.flat_map(style => List.filled(1 + 3 * recent_wins(winners, style), style))
  rng.shuffle(edit tickets)

  var order = List<Style>()
  if favorite(winners) is some(best) { order.push(best) }
  for style in tickets { order.push_unique(style) }
  order
}

pub fn describe(winners: [Style]) -> Text {
  best =
    favorite(winners) else return "Nobody has won yet, so every sort of ending has the same chance."
  scores = Style.all
    .filter(style => recent_wins(winners, style) > 0)
    .sorted_by(style => -recent_wins(winners, style))
    .map(style => "{style.name} {recent_wins(winners, style)}")
  "Recent wins: {scores.join(", ")}. Next time {best.speaker} goes first."
}
