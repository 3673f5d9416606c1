// Plays seasons in which the design changes while the tables work, and compares the app with the
// model of season.tests. Its figures are checked after every move, and its screens at the end.
import random
import test_tabs
import server/scenarios
import /src/main { play }
import /src/helpers/requests { set_amount }
import ./season { Table }
import ./season_checks {
  check_figures, check_paces, check_question, check_suggestions, check_warnings, check_wording,
}
import ./season_moves { Game, Move }

with scenarios, test_tabs

fn compare_with_model(moves: [Move]) {
  play(() => {
    var game = Game()
    for move in moves {
      game.make(move)
      check_figures(game)
    }

    tab = game.room.dora.open_tab("/")
    check_paces(game, tab)
    check_warnings(game, tab)
    check_suggestions(game, tab)
    check_wording(game)
    check_question(game, Table.all[game.entries.size % 2])
  })
}

test "every pace is measured on just the costumes and the use that count" (moves: [Move; 24]) {
  set_time_limit(5m)
  compare_with_model(moves)
}

// Generated lists repeat their moves a lot, so these are shuffled well, and keep to one trim.
test "so is the pace of one trim, in seasons in which everything happens to it" {
  set_time_limit(5m)
  var dice = random.new(each(1..=20))
  kinds = each(16, 21, 27)  // The first has no batches, and only the last corrects transfers.
  compare_with_model(List.filled_by(40, _ => {
    (table, choice, few) = (Table.all[dice.below(2)], u8(dice.below(256)), 1 + dice.below(6))
    match dice.below(kinds) {
      0 => Move.drop_or_restore(0)
      1..=3 => Move.set_amount(0, 1 + dice.below(3))
      4..=6 => Move.draw(table, 0, few)
      7..=8 => Move.hand_back(table, 0, few)
      9..=11 => Move.finish(table, few)
      12..=14 => Move.strike_out(choice)
      15 => Move.correct_tally(choice, few)
      16..=18 => Move.start_or_resize(table, few)
      19..=20 => Move.close(table)
      else => Move.correct_transfer(0, choice, few)
    }
  }))
}

// The others seldom end with batches that have gone far, or with a trim that's short.
test "the screens are right in seasons that end in the middle of large batches" {
  set_time_limit(5m)
  var dice = random.new(each(1..=12))
  var moves: List<Move> = [:add_trim, :set_amount(0, 1 + dice.below(3))]
  if dice.below(2) == 0 {
    moves.extend([Move.draw(:door, 0, 6), :finish(:door, 1 + dice.below(6))])
  }

  moves.extend([Move.start_or_resize(:window, 5), :start_or_resize(:door, 4)])
  for _ in 0..20 {
    (table, trim, few) = (Table.all[dice.below(2)], u8(dice.below(2)), 1 + dice.below(6))
    moves.push(if dice.below(4) == 0 { :finish(table, few) } else { :draw(table, trim, few) })
  }

  compare_with_model(moves)
}

test "a hand-back whose draw is struck out comes off what's on the table" {
  compare_with_model([
    :draw(:door, 0, 1),
    :hand_back(:door, 0, 1),
    :finish(:door, 1),
    :draw(:door, 0, 1),
    :strike_out(0),
  ])
}

test "a draw that's corrected to less than its hand-back keeps the chart above nothing" {
  compare_with_model([
    :draw(:door, 0, 1),
    :hand_back(:door, 0, 6),
    :finish(:door, 1),
    :finish(:door, 1),
    :draw(:door, 0, 1),
    :correct_transfer(0, 0, 1),
  ])
}
