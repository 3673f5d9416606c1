// 20 of 100 costumes took 250 plumes, where the prototype would have taken 200.
const plumes = Standing {
  copies: 100,
  finished: 20,
  measured: 20,
  prototype: 10,
  used: 250,
  measured_use: 250,
  in_store: 799,
}

test "a trim that's used too fast runs out early" {
  // At 12.5 each, 799 plumes cover 63 more costumes. The last 80 would take 1,000.
  expect plumes.runs_out_at(plumes.pace()) == 84
  expect plumes.to_buy(plumes.pace()) == 201
  expect plumes.pace().percent_over(10) == 25
  expect plumes.outlook() is :short
}

test "the suggestion is rounded down, however close it is" {
  expect plumes.suggested() == 9 and plumes.ration() == 9
  expect Standing { ..plumes, in_store: 800 }.suggested() == 10
  expect Standing { ..plumes, in_store: 79 }.suggested() == 0
}

test "a supply that ends with the last costume lasts" {
  expect Standing { ..plumes, in_store: 999 }.runs_out_at(plumes.pace()) == 100
  expect Standing { ..plumes, in_store: 1000 }.runs_out_at(plumes.pace()) is none
  expect Standing { ..plumes, in_store: 1049 }.outlook() is :tight
  expect Standing { ..plumes, in_store: 1050 }.outlook() is :enough
}

test "the prototype stands in until there's a real pace" {
  expect Standing { ..plumes, finished: 0, measured: 0 }.pace() == Pace { amount: 10 }
  expect Standing { ..plumes, measured: 0 }.pace() == Pace { amount: 10 }
  expect Standing { ..plumes, measured_use: 0 }.pace() == Pace { amount: 10 }
}

test "nothing runs out once every costume is finished" {
  done = Standing { ..plumes, finished: 100, in_store: 0 }
  expect done.runs_out_at(done.pace()) is none and done.suggested() is none
  expect done.outlook() is :enough
}

test "a draw goes by the prototype's amount or the suggestion, for the costumes that are left" {
  expect plumes.for_costumes(5) == 45
    and Standing { ..plumes, in_store: 5000 }.for_costumes(5) == 50
  expect plumes.for_costumes(81) == 720
  expect Standing { ..plumes, finished: 100 }.for_costumes(5) == 0
}

test "the best case goes by the prototype if all that was used is still on the tables" {
  first_draw = Standing {
    ..plumes,
    used: 20,
    measured_use: 20,
    on_tables: 20,
    measured_on_tables: 20,
    in_store: 380,
  }

  expect first_draw.runs_out_at(first_draw.pace()) is none
  best = first_draw.at_best()
  expect best.runs_out_at(best.pace()) == 61
}

test "a pace is compared with the prototype to the nearest percent" {
  expect Pace { amount: 20, costumes: 3 }.percent_over(10) == -33
  expect Pace { amount: 32, costumes: 3 }.percent_over(10) == 7
}

test "the forecast agrees with making the costumes one at a time" (
  left: u8,
  made: u8,
  made_without: u8,
  used: u16,
  used_earlier: u16,
  in_store: u16,
) {
  finished = Int(made) + made_without
  standing = Standing {
    copies: finished + left,
    finished,
    measured: made,
    prototype: 7,
    used: Int(used) + used_earlier,
    measured_use: used,
    in_store,
  }

  // Counting in parts of a piece keeps this exact.
  (share, parts) = if made > 0 and used > 0 { (Int(used), Int(made)) } else { (7, 1) }
  var shelf = in_store * parts, first_short: Int? = none
  for costume in standing.finished + 1..=standing.copies {
    shelf -= share
    if shelf < 0 and first_short is none { first_short = costume }
  }

  expect standing.runs_out_at(standing.pace()) == first_short
}

// The pace is 12.5, and a batch of 20 has drawn 200 and finished 5, so it holds 137.5.
const door = OpenBatch { kept: 200, finished: 5, to_go: 15 }

const batched = Standing {
  ..plumes,
  finished: 25,
  used: 450,
  in_store: 600,
  batches: [door],
  kept_by_batches: 200,
}

test "what a batch holds takes its place beside the store" {
  pace = batched.pace()
  expect batched.in_batches(pace) == 137 and batched.excess(pace) == 0

  // 737.5 plumes are exactly 59 costumes' worth, so rounding first would lose one.
  expect batched.runs_out_at(pace) == 85 and batched.to_buy(pace) == 200
  expect batched.suggested() == 10 and batched.left_over(10) == 0 and batched.left_over(9) == 60
  expect Standing { ..batched, in_store: 799 }.outlook() is :short
  expect Standing { ..batched, in_store: 846 }.outlook() is :tight
  expect Standing { ..batched, in_store: 847 }.outlook() is :enough
}

test "a batch holds no more than its costumes to go need, and no less than nothing" {
  greedy = OpenBatch { kept: 163, finished: 1, to_go: 2 }
  spent = OpenBatch { kept: 20, finished: 4, to_go: 13 }
  standing = Standing { ..batched, batches: [greedy, spent], kept_by_batches: 183 }
  expect standing.in_batches(standing.pace()) == 25 and standing.excess(standing.pace()) == 125
  expect standing.ration() == 8
  expect standing.for_batch(greedy) == 0 and standing.for_batch(spent) == 104
  expect standing.for_costumes(61) == 480
}

type Few = Int where 0 <= it <= 6
data Drawn { kept: u8, finished: Few, to_go: Few }

fn with_batches(drawn: [Drawn], unclaimed: Few, in_store: u8) -> Standing {
  (finished, to_go) = (drawn.sum(it => it.finished), drawn.sum(it => it.to_go))
  Standing {
    ..plumes,
    copies: 20 + finished + to_go + unclaimed,
    finished: 20 + finished,
    used: 250 + drawn.sum(it => Int(it.kept)),
    in_store,
    kept_by_batches: drawn.sum(it => Int(it.kept)),
    batches: drawn.map(it => OpenBatch { kept: it.kept, finished: it.finished, to_go: it.to_go }),
  }
}

test "the suggestion is the most that each table can have from its own trim and the store" (
  drawn: [Drawn; 3],
  unclaimed: Few,
  in_store: u8,
) {
  standing = with_batches(drawn, unclaimed, in_store)
  var most: Int? = none
  for each in 0..=1100 {
    var shelf = in_store - each * unclaimed
    for batch in drawn {
      own = max(0, batch.kept - each * batch.finished)
      shelf -= max(0, each * batch.to_go - own)
    }

    if shelf >= 0 and standing.left() > 0 { most = each }
  }

  expect standing.suggested() == most
}

test "the lower amount is the most that each can have, once finished costumes have taken the pace" (
  drawn: [Drawn; 3],
  unclaimed: Few,
  in_store: u8,
) {
  standing = with_batches(drawn, unclaimed, in_store)
  suggested = standing.suggested() else return
  var most = 0
  for each in 0..=1100 {
    // The pace is 12.5, so this counts in halves.
    var shelf = 2 * (in_store - each * unclaimed)
    for batch in drawn {
      own = max(0, 2 * Int(batch.kept) - 25 * batch.finished)
      shelf -= max(0, 2 * each * batch.to_go - own)
    }

    if shelf >= 0 { most = each }
  }

  expect standing.lower_suggestion() == if most < suggested { some(most) } else { none }
}

test "the lower amount is exact at the largest figures" {
  batch = OpenBatch { kept: 999_999_999_999, finished: 1, to_go: 2 }
  standing = Standing {
    copies: 100_000,
    finished: 99_998,
    measured: 99_997,
    prototype: 1,
    used: 999_999_999_999,
    measured_use: 1_000_000_000_000,
    in_store: 1,
    batches: [batch],
    kept_by_batches: batch.kept,
  }

  expect standing.suggested() == 333_333_333_333 and standing.lower_suggestion() is none
  few = Standing { ..standing, measured: 2 }
  expect few.lower_suggestion() == 250_000_000_000
}

test "a batch that isn't behind with its draws can follow the suggestion without lowering it" (
  drawn: [Drawn; 2],
  unclaimed: Few,
  in_store: u8,
  made: Few,
) {
  now = with_batches(drawn, unclaimed, in_store)
  (each, draw) = (now.ration(), now.for_batch(now.batches[0]))

  // If it's behind, the draw is put down to its finished costumes first.
  if now.batches[0].kept < each * now.batches[0].finished { return }
  var later = copy now.batches
  done = min(made, later[0].to_go)
  later[0] = OpenBatch {
    kept: later[0].kept + draw,
    finished: later[0].finished + done,
    to_go: later[0].to_go - done,
  }

  after = Standing {
    ..now,
    finished: now.finished + done,
    used: now.used + draw,
    in_store: now.in_store - draw,
    batches: later,
    kept_by_batches: now.kept_by_batches + draw,
  }

  expect after.ration() >= each
}
