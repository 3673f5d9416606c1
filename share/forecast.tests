// 20 of 100 costumes took 250 plumes, where the prototype would have taken 200.
const plumes = Standing {
  copies: 100,
  finished: 20,
  measured: 20,
  prototype: 10,
  used: 250,
  measured_use: 250,
  in_store: 799,
}

test "a trim that's used too fast runs out early" {
  // At 12.5 each, 799 plumes cover 63 more costumes. The last 80 would take 1,000.
  expect plumes.runs_out_at(plumes.pace()) == 84
  expect plumes.to_buy(plumes.pace()) == 201
  expect plumes.pace().percent_over(10) == 25
  expect plumes.outlook() is :short
}

test "the suggestion is rounded down, however close it is" {
  expect plumes.suggested() == 9 and plumes.ration() == 9
  expect Standing { ..plumes, in_store: 800 }.suggested() == 10
  expect Standing { ..plumes, in_store: 79 }.suggested() == 0
}

test "a supply that ends with the last costume lasts" {
  expect Standing { ..plumes, in_store: 999 }.runs_out_at(plumes.pace()) == 100
  expect Standing { ..plumes, in_store: 1000 }.runs_out_at(plumes.pace()) is none
  expect Standing { ..plumes, in_store: 1049 }.outlook() is :tight
  expect Standing { ..plumes, in_store: 1050 }.outlook() is :enough
}

test "the prototype stands in until there's a real pace" {
  expect Standing { ..plumes, finished: 0, measured: 0 }.pace() == Pace { amount: 10 }
  expect Standing { ..plumes, measured: 0 }.pace() == Pace { amount: 10 }
  expect Standing { ..plumes, measured_use: 0 }.pace() == Pace { amount: 10 }
}

test "nothing runs out once every costume is finished" {
  done = Standing { ..plumes, finished: 100, in_store: 0 }
  expect done.runs_out_at(done.pace()) is none and done.suggested() is none
  expect done.outlook() is :enough
}

test "a batch gets the prototype's amount or the suggestion, for the costumes that are left" {
  expect plumes.for_batch(5) == 45 and Standing { ..plumes, in_store: 5000 }.for_batch(5) == 50
  expect plumes.for_batch(81) == 720
  expect Standing { ..plumes, finished: 100 }.for_batch(5) == 0
}

test "the best case goes by the prototype if all that was used is still on the tables" {
  first_draw = Standing {
    ..plumes,
    used: 20,
    measured_use: 20,
    on_tables: 20,
    measured_on_tables: 20,
    in_store: 380,
  }

  expect first_draw.runs_out_at(first_draw.pace()) is none
  best = first_draw.at_best()
  expect best.runs_out_at(best.pace()) == 61
}

test "a pace is compared with the prototype to the nearest percent" {
  expect Pace { amount: 20, costumes: 3 }.percent_over(10) == -33
  expect Pace { amount: 32, costumes: 3 }.percent_over(10) == 7
}

test "the forecast agrees with making the costumes one at a time" (
  left: u8,
  made: u8,
  made_without: u8,
  used: u16,
  used_earlier: u16,
  in_store: u16,
) {
  finished = Int(made) + made_without
  standing = Standing {
    copies: finished + left,
    finished,
    measured: made,
    prototype: 7,
    used: Int(used) + used_earlier,
    measured_use: used,
    in_store,
  }

  // Counting in parts of a piece keeps this exact.
  (share, parts) = if made > 0 and used > 0 { (Int(used), Int(made)) } else { (7, 1) }
  var shelf = in_store * parts, first_short: Int? = none
  for costume in standing.finished + 1..=standing.copies {
    shelf -= share
    if shelf < 0 and first_short is none { first_short = costume }
  }

  expect standing.runs_out_at(standing.pace()) == first_short
}
