import ./sketch { sketch }

fn guess_all(text: Str, guess: Text?) -> Totals {
  add_up(sketch(text).map(region => Entry { region, guess }))
}

test "a label beats a guess, even one that has the same title" {
  totals = guess_all("rw-p 8 label=[heap], rw-p 16 label=[anon:beam], rw-p 32", "main heap")
  expect totals.by_category == Map.of_pairs([
    (Category.labeled(:heap), Usage { regions: 1, mapped: 8 }),
    (Category.named("[anon:beam]"), Usage { regions: 1, mapped: 16 }),
    (Category.guessed("main heap"), Usage { regions: 1, mapped: 32 }),
  ])
}

test "only pages that exist are in use, whatever the permissions" {
  totals = guess_all("rw-p 1000 rss=8 swap=4, ---p 2000, gap 64, ---p 100 rss=20", none)
  expect totals.by_category == Map.of_pairs([(Category.unknown, totals.overall)])
  expect totals.overall == Usage { regions: 3, mapped: 3100, resident: 28, swapped: 4 }
  expect (totals.overall.in_use(), totals.overall.reserved()) == (32, 3068)
}
