fn saved_with(records: [(Int, Record)], open_key: Int) -> Progress {
  Progress { open_key, records: Map.of(records, it => it) }
}

test "each story takes the other tab's years, and the better of its score and the unsaved one" {
  (mine, theirs) = (Record { moves: [:patch(0)] }, Record { kept: [:patch(1)] })
  before = [(4, Record { best: 1 })]
  unsaved = Unsaved {
    saved: saved_with(before, open_key: 4),
    shown: saved_with(
      before + [(1, Record { ..mine, best: 1 }), (2, Record { ..mine, best: 3 }), (3, mine)],
      open_key: 1,
    ),
  }

  // Story 4's score was saved, and has gone since, as it does when a story is damaged.
  newest = saved_with([(1, Record { ..theirs, best: 2 }), (2, Record { best: 2 })], open_key: 2)
  expect unsaved.caught_up(newest).shown
    == saved_with([(1, Record { ..theirs, best: 1 }), (2, Record { best: 2 })], open_key: 2)
}
