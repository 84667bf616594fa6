const hartleys = `[1951,{"moves":[{"patch":0}],"best":1}]`

const kept = Progress {
  records: Map.of([1951], it => (it, Record { moves: [:patch(0)], best: 1 })),
}

fn beside_hartleys(part: Str) -> Salvage? { Salvage.of("\{\"records\":[{part},{hartleys}]}") }

test "whatever the page saves is sound" (progress: Progress) {
  expect read_whole(json.encode(progress)) == progress
}

test "a field that's left out, or that a later version has added, isn't damage" {
  expect read_whole(`{"open_year":1958}`) == Progress { open_key: 1958 }
  expect read_whole(`{"records":[[1951,{"moves":[{"patch":0}],"best":1,"new":7}]],"new":7}`) == kept
}

test "a story of the wrong shape is lost, and its neighbor is kept" {
  part = each(
    `[1958]`,
    `[1958,{},{}]`,
    `[1958,{"moves":{}}]`,
    `[1958,{"movse":[{"patch":0}],"best":1}]`,
    `[1958,{"moves":["\ud800"]}]`,
    `[1958,{"best":1e999}]`,
    "[1958,{"[".repeat(500)}{"]".repeat(500)}]",
  )
  expect beside_hartleys(part) == Salvage { progress: kept, loss: :stories([1958]) }
}

test "a story whose key can't be read is lost without a name" {
  expect beside_hartleys(each(`["1958",{}]`, `[]`, `null`, `1958`, `{}`))
    == Salvage { progress: kept, loss: :stories([none]) }
}

test "neither of two stories for one year is chosen" {
  expect beside_hartleys(`[1958,{"best":1}],[1958,{"best":2}]`)
    == Salvage { progress: kept, loss: :stories([1958, 1958]) }
}

test "damage to which story is open costs no story" {
  expect Salvage.of("\{\"open_year\":\"soon\",\"records\":[{hartleys}]}")
    == Salvage { progress: kept, loss: :stories([]) }
}

test "a save that has no list of stories is lost as a whole" {
  save = each(
    "",
    "[]",
    "\{\"recrods\":[{hartleys}]}",
    `{"open_year":1958,"records":7}`,
    "\{\"records\":[{hartleys},[1958,\{",
  )
  expect Salvage.of(save) == Salvage { progress: Progress {}, loss: :album }
}

test "any JSON in place of one record leaves all the others" (
  progress: Progress,
  junk: json.Sample,
) {
  var others = progress
  _ = others.records.swap_remove(1958)
  parts = others.records.map((year, record) => json.encode((year, record)))
    + ["[1958,\{\"moves\":[7,{junk.tree().json()}]}]"]
  save = "\{\"open_year\":{json.encode(others.open_key)},\"records\":[{parts.join(",")}]}"
  expect Salvage.of(save) == Salvage { progress: others, loss: :stories([1958]) }
}
