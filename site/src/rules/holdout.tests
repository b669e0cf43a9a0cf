import ./fixtures { data_of }

fn searches_named(queries: [Text]) -> Dataset { data_of(queries.map(it => "{it},1,0,0")) }

test "just the named searches are held out, unless that's all of them" {
  before = apply(searches_named(["a", "b", "c"]), ["b"])
  expect queries_of(apply(before, ["c", "z", "a"])) == ["a", "c"]
  expect queries_of(apply(before, ["A", "z"])) == []
  expect queries_of(apply(before, ["a", "b", "c"])) == []
}

expect every_third(searches_named(["a", "b"])) == []
expect every_third(searches_named(["a", "b", "c", "d", "e", "f", "g", "h"])) == ["c", "f"]

// A search's place is that of its first row.
expect every_third(searches_named(["a", "a", "b", "a", "c"])) == ["c"]
