import ./helpers { tag, tag_list }

fn catalog(ids: Str) -> Map<Text, Text> { Map.of(ids.words().list(), id => (Text(id), Text(""))) }

test "each message comes from the first locale in the chain that has it" {
  catalogs = Map.of_pairs([
    (tag("en"), catalog("hello bye help")),
    (tag("fr"), catalog("hello secret")),
    (tag("es"), catalog("hello bye")),
    (tag("es-MX"), catalog("hello")),
  ])

  // es-419 has no catalog at all, and fr isn't in the chain.
  chain = tag_list("es-MX es-419 es en")
  expect report(chain, ["help", "hello", "secret", "bye"], catalogs) == [
    Source { id: "help", supplier: tag("en") },
    Source { id: "hello", supplier: tag("es-MX") },
    Source { id: "secret", supplier: none },
    Source { id: "bye", supplier: tag("es") },
  ]

  expect report(chain, [], catalogs).is_empty()
}
