fn Telling.listed(self) -> Text {
  @order().map(it => "{it.name} {(F64(@milliseconds(it)) / 1000.0).to_fixed(1)}").join(", ")
}

expect Telling.all.map(telling => telling.listed()) == [
  "poison 1.8, moon 2.9, cow 4.0, conch 1.2, elephant 4.8, tree 2.3, nectar 6.0",
  "poison 1.8, tree 3.2, conch 1.2, elephant 3.6, moon 2.2, cow 5.2, nectar 7.6",
  "poison 1.8, elephant 6.0, moon 4.0, tree 1.8, cow 3.0, conch 1.2, nectar 4.4",
]
