test "a list has its values in rising order, each once" (numbers: List<Int>, texts: List<Text>) {
  expect ValueList((numbers + numbers).map(number => Value.int(number))).rising
    == Set.of(numbers).keys().sorted().map(number => Value.int(number))
  expect ValueList((texts + texts).map(text => Value.text(text))).rising
    == Set.of(texts).keys().sorted().map(text => Value.text(text))
}

fn brief(numbers: [Int]) -> Text {
  ValueList(numbers.map(number => Value.int(number))).text(:brief)
}

test brief {
  [7]                          => "(7)"
  [5, 4, 3, 2, 1, 5]           => "(1, 2, 3, 4, 5)"
  [10, 5, 4, 3, 2, -1, 5]      => "(-1, 2, 3, 4, 5, ... 6 values)"
  List.filled_by(1200, n => n) => "(0, 1, 2, 3, 4, ... 1,200 values)"
}
