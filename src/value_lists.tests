test "a list has its values in rising order, each once" (numbers: List<Int>, texts: List<Text>) {
  expect ValueList((numbers + numbers).map(number => Value.int(number))).rising
    == Set.of(numbers).keys().sorted().map(number => Value.int(number))
  expect ValueList((texts + texts).map(text => Value.text(text))).rising
    == Set.of(texts).keys().sorted().map(text => Value.text(text))
}
