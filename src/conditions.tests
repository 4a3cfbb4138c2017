test "each comparison accepts its own side of the bound, and never a null" {
  ints: List<Value> = [:null, :int(-1), :int(0), :int(1)]
  texts: List<Value> = [:null, :text("B"), :text("a"), :text("ab")]
  samples = each(ints, texts)
  accepted = Comparison.all.map(comparison => {
    test = Test.compare(comparison, samples[2])
    samples.map(value => if test.accepts(value) { "y" } else { "-" }).join("")
  })

  expect accepted == ["--y-", "-y-y", "-yy-", "-y--", "--yy", "---y"]
}

test "a value of either kind is not null, even if it's zero or empty" {
  value: Value = each(Value.null, Value.int(0), Value.text(""))
  expect Test.is_null.accepts(value) == (value is :null)
  expect Test.is_not_null.accepts(value) == (value is not :null)
}

test "a list accepts its own values, and never a null" {
  ints: List<Value> = [:null, :int(-1), :int(0), :int(1)]
  texts: List<Value> = [:null, :text("B"), :text("a"), :text("ab")]
  samples = each(ints, texts)
  test = Test.one_of(ValueList([samples[3], samples[1]]))
  expect samples.map(value => test.accepts(value)) == [false, true, false, true]
}
