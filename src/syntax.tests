fn lone_cr(text: Str) -> Text {
  check_comments(text) catch e { return "{e.line}:{e.column}" }
  "none"
}

test lone_cr {
  ""                      => "none"
  "a\rb\r# c"             => "none"
  "# a\r\n\rb"            => "none"
  "'# a\rb"               => "none"
  "# a\r"                 => "1:4"
  "# it's\n'' # a\rb\r\n" => "2:7"
}
