fn pattern(pointer: Str) -> Pattern? { parse_pattern(pointer, fields.reply_parts) }

test "a reported path can be pasted back, and names just that field" (names: List<Text>) {
  path: FieldPath = ["body"] + names + [each("*", "~", "~1", "~2", "a/b", "", "~01")]
  expect parse_path(format(path), fields.reply_parts) == path
}

expect format(["body", "a/b", "m~n", "*", "0"]) == "/body/a~1b/m~0n/~2/0"
expect pattern("/body/items/*/At") == [:named("body"), :named("items"), :any, :named("At")]
expect pattern("/headers/X-Trace-Id") == [:named("headers"), :named("x-trace-id")]
expect parse_path("/body/*", fields.request_parts) is none

test "a pointer that could never match is refused" {
  expect pattern(each("", "/", "body/at", "/at", "/*", "/query/a", "/body/~", "/body/a~2")) is none
}
