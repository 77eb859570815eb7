test "only the first subtag is translated" {
  expect standard("GER_at") == "de_at" and standard("nor-x-nor") == "nb-x-nor"
  tag = each("", "x-eng", "sgn-ger", "en-in", "engl", " eng", "eng ", "eng.utf-8")
  expect standard(tag) == tag
}
