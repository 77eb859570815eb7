test "regions, case and separators don't make another language" {
  expect is_same(each("en", "EN", "en-GB", "en_us", "en-Latn-IE"), each("en", "en-AU"))
}

expect not is_same("en", each("enm", "e", "fr-EN", ""))

test "scripts differ only if both are named" {
  expect not is_same("zh-Hans", "zh-Hant-TW")
  expect is_same("zh-hant", each("zh-Hant-TW", "zh", "zh-TW"))
  expect is_same("de-1901", "de-1996")
}

test "a script may follow an extended language subtag" {
  expect not is_same("zh-cmn-Hans", each("zh-Hant", "zh-yue-Hant-HK", "zh_cmn_hant"))
  expect is_same("zh-cmn-Hans", each("zh", "zh-Hans", "zh-cmn", "zh-cmn-TW"))
}

test "only BCP 47's groups have extended language subtags" {
  group = each("ar", "kok", "lv", "ms", "sgn", "sw", "uz", "zh")
  expect not is_same("{group}-aaa", "{group}-bbb")
  expect is_same("en-USA", "en-GBR") and not is_same("pt-BRA", "bra")
}

test "a private subtag of four letters isn't a script" {
  expect is_same("en-Latn", each("en-x-hard", "en-GB-x-hard", "en-419-oxen"))
}

test "a likely script is the one that's named, or else a Chinese region's" {
  expect likely_script(each("zh-TW", "ZH_hk", "zh-MO-x-cn", "zh-yue-HK", "zh-Hant-CN")) == "Hant"
  expect likely_script(each("zh-CN", "zh-cmn-SG", "zh-my", "zh-Hans-TW", "yue-Hans")) == "Hans"
  expect likely_script("sr-Latn-RS") == "Latn"
}

test "no other script is guessed" {
  expect likely_script(
    each(
      "",
      "zh",
      "zh-US",
      "zh-156",
      "zh-x-tw",
      "zh-US-u-sd-cn",
      "yue-HK",
      "zha-CN",
      "en-SG",
      "sr-RS",
    )
  ) is none
}

test "a dialect has each subtag of the wish" {
  expect is_dialect_of("zh-Hant-TW", each("zh", "zh_tw", "zh-Hant"))
  expect not is_dialect_of(each("pt", "pt-PT", "br-PT"), "pt-BR")
}

test "a tag ranks by the first wish that it meets" {
  wishes: List<Text> = ["cy", "en-GB", "en"]
  expect (language_rank(wishes, "en-US"), dialect_rank(wishes, "en-US")) == (1, 2)
  expect (language_rank(wishes, "fr"), dialect_rank(wishes, "fr")) == (3, 3)
  expect accepts(wishes, "en-US") and not accepts(wishes, "fr") and accepts([], "fr")
}
