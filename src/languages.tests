import ./spelling { standard }

test "regions, case and separators don't make another language" {
  tag = each("en", "EN", "en-GB", "en_us", "en-Latn-IE")
  expect is_same(standard(tag), standard(each("en", "en-AU")))
}

expect not is_same("en", each("enm", "e", "fr-en", ""))

test "scripts differ only if both are named" {
  expect not is_same("zh-hans", "zh-hant-tw")
  expect is_same("zh-hant", each("zh-hant-tw", "zh", "zh-tw"))
  expect is_same("de-1901", "de-1996")
}

test "a script may follow an extended language subtag" {
  expect not is_same("zh-cmn-hans", each("zh-hant", "zh-yue-hant-hk", "zh_cmn_hant"))
  expect is_same("zh-cmn-hans", each("zh", "zh-hans", "zh-cmn", "zh-cmn-tw"))
}

test "only BCP 47's groups have extended language subtags" {
  group = each("ar", "kok", "lv", "ms", "sgn", "sw", "uz", "zh")
  expect not is_same("{group}-aaa", "{group}-bbb")
  expect is_same("en-usa", "en-gbr") and not is_same("pt-bra", "bra")
}

test "a private subtag of four letters isn't a script" {
  expect is_same("en-latn", each("en-x-hard", "en-gb-x-hard", "en-419-oxen"))
}

test "a likely script is the one that's named, or else a Chinese region's" {
  expect likely_script(each("zh-tw", "zh_hk", "zh-mo-x-cn", "zh-yue-hk", "zh-hant-cn")) == "hant"
  expect likely_script(each("zh-cn", "zh-cmn-sg", "zh-my", "zh-hans-tw", "yue-hans")) == "hans"
  expect likely_script("sr-latn-rs") == "latn"
}

test "no other script is guessed" {
  expect likely_script(
    each(
      "",
      "zh",
      "zh-us",
      "zh-156",
      "zh-x-tw",
      "zh-us-u-sd-cn",
      "yue-hk",
      "zha-cn",
      "en-sg",
      "sr-rs",
    )
  ) is none
}

test "a dialect has each subtag of the wish" {
  expect is_dialect_of("zh-hant-tw", each("zh", "zh_tw", "zh-hant"))
  expect not is_dialect_of(each("pt", "pt-pt", "br-pt"), "pt-br")
}

test "a tag ranks by the first wish that it meets" {
  wishes: List<Text> = ["cy", "en-gb", "en"]
  expect (language_rank(wishes, "en-us"), dialect_rank(wishes, "en-us")) == (1, 2)
  expect (language_rank(wishes, "fr"), dialect_rank(wishes, "fr")) == (3, 3)
  expect accepts(wishes, "en-us") and not accepts(wishes, "fr") and accepts([], "fr")
}

test "scripts and regions in standard form match whatever their case was" {
  expect is_same(standard("zh-hant"), standard("zh-Hant-TW"))
  expect not is_same(standard("zh-CMN-Hans"), standard("zh_cmn_hant"))
  expect likely_script(standard(each("ZH_hk", "zh-TW", "zh-HANT-CN"))) == "hant"
  expect is_dialect_of(standard("zh-Hant-TW"), standard("zh_tw"))
}
