import json
import ./samples { english, hd, stereo, surround, uhd }

test "an empty filter matches every track" (picture: Picture, sound: Sound, subtitle: Subtitle) {
  expect PictureFilter {}.matches(picture)
  expect SoundFilter {}.matches(sound)
  expect SubtitleFilter {}.matches(subtitle)
}

test "each condition on a picture counts, with both its ends" {
  filter = json.decode_strict<PictureFilter>(
    each(
      `{"codecs": ["av1", "hevc"]}`,
      `{"ranges": ["hlg"]}`,
      `{"width": {"min": 3840, "max": 3840}}`,
      `{"height": {"min": 2160, "max": 2160}}`,
      `{"frame_rate": {"min": 50, "max": 50}}`,
      `{"bit_depth": {"min": 10, "max": 10}}`,
      `{"kbps": {"min": 20000, "max": 20000}}`,
    )
  )
  expect filter.matches(uhd) and not filter.matches(hd)
}

test "each condition on a sound counts" {
  filter = json.decode_strict<SoundFilter>(
    each(`{"codecs": ["aac"]}`, `{"channels": {"max": 2}}`, `{"kbps": {"max": 128}}`)
  )
  expect filter.matches(stereo) and not filter.matches(surround)
}

expect SubtitleFilter { formats: [:ttml] }.matches(english)
expect not SubtitleFilter { formats: [:srt] }.matches(english)

test "bounds that nothing could meet are refused" {
  expect json.decode_strict<SoundFilter>(`{"channels": {"min": 6, "max": 2}}`) fails json.Error {
    ..,
  }
}
