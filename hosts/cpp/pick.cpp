// A small caller, which shows what one film would play as on a given television.
#include <fstream>
#include <iostream>
#include <sstream>

#include "playable.hpp"

using playable::borrow;

namespace {

constexpr int max_choices = 2;
constexpr int max_ruled_out = 3;

// The library answers with positions, so the server keeps its own details in matching lists.
const char *const picture_names[] = {"4K", "HD"};
const std::vector<playable_Picture> pictures = {
    {.codec = playable_PictureCodec_hevc, .width = 3840, .height = 2160, .frame_rate = 50,
     .bit_depth = 10, .range = playable_DynamicRange_hlg, .kbps = 20000},
    {.codec = playable_PictureCodec_h264, .width = 1920, .height = 1080, .frame_rate = 25,
     .bit_depth = 8, .range = playable_DynamicRange_sdr, .kbps = 6000},
};

const char *const sound_names[] = {"surround", "stereo", "described stereo"};
const std::vector<playable_Sound> sounds = {
    {.codec = playable_SoundCodec_eac3, .channels = 6, .kbps = 384, .language = borrow("en"),
     .is_described = false},
    {.codec = playable_SoundCodec_aac, .channels = 2, .kbps = 128, .language = borrow("en"),
     .is_described = false},
    {.codec = playable_SoundCodec_aac, .channels = 2, .kbps = 128, .language = borrow("en"),
     .is_described = true},
};

const char *const subtitle_names[] = {"English subtitles"};
const std::vector<playable_Subtitle> subtitles = {
    {.format = playable_SubtitleFormat_ttml, .kind = playable_SubtitleKind_dialogue,
     .language = borrow("en")},
};

std::string name(const playable_Combination &tracks) {
  std::string text = std::string(picture_names[tracks.picture]) + ", " + sound_names[tracks.sound];
  return tracks.subtitle.is_some ? text + ", " + subtitle_names[tracks.subtitle.value] : text;
}

void print(const playable::Selection &selection) {
  if (!selection.is_model_listed()) std::cout << "The model is unknown.\n";
  if (!selection.is_software_known()) std::cout << "The software version is unknown.\n";
  if (selection.choices().empty()) std::cout << "Nothing plays.\n";
  for (const auto &choice : selection.choices()) std::cout << "plays      " << name(choice) << '\n';
  for (const auto &better : selection.ruled_out()) {
    std::cout << "ruled out  " << name(better.combination) << '\n';
    for (const auto &reason : playable::items(better.reasons)) {
      std::cout << "             " << playable::explain(reason) << '\n';
    }
  }
  if (selection.has_more_ruled_out()) std::cout << "More were ruled out.\n";
}

std::string read_file(const std::string &path) {
  std::ifstream file(path);
  if (!file) throw std::runtime_error("can't open " + path);
  std::ostringstream text;
  text << file.rdbuf();
  return text.str();
}

int usage() {
  std::cerr << "usage: pick CATALOG FAMILY MODEL SOFTWARE [subtitles] [description] [sound-first]\n";
  return 2;
}

}  // namespace

int main(int argc, char **argv) try {
  if (argc < 5) return usage();

  const std::vector<playable_Text> languages = {borrow("en-GB")};
  playable_Preferences wishes{};
  wishes.sound_languages = borrow(languages);
  for (std::string_view word : std::span(argv + 5, argv + argc)) {
    if (word == "subtitles") wishes.subtitles = playable_Need_required;
    else if (word == "description") wishes.description = playable_Need_required;
    else if (word == "sound-first") wishes.priority = playable_Priority_sound;
    else return usage();
  }

  const playable::Catalog catalog(read_file(argv[1]));
  const playable_Device device = {
      .family = borrow(argv[2]), .model = borrow(argv[3]), .software = borrow(argv[4])};
  const playable_Title title = {
      .pictures = borrow(pictures), .sounds = borrow(sounds), .subtitles = borrow(subtitles)};
  print(catalog.choose(device, title, wishes, max_choices, max_ruled_out));
} catch (const std::exception &error) {
  std::cerr << "pick: " << error.what() << '\n';
  return 1;
}
