// A small caller, which shows what one film would play as on a given television.
#include <charconv>
#include <fstream>
#include <iostream>
#include <sstream>

#include "playable.hpp"

using playable::borrow;

namespace {

constexpr int max_choices = 2;
constexpr int max_ruled_out = 3;

// The library answers with positions, so the server keeps its own details in matching lists.
const char *const picture_names[] = {"4K", "HD", "720p", "360p"};
const std::vector<playable_Picture> pictures = {
    {.codec = playable_PictureCodec_hevc, .width = 3840, .height = 2160, .frame_rate = 50,
     .bit_depth = 10, .range = playable_DynamicRange_hlg, .kbps = 20000},
    {.codec = playable_PictureCodec_h264, .width = 1920, .height = 1080, .frame_rate = 25,
     .bit_depth = 8, .range = playable_DynamicRange_sdr, .kbps = 6000},
    {.codec = playable_PictureCodec_h264, .width = 1280, .height = 720, .frame_rate = 25,
     .bit_depth = 8, .range = playable_DynamicRange_sdr, .kbps = 3000},
    {.codec = playable_PictureCodec_h264, .width = 640, .height = 360, .frame_rate = 25,
     .bit_depth = 8, .range = playable_DynamicRange_sdr, .kbps = 800},
};

// Choices are made from the first two pictures. The rest are only for a ladder to step down to.
constexpr size_t pictures_for_choices = 2;

const char *const sound_names[] = {"surround", "stereo", "described stereo"};
const std::vector<playable_Sound> sounds = {
    {.codec = playable_SoundCodec_eac3, .channels = 6, .kbps = 384, .language = borrow("en"),
     .is_described = false},
    {.codec = playable_SoundCodec_aac, .channels = 2, .kbps = 128, .language = borrow("en"),
     .is_described = false},
    {.codec = playable_SoundCodec_aac, .channels = 2, .kbps = 128, .language = borrow("en"),
     .is_described = true},
};

const char *const subtitle_names[] = {"English subtitles"};
const std::vector<playable_Subtitle> subtitles = {
    {.format = playable_SubtitleFormat_ttml, .kind = playable_SubtitleKind_dialogue,
     .language = borrow("en")},
};

std::string name(const std::string &shown, int64_t sound, playable_IntOrNone subtitle) {
  const std::string text = shown + ", " + sound_names[sound];
  return subtitle.is_some ? text + ", " + subtitle_names[subtitle.value] : text;
}

std::string name(const playable_Combination &tracks) {
  return name(picture_names[tracks.picture], tracks.sound, tracks.subtitle);
}

const char *wording(playable_Obstacle obstacle) {
  switch (obstacle) {
    case playable_Obstacle_does_not_play: return "it doesn't play";
    case playable_Obstacle_saves_no_bits: return "it saves no bits";
    case playable_Obstacle_missing_switch: return "a jump needs a switch that the set lacks";
    case playable_Obstacle_switching_fault: return "a jump triggers a switching fault";
  }
  throw std::logic_error("an obstacle has no wording");
}

void print_offers(const playable::Selection &selection) {
  if (selection.choices().empty()) std::cout << "Nothing plays.\n";
  for (const auto &choice : selection.choices()) std::cout << "plays      " << name(choice) << '\n';
}

void print_offers(const playable::LadderSelection &selection) {
  if (selection.ladders().empty()) std::cout << "Nothing plays.\n";
  for (const auto &ladder : selection.ladders()) {
    std::string rungs;
    for (int64_t rung : playable::items(ladder.rungs)) {
      rungs += std::string(rungs.empty() ? "" : " > ") + picture_names[rung];
    }
    std::cout << "ladder     " << name(rungs, ladder.sound, ladder.subtitle) << '\n';
    for (const auto &each : playable::items(ladder.left_off)) {
      std::cout << "             without " << picture_names[each.picture] << ": "
                << wording(each.obstacle) << '\n';
    }
  }
}

void print(const auto &selection) {
  if (!selection.is_model_listed()) std::cout << "The model is unknown.\n";
  if (!selection.is_software_known()) std::cout << "The software version is unknown.\n";
  print_offers(selection);
  for (const auto &better : selection.ruled_out()) {
    std::cout << "ruled out  " << name(better.combination) << '\n';
    for (const auto &reason : playable::items(better.reasons)) {
      std::cout << "             " << playable::explain(reason) << '\n';
    }
  }
  if (selection.has_more_ruled_out()) std::cout << "More were ruled out.\n";
}

std::string read_file(const std::string &path) {
  std::ifstream file(path);
  if (!file) throw std::runtime_error("can't open " + path);
  std::ostringstream text;
  text << file.rdbuf();
  return text.str();
}

std::optional<int64_t> read_number(std::string_view text) {
  int64_t number;
  const auto [end, error] = std::from_chars(text.data(), text.data() + text.size(), number);
  if (error != std::errc() || end != text.data() + text.size()) return std::nullopt;
  return number;
}

int usage() {
  std::cerr << "usage: pick CATALOG FAMILY MODEL SOFTWARE [subtitles] [auto-subtitles]"
               " [description] [sound-first] [ladders] [line=KBPS]\n";
  return 2;
}

}  // namespace

int main(int argc, char **argv) try {
  if (argc < 5) return usage();

  const std::vector<playable_Text> languages = {borrow("en-GB")};
  playable_Preferences wishes{};
  wishes.sound_languages = borrow(languages);
  bool wants_ladders = false;
  std::optional<int64_t> line_kbps;
  for (std::string_view word : std::span(argv + 5, argv + argc)) {
    if (word == "subtitles") wishes.subtitles = playable_Need_required;
    else if (word == "auto-subtitles") wishes.auto_subtitles = true;
    else if (word == "description") wishes.description = playable_Need_required;
    else if (word == "sound-first") wishes.priority = playable_Priority_sound;
    else if (word == "ladders") wants_ladders = true;
    else if (word.starts_with("line=")) {
      line_kbps = read_number(word.substr(5));
      if (!line_kbps) return usage();
    } else return usage();
  }

  const playable::Catalog catalog(read_file(argv[1]));
  const playable_Device device = {
      .family = borrow(argv[2]), .model = borrow(argv[3]), .software = borrow(argv[4])};
  std::vector<playable_Picture> offered = pictures;
  if (!wants_ladders) offered.resize(pictures_for_choices);
  const playable_Title title = {
      .pictures = borrow(offered), .sounds = borrow(sounds), .subtitles = borrow(subtitles)};
  if (wants_ladders) {
    print(catalog.choose_ladders(device, title, wishes, max_choices, max_ruled_out, line_kbps));
  } else {
    print(catalog.choose(device, title, wishes, max_choices, max_ruled_out, line_kbps));
  }
} catch (const std::exception &error) {
  std::cerr << "pick: " << error.what() << '\n';
  return 1;
}
