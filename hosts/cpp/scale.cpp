// Runs a portal-sized catalog and a very large title through the library, and prints how long each
// call takes. All 900 models are in one family, which is the worst case for an unknown model.
#include <algorithm>
#include <chrono>
#include <cstdio>
#include <cstdlib>

#include "playable.hpp"

using playable::borrow;

namespace {

constexpr int model_count = 900;

// Each model has a fault of its own, in subtitles over a picture that's at least this wide. With a
// `faulty_switch`, it's a switching fault.
std::string catalog_json(int faulty_width, const std::string &faulty_switch = "") {
  const std::string switches =
      faulty_switch.empty() ? "" : R"(, "switches": [")" + faulty_switch + R"("])";
  std::string json = R"({
    "budgets": [{"name": "decoder",
                 "pictures": [{"points": 30}, {"when": {"width": {"min": 1921}}, "points": 50}],
                 "sounds": [{"when": {"channels": {"min": 3}}, "points": 30}]}],
    "families": [{"name": "all", "limits": {"decoder": 100},
      "abilities": {
        "pictures": [{"codec": "hevc", "max_width": 3840, "max_height": 2160, "max_frame_rate": 60}],
        "sounds": [{"codec": "aac", "max_channels": 6}], "subtitles": ["ttml"],
        "switches": ["size"]},
      "models": [)";
  for (int model = 0; model < model_count; model++) {
    const std::string name = std::to_string(model);
    json += (model ? ", " : "") + (R"({"name": "M)" + name) + R"(", "faults": [{"name": "fault )" +
            name + R"(", "since": ")" + std::to_string(model % 30) + R"(.1", "fixed_in": ")" +
            std::to_string(model % 30) + R"(.5", "picture": {"width": {"min": )" +
            std::to_string(faulty_width) + R"(}}, "subtitle": {})" + switches + "}]}";
  }
  return json + "]}]}";
}

// English is far from the first, so the English viewers below have to find it.
const std::vector<playable_Text> languages = {
    borrow("bg"), borrow("cs"), borrow("da"), borrow("de"), borrow("el"), borrow("es"), borrow("fi"),
    borrow("fr"), borrow("hu"), borrow("it"), borrow("ja"), borrow("nl"), borrow("pl"), borrow("en"),
    borrow("pt"), borrow("ro"), borrow("sv"), borrow("th"), borrow("tr"), borrow("uk")};

// 24 pictures, 60 sounds and 40 subtitles, in those 20 languages.
struct LargeTitle {
  std::vector<playable_Picture> pictures;
  std::vector<playable_Sound> sounds;
  std::vector<playable_Subtitle> subtitles;

  LargeTitle() {
    for (uint32_t step = 1; step <= 24; step++) {
      pictures.push_back({.codec = playable_PictureCodec_hevc, .width = 160 * step,
                          .height = 90 * step, .frame_rate = 25, .bit_depth = 8,
                          .range = playable_DynamicRange_sdr, .kbps = 500 * step});
    }
    for (const auto &language : languages) {
      sounds.push_back({playable_SoundCodec_aac, 6, 384, language, false});
      sounds.push_back({playable_SoundCodec_aac, 2, 128, language, false});
      sounds.push_back({playable_SoundCodec_aac, 2, 128, language, true});
      for (playable_SubtitleKind kind : {playable_SubtitleKind_dialogue, playable_SubtitleKind_captions}) {
        subtitles.push_back({playable_SubtitleFormat_ttml, kind, language});
      }
    }
  }

  playable_Title title() const { return {borrow(pictures), borrow(sounds), borrow(subtitles)}; }
};

void expect(bool is_true, const char *what) {
  if (is_true) return;
  std::fprintf(stderr, "scale: expected %s\n", what);
  std::exit(1);
}

// Whether a call fits in 32 MB. It's made through the C interface, whose heaps can be capped.
template <class Call>
bool fits(const std::string &json, Call call) {
  playable_Heap catalog_heap{}, call_heap{};
  call_heap.limit = 32 << 20;
  playable_CatalogOrCatalogError catalog;
  expect(playable_try_compile(&catalog_heap, {json.data(), json.size()}, &catalog) ==
                 playable_RETURNED && catalog.kind == playable_CatalogOrCatalogError_ok,
         "a catalog");
  const bool is_answered = call(&call_heap, &catalog.ok);
  playable_free_heap(&call_heap);
  playable_free_heap(&catalog_heap);
  return is_answered;
}

// Whether a call for 5 choices fits, and so does one for 3 ladders.
bool is_small(const std::string &json, const playable_Device &device, const playable_Title &title,
              const playable_Preferences &wishes, playable_IntOrNone limit) {
  return fits(json, [&](playable_Heap *heap, const playable_Catalog *catalog) {
    playable_SelectionOrUnknownFamily result;
    return playable_try_choose(heap, catalog, &device, &title, &wishes, 5, limit, &result) ==
               playable_RETURNED && result.kind == playable_SelectionOrUnknownFamily_ok;
  }) && fits(json, [&](playable_Heap *heap, const playable_Catalog *catalog) {
    playable_LadderSelectionOrUnknownFamily result;
    return playable_try_choose_ladders(heap, catalog, &device, &title, &wishes, 3, limit, {}, &result) ==
               playable_RETURNED && result.kind == playable_LadderSelectionOrUnknownFamily_ok;
  });
}

template <class Call>
void time_calls(const char *name, int calls, Call call) {
  const auto start = std::chrono::steady_clock::now();
  for (int done = 0; done < calls; done++) call();
  const std::chrono::duration<double, std::milli> spent = std::chrono::steady_clock::now() - start;
  std::printf("%9.3f ms  %s\n", spent.count() / calls, name);
}

const playable_Device listed = {borrow("all"), borrow("M7"), borrow("7.2")};
const playable_Device unknown_model = {borrow("all"), borrow("new"), borrow("7.2")};
const playable_Device unknown_both = {borrow("all"), borrow("new"), borrow("")};

playable_Preferences viewer(playable_TextList sound_languages, playable_Need subtitles) {
  playable_Preferences wishes{};
  wishes.sound_languages = sound_languages;
  wishes.subtitles = subtitles;
  return wishes;
}

const std::vector<playable_Text> english = {borrow("en")};
const std::vector<playable_Text> header = {borrow("*"), borrow(" ENG;q=0.9")};
const std::vector<playable_Text> korean = {borrow("ko")};

const playable_Preferences plain = viewer(borrow(english), playable_Need_off);
const playable_Preferences reader = viewer(borrow(english), playable_Need_required);
const playable_Preferences requester = viewer(borrow(header), playable_Need_required);
const playable_Preferences any_language = viewer({}, playable_Need_required);

// This viewer reads all of the title's languages, and follows none of them.
const playable_Preferences automatic = [] {
  playable_Preferences wishes = viewer(borrow(korean), playable_Need_off);
  wishes.subtitle_languages = borrow(languages);
  wishes.auto_subtitles = true;
  return wishes;
}();

void time_compiling() {
  const std::string json = catalog_json(1281);
  time_calls("compiling the catalog", 5, [&] { playable::Catalog compiled(json); });
}

void time_choices(const LargeTitle &large) {
  const playable::Catalog catalog(catalog_json(1281));
  const auto run = [&](const char *name, int calls, const playable_Device &device,
                       const playable_Preferences &wishes, int64_t count, uint32_t best_width) {
    time_calls(name, calls, [&] {
      const auto selection = catalog.choose(device, large.title(), wishes, count);
      if (!selection.choices().empty() &&
          large.pictures[selection.choices()[0].picture].width == best_width) return;
      std::fprintf(stderr, "%s: the best choice isn't %u wide\n", name, best_width);
      std::exit(1);
    });
  };

  run("a listed model", 100, listed, plain, 5, 3840);
  run("a listed model, with subtitles", 100, listed, reader, 5, 1280);
  run("the same, with wishes from a request", 100, listed, requester, 5, 1280);
  run("an unknown model, with subtitles", 100, unknown_model, reader, 5, 1280);
  run("an unknown model and software, with subtitles", 20, unknown_both, reader, 5, 1280);
  run("subtitles in any language", 5, listed, any_language, 5, 1280);
  run("automatic subtitles in 20 languages", 5, listed, automatic, 5, 1280);
  run("all 57,600 combinations", 2, listed, any_language, INT64_MAX, 1280);
  run("all of them, for an unknown model", 1, unknown_model, any_language, INT64_MAX, 1280);
}

// The README's worst case, in which each combination triggers every fault.
void time_the_worst_case(const LargeTitle &large) {
  const playable::Catalog hopeless(catalog_json(1));
  time_calls("nothing plays, with a limit of 10", 1, [&] {
    const auto selection = hopeless.choose(unknown_both, large.title(), any_language, 5, 10);
    expect(selection.choices().empty() && selection.lacks().empty(), "no choices and no lacks");
    expect(selection.ruled_out().size() == 10 && selection.has_more_ruled_out(), "10 of more");
    for (const auto &each : selection.ruled_out()) {
      const auto reasons = playable::items(each.reasons);
      expect(std::ranges::count(reasons, playable_Reason_fault, &playable_Reason::kind) == model_count,
             "every fault among the reasons");
    }
  });
}

void time_ladders(const LargeTitle &large) {
  const auto climb = [&](const char *name, const std::string &json, const playable_Device &device,
                         const playable_Preferences &wishes, size_t ladders, size_t first_rungs) {
    const playable::Catalog compiled(json);
    time_calls(name, 5, [&] {
      const auto found = compiled.choose_ladders(device, large.title(), wishes, 3, 10);
      expect(found.ladders().size() == ladders, name);
      expect(ladders == 0 || found.ladders()[0].rungs.size == first_rungs, name);
    });
    expect(is_small(json, device, large.title(), wishes, {.is_some = true, .value = 10}), name);
  };

  const std::string usual = catalog_json(1281), other_switch = catalog_json(1, "codec");
  climb("3 ladders, for a listed model", usual, listed, plain, 3, 24);
  climb("3 ladders, for an unknown model and software", usual, unknown_both, reader, 3, 8);
  climb("3 ladders, with 900 faults in a switch that they need", catalog_json(1281, "size"),
        unknown_both, reader, 3, 1);
  climb("3 ladders, with 900 faults in another switch", other_switch, unknown_both, reader, 3, 24);
  climb("the same, with subtitles in any language", other_switch, unknown_both, any_language, 3, 24);
  climb("the same, with automatic subtitles", other_switch, unknown_both, automatic, 3, 24);
  climb("no ladders, since nothing plays", catalog_json(1), unknown_both, any_language, 0, 0);
}

// A reason that isn't in the answer takes no memory, even for a while.
void unlisted_reasons_take_no_memory(const LargeTitle &large) {
  expect(is_small(catalog_json(1), unknown_both, large.title(), any_language,
                  {.is_some = true, .value = 10}),
         "no memory for reasons past the limit");

  // The tall picture is the only choice, and 2,000 faulty ones rank below it.
  LargeTitle lopsided;
  lopsided.pictures.assign(2001, large.pictures[1]);
  lopsided.pictures[0].width = 160;
  lopsided.pictures[0].height = 2160;
  lopsided.sounds.resize(1);
  lopsided.subtitles.resize(1);
  expect(is_small(catalog_json(161), unknown_both, lopsided.title(), any_language, {}),
         "no memory for reasons below the last choice");
}

}  // namespace

int main() {
  const LargeTitle large;
  time_compiling();
  time_choices(large);
  time_the_worst_case(large);
  time_ladders(large);
  unlisted_reasons_take_no_memory(large);
}
