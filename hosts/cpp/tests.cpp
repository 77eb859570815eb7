// Tests what only C++ can show: that values cross intact, and that memory, errors and threads
// behave. It runs in the package's folder.
#include <algorithm>
#include <cstdlib>
#include <fstream>
#include <iostream>
#include <memory_resource>
#include <sstream>
#include <thread>

#include "playable.hpp"

using playable::borrow;

#define EXPECT(condition) expect(condition, #condition, __LINE__)

namespace {

void expect(bool is_true, const char *what, int line) {
  if (is_true) return;
  std::cerr << "tests.cpp:" << line << ": failed: " << what << '\n';
  std::abort();
}

// Returns the message of the Error that the call throws.
template <class Error, class Call>
std::string thrown(Call call) {
  try {
    call();
  } catch (const Error &error) {
    return error.what();
  }
  return "";
}

playable::Catalog example() {
  std::ostringstream text;
  text << std::ifstream("examples/catalog.json").rdbuf();
  return playable::Catalog(text.str());
}

playable_Device aurora(const char *model, const char *software) {
  return {.family = borrow("aurora"), .model = borrow(model), .software = borrow(software)};
}

struct Film {
  std::vector<playable_Picture> pictures = {
      {.codec = playable_PictureCodec_hevc, .width = 3840, .height = 2160, .frame_rate = 50,
       .bit_depth = 10, .range = playable_DynamicRange_hlg, .kbps = 20000},
      {.codec = playable_PictureCodec_h264, .width = 1920, .height = 1080, .frame_rate = 25,
       .bit_depth = 8, .range = playable_DynamicRange_sdr, .kbps = 6000}};
  std::vector<playable_Sound> sounds = {{.codec = playable_SoundCodec_eac3, .channels = 6,
                                         .kbps = 384, .language = borrow("en"),
                                         .is_described = false}};
  std::vector<playable_Subtitle> subtitles = {{.format = playable_SubtitleFormat_ttml,
                                               .kind = playable_SubtitleKind_captions,
                                               .language = borrow("en")}};

  playable_Title title() const { return {borrow(pictures), borrow(sounds), borrow(subtitles)}; }
};

playable_Preferences with_subtitles() {
  playable_Preferences wishes{};
  wishes.subtitles = playable_Need_required;
  return wishes;
}

void an_answer_outlives_its_catalog_and_arguments() {
  const auto selection = example().choose(aurora("A50", "3.9"), Film().title(), with_subtitles(), 5);
  EXPECT(selection.is_model_listed() && selection.is_software_known());
  EXPECT(selection.choices().size() == 1 && selection.lacks().empty());

  const auto &choice = selection.choices()[0];
  EXPECT(choice.picture == 1 && choice.sound == 0);
  EXPECT(choice.subtitle.is_some && choice.subtitle.value == 0);

  EXPECT(selection.ruled_out().size() == 1);
  const auto reasons = playable::items(selection.ruled_out()[0].reasons);
  EXPECT(reasons.size() == 2 && reasons[0].kind == playable_Reason_over_budget);
  EXPECT(playable::view(reasons[0].over_budget.budget) == "decoder");
  EXPECT(reasons[0].over_budget.cost == 110 && reasons[0].over_budget.limit == 100);
  EXPECT(playable::explain(reasons[1]) == "known fault: subtitles freeze a 4K picture");
}

void ladders_outlive_their_catalog_and_arguments() {
  const auto ask = [](const char *software, auto... rest) {
    return example().choose_ladders(aurora("A90", software), Film().title(), with_subtitles(), rest...);
  };
  const auto fixed = ask("3.10", 5);
  EXPECT(fixed.is_model_listed() && fixed.is_software_known());
  EXPECT(fixed.ladders().size() == 1 && fixed.ruled_out().empty() && fixed.lacks().empty());

  const auto &ladder = fixed.ladders()[0];
  EXPECT(ladder.sound == 0 && ladder.subtitle.is_some && ladder.subtitle.value == 0);
  EXPECT(std::ranges::equal(playable::items(ladder.rungs), std::vector{0, 1}));

  const auto faulty = ask("3.1", 5);
  const auto left_off = playable::items(faulty.ladders()[0].left_off);
  EXPECT(faulty.ladders().size() == 2 && left_off.size() == 1 && left_off[0].picture == 1);
  EXPECT(left_off[0].obstacle == playable_Obstacle_switching_fault);

  const auto slow = ask("3.10", 5, 1, 6383);
  EXPECT(slow.ladders().empty() && slow.ruled_out().size() == 1 && slow.has_more_ruled_out());

  const auto unknown = ask("beta", 5);
  EXPECT(unknown.is_model_listed() && !unknown.is_software_known());

  EXPECT(thrown<playable::Stopped>([&] { ask("4", 0); }) != "");
  EXPECT(thrown<playable::Stopped>([&] { ask("4", 1, -1); }) != "");
  EXPECT(thrown<playable::Stopped>([&] { ask("4", 1, 1, 0); }) != "");
  EXPECT(thrown<playable::UnknownFamily>([] {
           example().choose_ladders({borrow("x"), {}, {}}, {}, {}, 1);
         }) == "the catalog has no family named x");
}

template <class Owner>
constexpr bool lends_ladders = requires { std::declval<Owner>().ladders(); };
static_assert(lends_ladders<playable::LadderSelection &> && !lends_ladders<playable::LadderSelection>);

template <class Owner>
constexpr bool lends_choices = requires { std::declval<Owner>().choices(); };
static_assert(lends_choices<playable::Selection &> && !lends_choices<playable::Selection>);

template <class Owner>
constexpr bool lends_ruled_out = requires { std::declval<Owner>().ruled_out(); };
template <class Owner>
constexpr bool lends_lacks = requires { std::declval<Owner>().lacks(); };
template <class Owner>
constexpr bool lends_only_if_named = lends_ruled_out<Owner &> && !lends_ruled_out<Owner> &&
                                     lends_lacks<Owner &> && !lends_lacks<Owner>;
static_assert(lends_only_if_named<playable::Selection>);
static_assert(lends_only_if_named<playable::LadderSelection>);

// `borrow({item, item})` would point into a vector that's freed at the end of the statement.
template <class Item>
constexpr bool borrows_braces = requires(Item item) { borrow({item, item}); };
static_assert(!borrows_braces<playable_Text> && !borrows_braces<playable_Picture> &&
              !borrows_braces<playable_Sound> && !borrows_braces<playable_Subtitle>);

template <class Owner>
constexpr bool borrows = requires { borrow(std::declval<Owner>()); };
static_assert(borrows<decltype("3.9")> && borrows<const char *> && borrows<char *> &&
              borrows<std::string_view>);

template <class Owner>
constexpr bool borrows_somehow = borrows<Owner> || requires { borrow({std::declval<Owner>()}); } ||
                                 requires { borrow({{std::declval<Owner>()}}); };

// A server's own kind of string.
struct Header : std::vector<char> {
  operator std::string_view() const { return {data(), size()}; }
};

// A temporary can be const, as `is_set ? const_string : "en"` is.
template <class Owner>
constexpr bool borrows_only_if_named = borrows<Owner &> && borrows<const Owner &> &&
                                       !borrows_somehow<Owner> && !borrows_somehow<const Owner>;
static_assert(borrows_only_if_named<Header>);
static_assert(borrows_only_if_named<std::string>);
static_assert(borrows_only_if_named<std::pmr::string>);
static_assert(borrows_only_if_named<std::vector<playable_Text>>);
static_assert(borrows_only_if_named<std::vector<playable_Picture>>);
static_assert(borrows_only_if_named<std::vector<playable_Sound>>);
static_assert(borrows_only_if_named<std::vector<playable_Subtitle>>);

// A request's getter returns a new string, and braces don't make that last any longer.
template <class String>
constexpr bool borrows_a_field = requires(String (*field)(const char *)) { borrow({field("3.9")}); };
static_assert(!borrows_a_field<std::string> && !borrows_a_field<const std::string>);

void empty_structs_are_valid() {
  const auto selection = example().choose({borrow("basic"), {}, {}}, {}, {}, 1);
  EXPECT(!selection.is_model_listed() && !selection.is_software_known());
  EXPECT(selection.choices().empty() && selection.lacks().size() == 2);
  EXPECT(selection.lacks()[0] == playable_Lack_picture);
}

void the_ruled_out_list_can_be_limited() {
  const auto catalog = example();
  const auto ask = [&](auto... limit) {
    const auto selection = catalog.choose({borrow("basic"), {}, {}}, Film().title(), {}, 1, limit...);
    EXPECT(selection.choices().empty() && selection.lacks().empty());
    return std::pair<int, bool>(selection.ruled_out().size(), selection.has_more_ruled_out());
  };
  EXPECT(ask(0) == std::pair(0, true));
  EXPECT(ask(1) == std::pair(1, true));
  for (const auto &full : {ask(2), ask(INT64_MAX), ask(std::nullopt), ask()}) {
    EXPECT(full == std::pair(2, false));
  }
  EXPECT(thrown<playable::Stopped>([&] { ask(-1); }) != "");
}

void a_line_has_a_speed_above_zero() {
  const auto catalog = example();
  const auto ask = [&](int64_t line_kbps) {
    return catalog.choose(aurora("A90", "4"), Film().title(), {}, 1, std::nullopt, line_kbps);
  };
  const auto slow = ask(6384), fast = ask(INT64_MAX);
  EXPECT(slow.choices()[0].picture == 1 && fast.choices()[0].picture == 0);

  const auto reasons = playable::items(slow.ruled_out()[0].reasons);
  EXPECT(reasons.size() == 1 && reasons[0].kind == playable_Reason_over_line);
  EXPECT(reasons[0].over_line.needed_kbps == 20384 && reasons[0].over_line.line_kbps == 6384);
  EXPECT(playable::explain(reasons[0]) == "needs 20384 of the line's 6384 kbit/s");

  EXPECT(thrown<playable::Stopped>([&] { ask(1); }) == "");
  EXPECT(thrown<playable::Stopped>([&] { ask(0); }) != "");
  EXPECT(thrown<playable::Stopped>([&] { ask(-1); }) != "");
}

void subtitles_are_automatic_only_if_that_is_set() {
  const auto catalog = example();
  const std::vector<playable_Text> languages = {borrow("en-GB")};
  playable_Preferences wishes{};
  wishes.sound_languages = borrow(languages);
  const auto is_subtitled = [&](const char *language) {
    Film film;
    film.sounds[0].language = borrow(language);
    const auto selection = catalog.choose(aurora("A90", "4"), film.title(), wishes, 1);
    const auto found = catalog.choose_ladders(aurora("A90", "4"), film.title(), wishes, 1);
    EXPECT(found.ladders()[0].subtitle.is_some == selection.choices()[0].subtitle.is_some);
    return selection.choices()[0].subtitle.is_some;
  };
  EXPECT(!is_subtitled("ko") && !is_subtitled("en"));

  wishes.auto_subtitles = true;
  EXPECT(is_subtitled("ko") && !is_subtitled("en"));
}

void a_bad_catalog_throws() {
  const auto complaint = [](std::string_view json) {
    return thrown<playable::CatalogError>([&] { playable::Catalog catalog(json); });
  };
  EXPECT(complaint(R"({"families": [{"name": "a"}, {"name": "a"}]})") ==
         "family \"a\" is listed twice");
  EXPECT(complaint("") != "");
  EXPECT(complaint(R"({"families": )" + std::string(1'000'000, '[')) != "");
}

void a_bad_argument_throws_and_spares_the_catalog() {
  const auto catalog = example();
  const auto is_stopped = [&](const playable_Device &device, const Film &film, int64_t count) {
    return thrown<playable::Stopped>([&] { catalog.choose(device, film.title(), {}, count); }) != "";
  };

  Film no_width, bad_codec;
  no_width.pictures[1].width = 0;
  bad_codec.sounds[0].codec = 200;
  EXPECT(is_stopped(aurora("A50", "4"), no_width, 1));
  EXPECT(is_stopped(aurora("A50", "4"), bad_codec, 1));
  EXPECT(is_stopped(aurora("A\xff", "4"), Film(), 1));
  EXPECT(is_stopped(aurora("A50", "4"), Film(), 0));
  EXPECT(thrown<playable::UnknownFamily>([&] { catalog.choose({borrow("x"), {}, {}}, {}, {}, 1); }) ==
         "the catalog has no family named x");

  const auto selection = catalog.choose(aurora("A90", "4"), Film().title(), {}, 1);
  EXPECT(selection.choices().size() == 1);
}

// A field that the server forgot to fill in would slip under every limit.
void every_zero_measurement_throws() {
  const auto catalog = example();
  Film film;
  auto &picture = film.pictures[1];
  auto &sound = film.sounds[0];
  const auto choose = [&] { catalog.choose(aurora("A50", "4"), film.title(), {}, 1); };
  for (uint32_t *field : {&picture.width, &picture.height, &picture.frame_rate, &picture.bit_depth,
                          &picture.kbps, &sound.channels, &sound.kbps}) {
    *field = 0;
    EXPECT(thrown<playable::Stopped>(choose) != "");
    *field = 1;
    EXPECT(thrown<playable::Stopped>(choose) == "");
  }
}

void a_catalog_can_be_replaced() {
  playable::Catalog catalog(R"({"families": []})");
  catalog = example();
  const auto selection = catalog.choose(aurora("A90", "4"), Film().title(), {}, 1);
  EXPECT(selection.choices().size() == 1);
}

// Whether the method refuses an object whose memory has gone to another, by either kind of move.
template <class Owner, class Method>
bool refuses_after_a_move(Owner first, Method method) {
  const auto refuses = [&](const Owner &owner) {
    return thrown<std::logic_error>([&] { method(owner); }) != "";
  };
  Owner second = std::move(first);
  if (!refuses(first) || refuses(second)) return false;
  first = std::move(second);
  return refuses(second) && !refuses(first);
}

// Tries the methods that both kinds of selection have, each on a new answer from `ask`.
void expect_no_details_after_a_move(auto ask) {
  EXPECT(refuses_after_a_move(ask(), [](auto &answer) { answer.ruled_out(); }));
  EXPECT(refuses_after_a_move(ask(), [](auto &answer) { answer.lacks(); }));
  EXPECT(refuses_after_a_move(ask(), [](auto &answer) { answer.has_more_ruled_out(); }));
  EXPECT(refuses_after_a_move(ask(), [](auto &answer) { answer.is_model_listed(); }));
  EXPECT(refuses_after_a_move(ask(), [](auto &answer) { answer.is_software_known(); }));
}

void nothing_answers_after_a_move() {
  const auto ask = [](const auto &catalog) { return catalog.choose(aurora("A90", "4"), {}, {}, 1); };
  EXPECT(refuses_after_a_move(example(), ask));
  EXPECT(refuses_after_a_move(ask(example()), [](auto &answer) { answer.choices(); }));
  expect_no_details_after_a_move([&] { return ask(example()); });

  const auto ask_for_ladders = [] { return example().choose_ladders(aurora("A90", "4"), {}, {}, 1); };
  EXPECT(refuses_after_a_move(ask_for_ladders(), [](auto &answer) { answer.ladders(); }));
  expect_no_details_after_a_move(ask_for_ladders);
}

// Some of the calls stop, and that mustn't disturb the others.
void threads_share_a_catalog() {
  const auto catalog = example();
  const Film film;
  std::vector<std::jthread> threads;
  for (int thread = 0; thread < 8; thread++) {
    threads.emplace_back([&, thread] {
      for (int call = 0; call < 2000; call++) {
        const bool is_faulty = (thread + call) % 2 == 0;
        const auto device = aurora("A90", is_faulty ? "3.9" : "3.10");
        const auto selection = catalog.choose(device, film.title(), with_subtitles(), 1);
        EXPECT(selection.choices().size() == 1);
        EXPECT(selection.choices()[0].picture == (is_faulty ? 1 : 0));
        EXPECT(selection.ruled_out().size() == (is_faulty ? 1u : 0u));
        const auto found = catalog.choose_ladders(device, film.title(), with_subtitles(), 1);
        EXPECT(found.ladders()[0].rungs.size == (is_faulty ? 1u : 2u));
        if (call % 10 != 0) continue;
        EXPECT(thrown<playable::Stopped>([&] { catalog.choose(device, {}, {}, 0); }) != "");
      }
    });
  }
}

}  // namespace

int main() {
  an_answer_outlives_its_catalog_and_arguments();
  ladders_outlive_their_catalog_and_arguments();
  empty_structs_are_valid();
  the_ruled_out_list_can_be_limited();
  a_line_has_a_speed_above_zero();
  subtitles_are_automatic_only_if_that_is_set();
  a_bad_catalog_throws();
  a_bad_argument_throws_and_spares_the_catalog();
  every_zero_measurement_throws();
  a_catalog_can_be_replaced();
  nothing_answers_after_a_move();
  threads_share_a_catalog();
}
