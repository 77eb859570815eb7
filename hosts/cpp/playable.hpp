// A C++20 layer over the generated playable.h, which has the structs and their documentation. This
// frees what the library returns, and turns its failures into exceptions.
#pragma once

#include <concepts>
#include <initializer_list>
#include <memory>
#include <new>
#include <optional>
#include <ranges>
#include <span>
#include <stdexcept>
#include <string>
#include <string_view>
#include <vector>

#include "playable.h"

namespace playable {

// The catalog has a mistake, which the message describes.
struct CatalogError : std::runtime_error {
  using std::runtime_error::runtime_error;
};

// The catalog doesn't have the device's family.
struct UnknownFamily : std::runtime_error {
  using std::runtime_error::runtime_error;
};

// The library stopped the call, as it does for a zero measurement or text that isn't UTF-8. The
// catalog can still be used.
struct Stopped : std::runtime_error {
  using std::runtime_error::runtime_error;
};

// playable.h hides its types from other shared objects, so what's built on them is hidden too.
#pragma GCC visibility push(hidden)

// These lend the caller's data to the library. Like a string_view, what they return mustn't outlive
// that data. The library only reads it, despite the casts.
inline playable_Text borrow(const char *text) { return {text, std::string_view(text).size(), 0}; }
inline playable_Text borrow(std::string_view text) { return {text.data(), text.size(), 0}; }
inline playable_TextList borrow(const std::vector<playable_Text> &items) {
  return {const_cast<playable_Text *>(items.data()), items.size(), 0};
}
inline playable_PictureList borrow(const std::vector<playable_Picture> &items) {
  return {const_cast<playable_Picture *>(items.data()), items.size(), 0};
}
inline playable_SoundList borrow(const std::vector<playable_Sound> &items) {
  return {const_cast<playable_Sound *>(items.data()), items.size(), 0};
}
inline playable_SubtitleList borrow(const std::vector<playable_Subtitle> &items) {
  return {const_cast<playable_Subtitle *>(items.data()), items.size(), 0};
}

// A temporary would be freed before the library read it. What's in braces has no type for the first
// template to deduce, so text in braces is refused too, and each list by name.
template <std::ranges::range Owner>
  requires(!std::ranges::borrowed_range<Owner>)
void borrow(Owner &&) = delete;
template <std::convertible_to<std::string_view> Text>
void borrow(std::initializer_list<Text>) = delete;
void borrow(const std::vector<playable_Text> &&) = delete;
void borrow(const std::vector<playable_Picture> &&) = delete;
void borrow(const std::vector<playable_Sound> &&) = delete;
void borrow(const std::vector<playable_Subtitle> &&) = delete;

// These read a text or a list that the library returned.
inline std::string_view view(const playable_Text &text) { return {text.data, text.size}; }
template <class List>
auto items(const List &list) {
  return std::span<const std::remove_pointer_t<decltype(list.data)>>(list.data, list.size);
}

namespace detail {

// The memory of one call's result. Each call has its own, so one that stops loses nothing else. A
// heap mustn't move once it's used, so it's kept behind a pointer.
struct FreeHeap {
  void operator()(playable_Heap *heap) const {
    playable_free_heap(heap);
    delete heap;
  }
};
using Heap = std::unique_ptr<playable_Heap, FreeHeap>;

// A result and the heap that it points into. The only way to the result checks for the heap, which a
// move takes away.
template <class Value>
class Owned {
 public:
  Owned(Heap heap, const Value &value) : heap_(std::move(heap)), value_(value) {}

  const Value *operator->() const { return get(); }
  const Value *get() const {
    if (!heap_) throw std::logic_error("a Catalog or a Selection was used after a move");
    return &value_;
  }

 private:
  Heap heap_;
  Value value_;
};

inline void check(playable_TryStatus status) {
  if (status == playable_OUT_OF_MEMORY) throw std::bad_alloc();
  if (status != playable_RETURNED) throw Stopped(playable_stopped());
}

inline playable_IntOrNone int_or_none(std::optional<int64_t> number) {
  return {.is_some = number.has_value(), .value = number.value_or(0)};
}

inline const playable_Selection &selection_in(const playable_Selection &value) { return value; }
inline const playable_Selection &selection_in(const playable_LadderSelection &value) {
  return value.selection;
}

// All that a Selection and a LadderSelection both have.
template <class Value>
class SelectionBase {
 public:
  std::span<const playable_RuledOut> ruled_out() const & { return items(selection().answer.ruled_out); }
  std::span<const playable_Lack> lacks() const & { return items(selection().answer.lacks); }
  bool has_more_ruled_out() const { return selection().answer.has_more_ruled_out; }
  bool is_model_listed() const { return selection().is_model_listed; }
  bool is_software_known() const { return selection().is_software_known; }

  // A loop over `catalog.choose(...).ruled_out()` would read freed memory, so it doesn't compile.
  void ruled_out() const && = delete;
  void lacks() const && = delete;

 protected:
  SelectionBase(Heap heap, const Value &value) : value_(std::move(heap), value) {}

  Owned<Value> value_;

 private:
  const playable_Selection &selection() const { return selection_in(*value_.get()); }
};

}  // namespace detail

// The answer for one viewer. It refers to neither the catalog nor the arguments, and its spans last
// as long as it does. Its other methods are in SelectionBase, above.
class Selection : public detail::SelectionBase<playable_Selection> {
 public:
  std::span<const playable_Combination> choices() const & { return items(value_->answer.choices); }
  void choices() const && = delete;

 private:
  friend class Catalog;
  Selection(detail::Heap heap, const playable_Selection &value)
      : SelectionBase(std::move(heap), value) {}
};

// An answer with ladders, which lasts as a Selection does. Their tops take the place of its choices.
class LadderSelection : public detail::SelectionBase<playable_LadderSelection> {
 public:
  std::span<const playable_Ladder> ladders() const & { return items(value_->ladders); }
  void ladders() const && = delete;

 private:
  friend class Catalog;
  LadderSelection(detail::Heap heap, const playable_LadderSelection &value)
      : SelectionBase(std::move(heap), value) {}
};

// A compiled catalog. Any number of threads may call it at once.
class Catalog {
 public:
  explicit Catalog(std::string_view json) : value_(compile(json)) {}

  // Returns up to `count` combinations that play on the device, and why better ones don't. It lists
  // at most `max_ruled_out` of those. With no limit, one answer can take gigabytes. What needs more
  // than `line_kbps`, the speed of the viewer's line, doesn't play.
  Selection choose(const playable_Device &device, const playable_Title &title,
                   const playable_Preferences &wishes, int64_t count,
                   std::optional<int64_t> max_ruled_out = std::nullopt,
                   std::optional<int64_t> line_kbps = std::nullopt) const {
    detail::Heap heap(new playable_Heap{});
    playable_SelectionOrUnknownFamily result;
    detail::check(playable_try_choose_on_line(heap.get(), value_.get(), &device, &title, &wishes,
                                              count, detail::int_or_none(max_ruled_out),
                                              detail::int_or_none(line_kbps), &result));
    if (result.kind == playable_SelectionOrUnknownFamily_failed) throw unknown(result.failed);
    return Selection(std::move(heap), result.ok);
  }

  // Returns up to `count` ladders that the device can switch through. The rest is as for `choose`.
  LadderSelection choose_ladders(const playable_Device &device, const playable_Title &title,
                                 const playable_Preferences &wishes, int64_t count,
                                 std::optional<int64_t> max_ruled_out = std::nullopt,
                                 std::optional<int64_t> line_kbps = std::nullopt) const {
    detail::Heap heap(new playable_Heap{});
    playable_LadderSelectionOrUnknownFamily result;
    detail::check(playable_try_choose_ladders(heap.get(), value_.get(), &device, &title, &wishes,
                                              count, detail::int_or_none(max_ruled_out),
                                              detail::int_or_none(line_kbps), &result));
    if (result.kind == playable_LadderSelectionOrUnknownFamily_failed) throw unknown(result.failed);
    return LadderSelection(std::move(heap), result.ok);
  }

 private:
  static UnknownFamily unknown(const playable_UnknownFamily &family) {
    return UnknownFamily("the catalog has no family named " + std::string(view(family.name)));
  }

  static detail::Owned<playable_Catalog> compile(std::string_view json) {
    detail::Heap heap(new playable_Heap{});
    playable_CatalogOrCatalogError result;
    detail::check(playable_try_compile(heap.get(), {json.data(), json.size()}, &result));
    if (result.kind == playable_CatalogOrCatalogError_failed) {
      throw CatalogError(std::string(view(result.failed.message)));
    }
    return {std::move(heap), result.ok};
  }

  detail::Owned<playable_Catalog> value_;
};

// Words a reason for a log or a support page.
inline std::string explain(const playable_Reason &reason) {
  detail::Heap heap(new playable_Heap{});
  playable_Text text;
  detail::check(playable_try_explain(heap.get(), &reason, &text));
  return std::string(view(text));
}

#pragma GCC visibility pop

}  // namespace playable
