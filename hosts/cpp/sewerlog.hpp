// The library's C interface, with C++20 ownership and exceptions. sewerlog.h documents the structs
// and what each call does. Every distance is in thousandths of the log's unit, so 1.5 m is 1500.
#pragma once

#include "sewerlog.h"

#include <optional>
#include <span>
#include <stdexcept>
#include <string>
#include <string_view>
#include <type_traits>
#include <utility>
#include <vector>

// The C structs are hidden, and a class may not be more visible than its fields.
#pragma GCC visibility push(hidden)

namespace sewerlog {

// The library's text has no zero byte after it.
inline std::string_view view(const sewerlog_Text &text) { return {text.data, text.size}; }
inline std::string_view view(const sewerlog_Str &text) { return {text.data, text.size}; }

namespace detail {

inline void drop(sewerlog_CodeList *value) { sewerlog_drop_CodeList(value); }
inline void drop(sewerlog_I16OrNoneList *value) { sewerlog_drop_I16OrNoneList(value); }
inline void drop(sewerlog_Pipe *value) { sewerlog_drop_Pipe(value); }
inline void drop(sewerlog_SectionList *value) { sewerlog_drop_SectionList(value); }
inline void drop(sewerlog_SourceList *value) { sewerlog_drop_SourceList(value); }
inline void drop(sewerlog_StretchList *value) { sewerlog_drop_StretchList(value); }
inline void drop(sewerlog_Survey *value) { sewerlog_drop_Survey(value); }
inline void drop(sewerlog_Text *value) { sewerlog_drop_Text(value); }

// Frees a value that the library made, unless it has been moved away.
template <class T> class Owned {
public:
  explicit Owned(T value) : value_(value) {}
  Owned(Owned &&other) noexcept : value_(std::exchange(other.value_, std::nullopt)) {}
  Owned &operator=(Owned other) noexcept {
    std::swap(value_, other.value_);
    return *this;
  }
  ~Owned() {
    if (value_) drop(&*value_);
  }

  const T *get() const { return &value_.value(); }
  const T *operator->() const { return get(); }

private:
  std::optional<T> value_;
};

// Calls the library, and throws if it runs out of memory, which would otherwise abort the process.
template <class Result, class... Parameters, class... Arguments>
Result call(Result (*function)(Parameters...), Arguments... arguments) {
  Result result;
  if (sewerlog_TRY(nullptr, result = function(arguments...)) != sewerlog_RETURNED) {
    throw std::runtime_error(sewerlog_stopped());
  }
  return result;
}

inline sewerlog_Bytes bytes_of(std::string_view text) {
  return {reinterpret_cast<const uint8_t *>(text.data()), text.size()};
}

inline std::string take_text(sewerlog_Text text) {
  Owned owner(text);
  return std::string(view(text));
}

template <class List> auto take_list(List list) {
  Owned owner(list);
  return std::vector(list.data, list.data + list.size);
}

// `call` takes a function that returns its result, but sewerlog_Survey_reversed writes its result
// through a pointer. This adapts it, so that reversing also throws if memory runs out.
inline sewerlog_Survey reversed(const sewerlog_Survey *survey) {
  sewerlog_Survey result;
  sewerlog_Survey_reversed(survey, &result);
  return result;
}

} // namespace detail

// Why a log, or a list of codes, was refused.
struct BadLog : std::runtime_error {
  explicit BadLog(const sewerlog_BadLog &bad)
      : runtime_error(detail::take_text(detail::call(sewerlog_BadLog_message, &bad))),
        line(bad.line), problem(bad.problem) {}

  int64_t line;
  sewerlog_Problem problem;
};

struct Refusal : std::runtime_error {
  explicit Refusal(sewerlog_Refusal why)
      : runtime_error(std::string(view(sewerlog_Refusal_message(why)))), reason(why) {}

  sewerlog_Refusal reason;
};

struct Pipe {
  std::string name, start_manhole, end_manhole;
  sewerlog_Decimal3 length;
  sewerlog_Unit unit;
};

// The county's list of codes. It never changes, so any number of threads may use one at once.
class CodeList {
public:
  // Throws BadLog.
  static CodeList parse(std::string_view list) {
    auto result = detail::call(sewerlog_parse_codes, detail::bytes_of(list));
    if (result.kind != sewerlog_CodeListOrBadLog_ok) throw BadLog(result.failed);
    return CodeList(result.ok);
  }

private:
  explicit CodeList(sewerlog_CodeList handle) : handle_(handle) {}
  friend class Survey;

  detail::Owned<sewerlog_CodeList> handle_;
};

struct Combined;

// A survey never changes, so any number of threads may use one at once.
class Survey {
public:
  // Throws BadLog.
  static Survey parse(std::string_view log) {
    return accepted(detail::call(sewerlog_parse, detail::bytes_of(log)));
  }

  // Also throws BadLog for a code that isn't listed. The survey has its own copy of the list.
  static Survey parse_with_codes(std::string_view log, const CodeList &codes) {
    return accepted(
        detail::call(sewerlog_parse_with_codes, detail::bytes_of(log), codes.handle_.get()));
  }

  Pipe pipe() const {
    detail::Owned pipe(detail::call(sewerlog_pipe_of, handle_.get()));
    return {std::string(view(pipe->name)), std::string(view(pipe->start_manhole)),
            std::string(view(pipe->end_manhole)), pipe->length, pipe->unit};
  }

  // These are lent, and last as long as the survey does.
  std::span<const sewerlog_Observation> observations() const & {
    auto slice = sewerlog_observations_of(handle_.get());
    return {slice.data, slice.size};
  }
  void observations() const && = delete;

  // One for each observation. With no list of codes, none has a grade.
  std::vector<sewerlog_I16OrNone> grades() const {
    return detail::take_list(detail::call(sewerlog_Survey_grades, handle_.get()));
  }

  std::vector<sewerlog_Stretch> unseen() const {
    return detail::take_list(detail::call(sewerlog_Survey_unseen, handle_.get()));
  }

  std::vector<sewerlog_Section> sections() const {
    return detail::take_list(detail::call(sewerlog_sections, handle_.get()));
  }

  // Throws Refusal. Joins defects of one grade with at most this much pipe between them, all of
  // it seen. It isn't an overload, so that `&Survey::sections` still names one function.
  std::vector<sewerlog_Section> sections_with_reach(sewerlog_Decimal3 reach) const {
    auto result = detail::call(sewerlog_sections_with_reach, handle_.get(), reach);
    if (result.kind != sewerlog_SectionListOrRefusal_ok) throw Refusal(result.failed);
    return detail::take_list(result.ok);
  }

  Survey reversed() const { return Survey(detail::call(detail::reversed, handle_.get())); }

  std::string write() const {
    return detail::take_text(detail::call(sewerlog_write, handle_.get()));
  }

private:
  explicit Survey(sewerlog_Survey handle) : handle_(handle) {}
  static Survey accepted(const sewerlog_SurveyOrBadLog &result) {
    if (result.kind != sewerlog_SurveyOrBadLog_ok) throw BadLog(result.failed);
    return Survey(result.ok);
  }

  friend Combined combine(const Survey &, const Survey &, sewerlog_Tolerance,
                          std::optional<sewerlog_Decimal3>);

  detail::Owned<sewerlog_Survey> handle_;
};

struct Combined {
  Survey survey;
  std::vector<sewerlog_Source> sources; // One for each of the survey's observations.
};

// Throws Refusal. A length that's given replaces both logs' own, and is taken on trust.
inline Combined combine(const Survey &first, const Survey &second, sewerlog_Tolerance tolerance,
                        std::optional<sewerlog_Decimal3> length = std::nullopt) {
  const sewerlog_Survey *ours = first.handle_.get(), *theirs = second.handle_.get();
  auto result = length
                    ? detail::call(sewerlog_combine_with_length, ours, theirs, &tolerance, *length)
                    : detail::call(sewerlog_combine, ours, theirs, &tolerance);
  if (result.kind != sewerlog_CombinedOrRefusal_ok) throw Refusal(result.failed);
  Survey survey(result.ok.survey);
  return {std::move(survey), detail::take_list(result.ok.sources)};
}

} // namespace sewerlog

// A section has three fields, so C++ would want three names in a structured binding. But existing
// callers write `auto [stretch, condition] = section`, with two. These declarations make a section
// act as a tuple of just those two, so that such code compiles. Read the third as `section.grade`.
template <> struct std::tuple_size<sewerlog_Section> : std::integral_constant<size_t, 2> {};
template <size_t index> struct std::tuple_element<index, sewerlog_Section>
    : std::conditional<index == 0, sewerlog_Stretch, sewerlog_Condition> {};

template <size_t index, class Section>
  requires std::is_same_v<std::remove_cvref_t<Section>, sewerlog_Section>
auto &get(Section &&section) {
  if constexpr (index == 0) return section.stretch;
  else return section.condition;
}

#pragma GCC visibility pop
