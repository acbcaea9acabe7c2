// Tests the library as a C++ program sees it.
#undef NDEBUG
#include "sewerlog.hpp"

#include <cassert>
#include <cstdlib>
#include <thread>

using namespace sewerlog;

namespace {

constexpr sewerlog_Tolerance usual{.distance = 300, .hours = 1};

Survey from_a(const std::string &entries) {
  return Survey::parse("pipe P-1\nfrom A\nto B\nlength 20 m\n" + entries);
}

Survey from_b(const std::string &entries) {
  return Survey::parse("pipe P-1\nfrom B\nto A\nlength 20 m\n" + entries);
}

constexpr const char *county_list = "DS 1\nOB 5\nTF 0\nJU 4 JD\nJD 4 JU\n";

Survey graded(const std::string &ends, const std::string &entries, const CodeList &codes) {
  return Survey::parse_with_codes("pipe P-1\n" + ends + "\nlength 20 m\n" + entries, codes);
}

// The list is gone by the time that these return.
Survey graded_from_a(const std::string &entries) {
  return graded("from A\nto B", entries, CodeList::parse(county_list));
}

Survey graded_from_b(const std::string &entries) {
  return graded("from B\nto A", entries, CodeList::parse(county_list));
}

template <class Error> Error thrown_by(auto action) {
  try {
    action();
  } catch (const Error &error) {
    return error;
  }
  throw std::logic_error("nothing was thrown");
}

void the_pipe_and_every_observation_reach_the_caller() {
  Survey survey = Survey::parse("pipe P-1\nfrom A\nto B\nlength 9 ft\n0 START\n2 RF\n1 OB\n3 STOP");
  Pipe pipe = survey.pipe();
  assert(pipe.name == "P-1" && pipe.start_manhole == "A" && pipe.end_manhole == "B");
  assert(pipe.length == 9'000 && pipe.unit == sewerlog_Unit_feet);

  auto all = survey.observations();
  assert(all.size() == 2 && view(all[0].code) == "RF" && view(all[1].code) == "OB");
}

void reversing_mirrors_and_restores() {
  Survey original = from_a("0 START\n0.1 CL S1 01-03 ; é\n7.777 CL F1\n8 STOP");
  Survey turned = original.reversed();
  assert(turned.pipe().start_manhole == "B" && turned.pipe().length == 20'000);

  const auto &crack = turned.observations()[0];
  assert(view(crack.code) == "CL" && crack.start.distance == 12'223);
  assert(crack.start.clock.value.start == 9 && crack.start.clock.value.sweep == 2);
  assert(crack.end.is_some && crack.end.value.distance == 19'900);
  assert(view(crack.end.value.remark) == "é");

  turned = turned.reversed();
  assert(turned.write() == original.write());
}

void merging_follows_the_tolerance() {
  Survey first = from_a("0 START\n9 RF 03\n12 STOP");
  Survey second = from_b("0 START\n1 DS\n10.7 RF 08\n12 STOP");
  auto sources = combine(first, second, usual).sources;
  assert(sources.size() == 2);
  assert(sources[0].first.is_some && sources[0].first.value == 0);
  assert(sources[0].second.is_some && sources[0].second.value == 1);
  assert(!sources[1].first.is_some && sources[1].second.value == 0);

  assert(combine(first, second, {.distance = 299, .hours = 1}).sources.size() == 3);
  assert(combine(first, second, {.distance = 300, .hours = 0}).sources.size() == 3);
}

void the_gap_is_unseen() {
  Survey whole = combine(from_a("0 START\n8 STOP"), from_b("0 START\n9 STOP"), usual).survey;
  auto unseen = whole.unseen();
  assert(unseen.size() == 1 && unseen[0].start == 8'000 && unseen[0].end == 11'000);

  auto sections = whole.sections();
  assert(sections.size() == 3 && sections[1].condition == sewerlog_Condition_unseen);
  assert(sections[0].condition == sewerlog_Condition_sound && sections[0].stretch.end == 8'000);
  assert(from_a("0 START\n20 STOP").unseen().empty());
}

void a_given_length_replaces_both() {
  Survey first = from_a("0 START\n9 OB\n9 STOP");
  Survey second = Survey::parse("pipe P-1\nfrom B\nto A\nlength 20.1 m\n0 START\n8 OB\n8 STOP");
  std::string before = first.write() + second.write();

  Survey whole = combine(first, second, usual, 20'400).survey;
  auto unseen = whole.unseen();
  assert(whole.pipe().length == 20'400);
  assert(unseen.size() == 1 && unseen[0].start == 9'000 && unseen[0].end == 12'400);

  auto sources = combine(first, second, usual, 17'300).sources;
  assert(sources.size() == 2);
  sources = combine(first, second, usual, 17'000).sources;
  assert(sources.size() == 1 && sources[0].first.is_some && sources[0].second.is_some);

  auto reason = [&](std::optional<sewerlog_Decimal3> length) {
    return thrown_by<Refusal>([&] { combine(first, second, usual, length); }).reason;
  };
  assert(reason(std::nullopt) == sewerlog_Refusal_different_lengths);
  assert(reason(8'999) == sewerlog_Refusal_stop_beyond_length);
  assert(reason(0) == sewerlog_Refusal_length_not_positive);
  assert(reason(INT64_MIN) == sewerlog_Refusal_length_not_positive);
  assert(first.write() + second.write() == before);
}

void a_survey_outlives_its_list() {
  Survey whole = combine(graded_from_a("0 START\n4 TF\n6 DS S1\n9 STOP"),
                         graded_from_b("0 START\n3 JU\n8 STOP"), usual)
                     .survey;
  assert(view(whole.observations()[2].code) == "JD");

  whole = whole.reversed();
  auto grades = whole.grades();
  assert(view(whole.observations()[2].code) == "JU");
  assert(grades.size() == 3 && grades[0].is_some && grades[1].is_some && grades[2].is_some);
  assert(grades[0].value == 0 && grades[1].value == 1 && grades[2].value == 4);

  auto sections = whole.sections();
  assert(sections.size() == 6 && sections[1].grade.is_some && sections[1].grade.value == 4);
  assert(!sections[0].grade.is_some && !sections[3].grade.is_some);
}

void without_a_list_nothing_has_a_grade() {
  Survey survey = from_a("0 START\n0 DS S1\n20 STOP");
  assert(survey.grades().size() == 1 && !survey.grades()[0].is_some);
  assert(!survey.sections().at(0).grade.is_some);

  // A caller from before there were grades may take a section apart.
  for (auto [stretch, condition] : survey.sections()) {
    assert(stretch.end == 20'000 && condition == sewerlog_Condition_defective);
  }
  for (const auto &[stretch, condition] : survey.sections()) {
    assert(stretch.end == 20'000 && condition == sewerlog_Condition_defective);
  }
}

void a_reach_joins_a_row() {
  Survey survey = graded_from_a("0 START\n3 DS\n4 DS\n5 DS\n6.5 DS\n20 STOP");
  std::string before = survey.write();

  auto sections = survey.sections_with_reach(1'000);
  assert(sections.size() == 5 && sections[1].grade.is_some && sections[1].grade.value == 1);
  assert(sections[1].stretch.start == 3'000 && sections[1].stretch.end == 5'000);
  assert(survey.sections_with_reach(999).size() == 9);
  assert(survey.sections_with_reach(INT64_MAX).size() == 3);

  auto negative = thrown_by<Refusal>([&] { survey.sections_with_reach(-1); });
  assert(negative.reason == sewerlog_Refusal_negative_reach);
  assert(std::string(negative.what()) == "a reach can't be negative");
  assert(survey.write() == before);

  // A caller from before there was a reach may pass the method around.
  auto plain = &Survey::sections;
  assert((survey.*plain)().size() == 9);
}

void bad_lists_and_unlisted_codes_throw() {
  auto twice = thrown_by<BadLog>([] { CodeList::parse("CL 2\ncl 2"); });
  assert(twice.line == 2 && twice.problem == sewerlog_Problem_repeated_code);
  CodeList empty = CodeList::parse({});
  auto slip = thrown_by<BadLog>([&] { graded("from A\nto B", "0 START\n6 CL", empty); });
  assert(slip.line == 6 && slip.problem == sewerlog_Problem_unlisted_code);
  auto mixed = thrown_by<Refusal>([] { combine(graded_from_a(""), from_b(""), usual); });
  assert(mixed.reason == sewerlog_Refusal_different_lists);
}

// A caller may have these in its code, or in its records.
static_assert(sewerlog_Problem_never_closed == 16 && sewerlog_Problem_bad_line_ending == 19);
static_assert(sewerlog_Refusal_negative_tolerance == 4 && sewerlog_Refusal_stop_beyond_length == 6);
static_assert(sewerlog_Refusal_different_lists == 7);

void bad_input_throws() {
  auto bad = thrown_by<BadLog>([] { from_a("0 START\n21 STOP"); });
  assert(bad.line == 6 && bad.problem == sewerlog_Problem_beyond_pipe);
  assert(std::string(bad.what()) == "line 6: this is past the end of the pipe");
  assert(thrown_by<BadLog>([] { Survey::parse("\xff"); }).problem == sewerlog_Problem_not_utf8);
  assert(thrown_by<BadLog>([] { Survey::parse({}); }).problem == sewerlog_Problem_missing_header);

  auto same_end = thrown_by<Refusal>([] { combine(from_a(""), from_a(""), usual); });
  assert(same_end.reason == sewerlog_Refusal_not_opposite_ends);
  auto negative = thrown_by<Refusal>([] { combine(from_a(""), from_b(""), {-1, 0}); });
  assert(negative.reason == sewerlog_Refusal_negative_tolerance);
}

void threads_share_surveys() {
  Survey first = from_a("0 START\n9 RF\n12 STOP"), second = from_b("0 START\n11 RF\n12 STOP");
  std::string expected = combine(first, second, usual).survey.write();
  std::string longer = combine(first, second, usual, 30'000).survey.write();
  std::vector<std::jthread> threads;
  for (int count = 0; count < 4; count++) {
    threads.emplace_back([&] {
      for (int round = 0; round < 500; round++) {
        assert(combine(first, second, usual).survey.write() == expected);
        assert(combine(first, second, usual, 30'000).survey.write() == longer);
        assert(first.sections_with_reach(1'000).size() == 4);
      }
    });
  }
}

void threads_share_a_list() {
  CodeList codes = CodeList::parse(county_list);
  Survey second = graded("from B\nto A", "0 START\n11 JU\n12 STOP", codes);
  std::vector<std::jthread> threads;
  for (int count = 0; count < 4; count++) {
    threads.emplace_back([&] {
      for (int round = 0; round < 500; round++) {
        Survey first = graded("from A\nto B", "0 START\n9 JD\n12 STOP", codes);
        auto grades = combine(first, second, usual).survey.reversed().grades();
        assert(grades.size() == 1 && grades[0].value == 4);
      }
    });
  }
}

bool is_out_of_memory = false;

void running_out_of_memory_throws() {
  Survey survey = from_a("0 START\n9 RF\n12 STOP");
  std::string before = survey.write();
  is_out_of_memory = true;
  thrown_by<std::runtime_error>([&] { survey.reversed(); });
  is_out_of_memory = false;
  assert(survey.write() == before);
}

} // namespace

int main() {
  static sewerlog_Allocator allocator{};
  allocator.allocate = [](size_t size) { return is_out_of_memory ? nullptr : std::malloc(size); };
  allocator.allocate_zeros = [](size_t size) { return std::calloc(size, 1); };
  allocator.resize = std::realloc;
  allocator.release = std::free;
  sewerlog_use_allocator(&allocator);

  the_pipe_and_every_observation_reach_the_caller();
  reversing_mirrors_and_restores();
  merging_follows_the_tolerance();
  the_gap_is_unseen();
  a_given_length_replaces_both();
  a_survey_outlives_its_list();
  without_a_list_nothing_has_a_grade();
  a_reach_joins_a_row();
  bad_lists_and_unlisted_codes_throw();
  bad_input_throws();
  threads_share_surveys();
  threads_share_a_list();
  running_out_of_memory_throws();
}
