// One module of module_tests.cpp's program. MODULE is the name of its entry point.
#include "module.hpp"

#include <sstream>

using namespace sewerlog;

namespace {

// These don't use std::to_string, whose table would keep the plugin from being unloaded.
std::string grades_of(const Survey &survey) {
  std::ostringstream text;
  for (auto grade : survey.grades()) text << (grade.is_some ? grade.value : -1) << ", ";
  return text.str();
}

// Gives each section's grade, or else its condition, and where it ends.
std::string sections_of(const Survey &survey) {
  const char *names[] = {"sound", "defective", "unseen"};
  std::ostringstream text;
  for (const auto &section : survey.sections()) {
    if (section.grade.is_some) text << section.grade.value;
    else text << names[section.condition];
    text << " to " << section.stretch.end << ", ";
  }
  return text.str();
}

Survey combined(const Survey &first, const Survey &second) {
  return combine(first, second, {.distance = 300, .hours = 1}).survey;
}

} // namespace

const Module *MODULE() {
  static const Module calls{
      .read_list = CodeList::parse,
      .read_log = Survey::parse_with_codes,
      .reversed = [](const Survey &survey) { return survey.reversed(); },
      .combined = combined,
      .written = [](const Survey &survey) { return survey.write(); },
      .grades = grades_of,
      .sections = sections_of,
  };
  return &calls;
}
