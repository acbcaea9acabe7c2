// A small caller of the library, which reverses, combines and outlines logs that are in files.
#include "sewerlog.hpp"

#include <charconv>
#include <fstream>
#include <iostream>

namespace {

constexpr const char *usage = R"(usage: sewer [--codes LIST] reverse LOG
       sewer [--codes LIST] sections LOG [REACH]
       sewer [--codes LIST] combine FIRST SECOND DISTANCE HOURS [LENGTH]
LIST has a line for each code that a log may use: CODE GRADE [OPPOSITE].
REACH joins like defects that have at most that much pipe between them, all of it seen.
DISTANCE and HOURS are the tolerance. LENGTH is the pipe's, and replaces both logs' own.
REACH, DISTANCE and LENGTH are in thousandths of the logs' unit.
)";

// Reads a file, and names it in any refusal.
auto parse_file(const std::string &path, auto parse) {
  std::ifstream file(path, std::ios::binary);
  std::string text;
  char block[65536];
  while (file.read(block, sizeof block) || file.gcount() > 0) text.append(block, file.gcount());
  if (!file.eof()) throw std::runtime_error(path + ": can't be read");

  try {
    return parse(text);
  } catch (const sewerlog::BadLog &bad) {
    throw std::runtime_error(path + ": " + bad.what());
  }
}

sewerlog::Survey load(const std::string &path, const std::optional<sewerlog::CodeList> &codes) {
  return parse_file(path, [&](std::string_view log) {
    return codes ? sewerlog::Survey::parse_with_codes(log, *codes) : sewerlog::Survey::parse(log);
  });
}

int64_t whole_number(const std::string &text) {
  int64_t number = 0;
  auto [end, error] = std::from_chars(text.data(), text.data() + text.size(), number);
  if (error != std::errc() || *end != '\0') {
    throw std::runtime_error(text + ": expected a whole number");
  }
  return number;
}

std::string distance_text(sewerlog_Decimal3 distance) {
  return std::to_string(distance / 1000) + "." + std::to_string(1000 + distance % 1000).substr(1);
}

const char *name_of(sewerlog_Condition condition) {
  switch (condition) {
  case sewerlog_Condition_sound: return "sound";
  case sewerlog_Condition_defective: return "defective";
  case sewerlog_Condition_unseen: return "unseen";
  }
  throw std::logic_error("unknown condition");
}

void print_sections(const std::vector<sewerlog_Section> &sections) {
  for (const auto &section : sections) {
    std::cout << distance_text(section.stretch.start) << ' ' << distance_text(section.stretch.end)
              << ' ' << name_of(section.condition);
    if (section.grade.is_some) std::cout << ' ' << section.grade.value;
    std::cout << '\n';
  }
}

} // namespace

int main(int argc, char **argv) try {
  std::vector<std::string> args(argv, argv + argc);
  std::optional<sewerlog::CodeList> codes;
  if (args.size() > 3 && args[1] == "--codes") {
    codes = parse_file(args[2], sewerlog::CodeList::parse);
    args.erase(args.begin() + 1, args.begin() + 3);
  }

  if (args.size() == 3 && args[1] == "reverse") {
    std::cout << load(args[2], codes).reversed().write();
  } else if (args.size() == 3 && args[1] == "sections") {
    print_sections(load(args[2], codes).sections());
  } else if (args.size() == 4 && args[1] == "sections") {
    print_sections(load(args[2], codes).sections_with_reach(whole_number(args[3])));
  } else if ((args.size() == 6 || args.size() == 7) && args[1] == "combine") {
    sewerlog_Tolerance tolerance{.distance = whole_number(args[4]), .hours = whole_number(args[5])};
    auto length = args.size() == 7 ? std::optional(whole_number(args[6])) : std::nullopt;
    auto whole = sewerlog::combine(load(args[2], codes), load(args[3], codes), tolerance, length);
    std::cout << whole.survey.write();
  } else {
    std::cerr << usage;
    return 2;
  }

  if (!std::cout.flush()) throw std::runtime_error("can't write the output");
} catch (const std::exception &error) {
  std::cerr << "sewer: " << error.what() << '\n';
  return 1;
}
