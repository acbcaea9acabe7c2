// A small caller of the library, which reverses, combines and outlines logs that are in files.
#include "sewerlog.hpp"

#include <charconv>
#include <fstream>
#include <iostream>

namespace {

constexpr const char *usage = R"(usage: sewer reverse LOG
       sewer sections LOG
       sewer combine FIRST SECOND DISTANCE HOURS [LENGTH]
DISTANCE and HOURS are the tolerance. LENGTH is the pipe's, and replaces both logs' own.
DISTANCE and LENGTH are in thousandths of the logs' unit.
)";

sewerlog::Survey load(const std::string &path) {
  std::ifstream file(path, std::ios::binary);
  std::string log;
  char block[65536];
  while (file.read(block, sizeof block) || file.gcount() > 0) log.append(block, file.gcount());
  if (!file.eof()) throw std::runtime_error(path + ": can't be read");

  try {
    return sewerlog::Survey::parse(log);
  } catch (const sewerlog::BadLog &bad) {
    throw std::runtime_error(path + ": " + bad.what());
  }
}

int64_t whole_number(const std::string &text) {
  int64_t number = 0;
  auto [end, error] = std::from_chars(text.data(), text.data() + text.size(), number);
  if (error != std::errc() || *end != '\0') {
    throw std::runtime_error(text + ": expected a whole number");
  }
  return number;
}

std::string distance_text(sewerlog_Decimal3 distance) {
  return std::to_string(distance / 1000) + "." + std::to_string(1000 + distance % 1000).substr(1);
}

const char *name_of(sewerlog_Condition condition) {
  switch (condition) {
  case sewerlog_Condition_sound: return "sound";
  case sewerlog_Condition_defective: return "defective";
  case sewerlog_Condition_unseen: return "unseen";
  }
  throw std::logic_error("unknown condition");
}

void print_sections(const sewerlog::Survey &survey) {
  for (const auto &section : survey.sections()) {
    std::cout << distance_text(section.stretch.start) << ' ' << distance_text(section.stretch.end)
              << ' ' << name_of(section.condition) << '\n';
  }
}

} // namespace

int main(int argc, char **argv) try {
  std::vector<std::string> args(argv, argv + argc);
  if (argc == 3 && args[1] == "reverse") {
    std::cout << load(args[2]).reversed().write();
  } else if (argc == 3 && args[1] == "sections") {
    print_sections(load(args[2]));
  } else if ((argc == 6 || argc == 7) && args[1] == "combine") {
    sewerlog_Tolerance tolerance{.distance = whole_number(args[4]), .hours = whole_number(args[5])};
    auto length = argc == 7 ? std::optional(whole_number(args[6])) : std::nullopt;
    std::cout << sewerlog::combine(load(args[2]), load(args[3]), tolerance, length).survey.write();
  } else {
    std::cerr << usage;
    return 2;
  }

  if (!std::cout.flush()) throw std::runtime_error("can't write the output");
} catch (const std::exception &error) {
  std::cerr << "sewer: " << error.what() << '\n';
  return 1;
}
