// Lets a test choose which module's copy of the library makes each call.
#pragma once

#include "sewerlog.hpp"

struct Module {
  sewerlog::CodeList (*read_list)(std::string_view list);
  sewerlog::Survey (*read_log)(std::string_view log, const sewerlog::CodeList &codes);
  sewerlog::Survey (*reversed)(const sewerlog::Survey &survey);
  sewerlog::Survey (*combined)(const sewerlog::Survey &first, const sewerlog::Survey &second);
  std::string (*written)(const sewerlog::Survey &survey);
  std::string (*grades)(const sewerlog::Survey &survey);
  std::string (*sections)(const sewerlog::Survey &survey);
};

// module.cpp is compiled once for each of these.
extern "C" {
[[gnu::visibility("default")]] const Module *in_executable();
[[gnu::visibility("default")]] const Module *in_shared_library();
[[gnu::visibility("default")]] const Module *in_plugin();
}
