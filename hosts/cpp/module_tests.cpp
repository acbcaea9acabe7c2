// Hands surveys and lists between an executable, a shared library and a plugin, each of which has
// its own copy of the library. Its argument is the plugin's path.
#undef NDEBUG
#include "module.hpp"

#include <cassert>
#include <dlfcn.h>
#include <fstream>
#include <iterator>

using namespace sewerlog;

namespace {

std::string example(const std::string &name) {
  std::ifstream file("examples/" + name, std::ios::binary);
  assert(file);
  return {std::istreambuf_iterator<char>(file), {}};
}

std::string example_list(int extra_codes) {
  std::string list = example("codes.txt");
  for (int count = 0; count < extra_codes; count++) list += "X" + std::to_string(count) + " 2\n";
  return list;
}

// Uses a list, and the survey from MH-105, that another module may have made.
void check_answers(const Module &user, const std::string &list, const CodeList &handed,
                   const Survey &survey) {
  assert(user.grades(survey) == "3, 1, 5, ");
  assert(user.sections(survey) ==
         "sound to 9000, 3 to 9000, sound to 22000, 1 to 31400, 5 to 31400, unseen to 61500, ");

  const CodeList own = user.read_list(list);
  Survey turned = user.reversed(survey);
  assert(user.grades(turned) == "3, 1, 5, ");
  assert(user.written(turned) ==
         user.written(user.reversed(user.read_log(example("from-105.log"), own))));

  for (const CodeList *codes : {&handed, &own}) {
    Survey first = user.read_log(example("from-104.log"), *codes);
    assert(user.written(user.combined(first, survey)) == example("combined.log"));
  }
}

void answers_are_the_same(const Module &maker, const Module &user, const std::string &list) {
  CodeList codes = maker.read_list(list);
  check_answers(user, list, codes, maker.read_log(example("from-105.log"), codes));
}

const Module &entry_of(void *plugin) {
  assert(plugin);
  return *reinterpret_cast<decltype(&in_plugin)>(dlsym(plugin, "in_plugin"))();
}

} // namespace

int main(int, char **argv) {
  void *plugin = dlopen(argv[1], RTLD_NOW);
  const Module modules[] = {*in_executable(), *in_shared_library(), entry_of(plugin)};
  for (const Module &maker : modules) {
    for (const Module &user : modules) {
      for (int extra : {0, 200}) answers_are_the_same(maker, user, example_list(extra));
    }
  }

  // What a plugin made outlives it.
  std::string list = example_list(0);
  CodeList codes = entry_of(plugin).read_list(list);
  Survey survey = entry_of(plugin).read_log(example("from-105.log"), codes);
  assert(dlclose(plugin) == 0 && !dlopen(argv[1], RTLD_NOW | RTLD_NOLOAD));
  check_answers(*in_executable(), list, codes, survey);
}
