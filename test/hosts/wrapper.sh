# The C++ tests of the wrapper. The sanitizers catch a value that it leaks or frees twice.

sanitize="-fsanitize=address,undefined -fno-sanitize-recover=all"

check "the library's runtime builds with the sanitizers"
cc $sanitize -fPIC -c dist/c/sewerlog_rt.c -o dist/sewerlog_rt.o

check "the wrapper passes hosts/cpp/tests.cpp"
compile $sanitize hosts/cpp/tests.cpp dist/sewerlog_rt.o -o $work/tests
$work/tests

check "three modules, each with its own copy of the library, share surveys and lists"
module="$sanitize -fvisibility=hidden -fPIC hosts/cpp/module.cpp dist/sewerlog_rt.o"
compile $module -DMODULE=in_shared_library -shared -o $work/libshared.so
compile $module -DMODULE=in_plugin -shared -o $work/plugin.so
compile $module -DMODULE=in_executable hosts/cpp/module_tests.cpp $work/libshared.so -ldl \
  -o $work/module_tests
$work/module_tests $work/plugin.so
