#!/bin/sh
# Builds the library, and tests it from C++.
set -eu

stet build --lib c sewerlog.stet -o dist/c

compile() {
  c++ -std=c++20 -O2 -Wall -Wextra -Werror -Idist/c "$@" dist/c/libsewerlog.a -pthread
}

# The sanitizers catch a value that the wrapper leaks or frees twice.
sanitize="-fsanitize=address,undefined -fno-sanitize-recover=all"
cc $sanitize -c dist/c/sewerlog_rt.c -o dist/sewerlog_rt.o
compile $sanitize hosts/cpp/tests.cpp dist/sewerlog_rt.o -o dist/tests
dist/tests
