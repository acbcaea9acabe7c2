#!/bin/sh
# Builds the library and its small caller, and tests them by the checks in test/hosts/.
set -eu
. test/hosts/helpers.sh

check "the library and its caller build"
stet build --lib c sewerlog.stet -o dist/c
compile hosts/cpp/sewer.cpp -o dist/sewer

. test/hosts/wrapper.sh
. test/hosts/reverse.sh
. test/hosts/combine.sh
. test/hosts/sections.sh
. test/hosts/bad_input.sh
. test/hosts/long_logs.sh
