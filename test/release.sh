#!/bin/sh
# A library that imports the package can be released. That proves just some of the package's claims,
# without the help of the rest, so it can fail where `stet prove` passes here.
set -e
. test/common/importer.sh
copy_library waves
quietly stet release src/waves.stet --lib js -o out
