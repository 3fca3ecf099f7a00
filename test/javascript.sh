#!/bin/sh
# Built as JavaScript, a trimmed pool leaves nothing of a wave in its host's memory.
set -e
stet build tests/hosts/waves.stet --lib js -o tmp/waves > /dev/null

# The system's own node comes first, since that's what a host would run.
PATH=$(getconf PATH):$PATH
status=0

# Each wave has its own process, so that it can't hide what it leaves by freeing another's.
check() { node --expose-gc tests/hosts/waves.mjs tmp/waves/index.js "$@" || status=1; }

for shape in floats one_list texts; do
  for sweep in plain with_report; do check $shape $sweep 5000000; done
done

exit $status
