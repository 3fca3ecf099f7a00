#!/bin/sh
# A library that imports the package can pass its failures on to a host in any language.
set -e

# It has to be another project, since this one can export from its own private modules.
. test/common/importer.sh
hosts=$package/tests/hosts
copy_library failures

# Builds src/$1.stet for each host, into out/$1/HOST.
build() {
  for host in python rust go c js wasm; do
    quietly stet build "src/$1.stet" --lib $host -o "out/$1/$host"
  done
}

# Whether the command runs. A machine that lacks a host's tools skips calling from that host.
has() { "$@" > /dev/null 2>&1 || { echo "there's no $1" | tee -a "${SKIP_FILE:-log}"; false; }; }

# Any type that the package offers can cross to a host, unless it's generic. The names come from
# its source, so a type that's added later is tried too.
echo 'import games/dense_pool' > src/types.stet
for type in $(sed -nE 's/^pub (type|data) ([A-Za-z]+) .*/\2/p' "$package/dense_pool.stet"); do
  name=$(echo "$type" | tr A-Z a-z)
  echo "export fn pass_$name(take value: dense_pool.$type) -> dense_pool.$type { value }"
done >> src/types.stet
grep -q WrongSize src/types.stet
build types

# The inner workings stay private.
for name in handles.HandleTable links.relink lists.check_size moves.Moves; do
  printf 'import games/dense_pool/%s { %s }\nfn main() {}\n' ${name%.*} ${name#*.} > src/main.stet
  if stet check src/main.stet > log 2>&1; then echo "$name can be imported"; exit 1; fi
  grep -qF 'private to its package' log || { cat log; exit 1; }
done

build failures
cd out/failures

if has python3 --version; then
  python3 -m zipfile -e python/*.whl python
  PYTHONPATH=python python3 -B "$hosts/failures.py"
fi

if has cargo --version; then
  mkdir rust/examples
  cp "$hosts/failures.rs" rust/examples/host.rs
  (cd rust && cargo run --quiet --offline --example host)
fi

if has go version; then
  mkdir go/host
  cp "$hosts/failures.go" go/host
  (cd go && GOCACHE=$project/cache go run ./host)
fi

if has cc --version; then
  cc -iquote c "$hosts/failures.c" c/libfailures.a -pthread -o c/host
  c/host
fi

# The system's own node comes first, since that's what a host would run.
PATH=$(getconf PATH):$PATH
if has node --version; then
  for host in js wasm; do node "$hosts/failures.mjs" $host/index.js; done
fi
