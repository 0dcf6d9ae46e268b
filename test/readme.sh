#!/bin/sh
# Runs each example in README.md. The comment after a print says what it prints, and a print with no
# comment mustn't be reached.
set -eu

mkdir -p tmp/readme
trap 'rm -rf tmp/readme' EXIT

# Inside this folder, the package is imported without its scope.
sed 's|^import fair/petcard|import petcard|' README.md | awk '
  /^```stet/ { file = "tmp/readme/example" ++count ".stet"; next }
  /^```/ { file = "" }
  file { print > file }
'

for example in tmp/readme/example*.stet; do
  sed -n 's|.*Console\.print(.*)  *// ||p' "$example" > tmp/readme/expected
  stet run "$example" > tmp/readme/printed
  test -s tmp/readme/expected
  diff tmp/readme/expected tmp/readme/printed
done
