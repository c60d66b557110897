#!/bin/sh
# README.md's first program has to run in a new project, and print what README.md says it does.
set -eu

. test/support/new_importer.sh

# Prints README.md's first block of code in this language.
first_block() {
  awk -v opening='```'"$1" '
    is_inside && $0 == "```" { exit }
    is_inside { print }
    $0 == opening { is_inside = 1 }
  ' "$package/README.md"
}

first_block stet > src/main.stet
stet run > printed.txt 2> report.txt || stop "It didn't run."
first_block text | diff - printed.txt > report.txt || stop "It printed something else."
