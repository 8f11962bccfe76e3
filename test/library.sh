#!/bin/sh
# The library as a C program sees it.
. test/support/checks.sh

compile library_tests test/support/library_tests.c

check_extreme_integers_markers_and_damaged_files() { library_tests; }

check_a_table_of_17_million_values_comes_back() { library_tests 2000000; }

# ---- README.md ----

# Prints the lines of its blocks in this language.
readme_blocks() { sed -n "/^\`\`\`$1\$/,/^\`\`\`\$/p" "$project/README.md" | grep -v '^```'; }

check_the_example_in_the_README_is_the_one_that_it_builds() {
  readme_blocks c | diff - "$project/hosts/c/example.c"
}

# The library that's under test stands in for the release, which takes much longer.
check_the_commands_in_the_README_print_what_it_shows() {
  ln -s "$project/hosts" hosts
  cp -R "$work/library" out
  readme_blocks sh | grep -v '^stet release ' >commands
  expect_success sh -e commands
  expect_empty errors
  readme_blocks text | diff - output
}

run_checks "$@"
