#!/bin/sh
# The library as a C program sees it.
. test/support/checks.sh

compile library_tests test/support/library_tests.c

check_extreme_integers_markers_and_damaged_files() { library_tests; }

check_a_table_of_17_million_values_comes_back() { library_tests 2000000; }

run_checks "$@"
