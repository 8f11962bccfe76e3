// A recorder that's safe with a log that's shared, large or damaged. It keeps the receiver and the
// files, and leaves the format to the library. recorder.h says what's in each of its files.
//
//   recorder record FILE SOURCE                    adds a scan from a pretend receiver to the file
//   recorder columns FILE                          describes each table's columns
//   recorder show FILE                             prints each table in the file
//   recorder show FILE TABLE COLUMNS ROWS          prints a selection from one table
//   recorder extract FILE TABLE COLUMNS ROWS OUT [MARKER]
//                                                  adds that selection to OUT, which may be FILE
//
// TABLE counts binary tables from 1. COLUMNS is like TIME,3 and ROWS is like 7,10-12, or either is
// `all`. MARKER is like -999, and marks the gaps in each column of plain integers.

#include "recorder.h"

#include <stdio.h>

static const char usage[] =
    "usage: recorder record FILE SOURCE\n"
    "       recorder columns FILE\n"
    "       recorder show FILE\n"
    "       recorder show FILE TABLE COLUMNS ROWS\n"
    "       recorder extract FILE TABLE COLUMNS ROWS OUT [MARKER]\n"
    "TABLE counts from 1. COLUMNS is like TIME,3 and ROWS is like 7,10-12, or either is all.\n"
    "MARKER is like -999.\n";

static Status status_of(bool is_done) { return is_done ? status_ok : status_problem; }

// The arguments are FILE, TABLE, COLUMNS and ROWS.
static Status run_selection(char **arguments, const char *out, const char *marker) {
  Request request;
  Status status = parse_request(arguments[1], arguments[2], arguments[3], marker, &request);
  if (status == status_ok) status = status_of(select_from(arguments[0], &request, out));
  free_request(&request);
  return status;
}

// The arguments are those after the command's name.
static Status run(const char *command, int count, char **arguments) {
  if (!strcmp(command, "record") && count == 2) {
    return status_of(record(arguments[0], arguments[1]));
  }
  if (!strcmp(command, "columns") && count == 1) return status_of(list_file(arguments[0]));
  if (!strcmp(command, "show") && count == 1) return status_of(show_file(arguments[0]));
  if (!strcmp(command, "show") && count == 4) return run_selection(arguments, NULL, NULL);
  if (!strcmp(command, "extract") && (count == 5 || count == 6)) {
    return run_selection(arguments, arguments[4], count == 6 ? arguments[5] : NULL);
  }
  return status_wrong_form;
}

int main(int count, char **arguments) {
  catch_cut_files();
  catch_size_limit();

  Status status = count > 1 ? run(arguments[1], count - 2, arguments + 2) : status_wrong_form;
  if (status == status_wrong_form) fputs(usage, stderr);

  // A command hasn't succeeded if what it printed was lost.
  if (fflush(stdout) != 0 || ferror(stdout)) {
    perror("standard output");
    return status_problem;
  }
  return status;
}
