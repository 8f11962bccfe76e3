// Reads and writes the header cards and binary tables of FITS files.

must only panic explicitly

import ./src/part
import ./src/table_writer
import ./src/table_reader
