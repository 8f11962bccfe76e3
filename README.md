# Radio Observation Tables
A library for C programs that reads and writes the header cards and binary tables of FITS files.
