# sewerlog

A library for C++ that reads sewer inspection logs, and rewrites two surveys made from opposite
ends of a pipe as one log.
