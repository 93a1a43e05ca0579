#!/bin/sh
# The large arch and roof with their lines in each order, and then more drawn ones than the gate has
# time for. PROGRAM is the path of the built program.
set -e
cd "$(dirname "$0")/../test"
./arch_and_roof.py all
./line_order.py 6
