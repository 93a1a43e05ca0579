#!/bin/sh
# The large arch and roof, with their lines in each order. PROGRAM is the path of the built program.
exec "$(dirname "$0")/../test/arch_and_roof.py" all
