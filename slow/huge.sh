#!/bin/sh
# Runs test/large.sh on 300 million events, which takes 15 to 35 minutes and 28 GB in $TMPDIR.
# Usage: slow/huge.sh PROGRAM
set -eu

PROGRAM=$(realpath "$1")
script=$(realpath "$(dirname "$0")/../test/large.sh")
folder=$(mktemp -d)
trap 'rm -r "$folder"' EXIT
cd "$folder"
PROGRAM=$PROGRAM TICKETS=52500000 sh "$script"
echo passed
