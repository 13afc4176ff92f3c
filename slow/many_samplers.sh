#!/bin/sh
# Reads back ten times as many samplers as the gate does, which takes several minutes.
set -eu
cd "$(dirname "$0")/.."
stet build
project=$PWD

# The pictures are saved in the working folder.
pictures=$(mktemp -d)
trap 'rm -r "$pictures"' EXIT
cd "$pictures"
PROGRAM=$project/tmp/main stet run "$project/test/every_frame.stet" -- 10
PROGRAM=$project/tmp/main stet run "$project/test/many_names.stet" -- 10
