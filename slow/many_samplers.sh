#!/bin/sh
# Reads back ten times as many samplers as the gate does, which takes several minutes.
set -eu
cd "$(dirname "$0")/.."
stet build
PROGRAM=$PWD/tmp/main stet run test/every_frame.stet -- 10
