#!/bin/sh
# Runs bench/landmark_eve.stet as a user would build it. A .stet script here would get a development
# build, in which `prefetch` does nothing.
set -eu

mkdir -p tmp
folder=$(mktemp -d "$PWD/tmp/landmark_eve.XXXXXX")
trap 'rm -r "$folder"' EXIT

stet build bench/landmark_eve.stet -o "$folder/check"
"$folder/check"
