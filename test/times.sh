#!/bin/sh
# Runs the programs in timing/. As scripts they wouldn't be optimized, so their times would say
# nothing about a release.
set -e
folder=$(mktemp -d)
trap 'rm -rf "$folder"' EXIT
for name in survey_time unused_types; do
  stet build "timing/$name.stet" -o "$folder/$name"
  "$folder/$name" "$@"
done
