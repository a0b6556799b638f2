#!/bin/sh
# Fails unless `stet eval` starts its lines with `play`, whose settings let the admin sign in.
cd "$(dirname "$0")/.." || exit
printed=$(stet eval src/main.stet 'cemetery.open_cemetery().grave().details.reference')
echo "$printed"
echo "$printed" | grep -q '=> "A 1"'
