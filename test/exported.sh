#!/bin/sh
# Checks that hosts/farm.stet.in can be exported to each language, and that the package's failures
# arrive in Python.
set -eu

package=$PWD
game=$(mktemp -d)
trap 'rm -rf "$game"' EXIT
cd "$game"

# Code in this project may export its private modules' types, so the game needs a project of its own.
stet new . package empty --name farm
stet add "$package" farm/wheel
cp "$package/hosts/farm.stet.in" farm.stet

stet check --lib python,rust,c,js,wasm,go,swift,kotlin
stet build --lib python farm.stet -o dist
python3 -m zipfile -e dist/*.whl site-packages
PYTHONPATH=site-packages python3 -B "$package/hosts/farm_test.py"
