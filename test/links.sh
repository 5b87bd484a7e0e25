#!/bin/sh
# Gives the built program, $PROGRAM, shot folders that are reached through links. It runs in an
# empty folder.
set -eu

# The project's renders are kept on a big disk, and this is the first run of a new shot.
mkdir project raid
ln -s ../raid project/renders
cd project
"$PROGRAM" --shot renders/sh010 --frames 1 --name f# --slots 1 --render 'echo pixels > "$OUTPUT"'
test -s ../raid/sh010/f1
