#!/bin/sh
# Gives the built program, $PROGRAM, shot folders that are reached through links. It runs in an
# empty folder.
set -eu
top=$PWD

make_project() {
  cd "$top"
  rm -rf home project raid raid.racer linked
  mkdir -p home project/v1 raid/old
  ln -s v1 project/latest
  ln -s ../raid project/renders
  ln -s "$top/raid" project/absolute
  ln -s project linked
}

# Wherever a path leads, the frames go there, and the work folder goes beside that.
for shot in v1 new new/deep latest latest/new renders renders/old renders/new renders/new/deep \
    absolute absolute/new; do
  for start_and_way in project:. .:project .:linked home:../project "home:$top/linked"; do
    make_project
    cd "${start_and_way%%:*}"
    path=${start_and_way#*:}/$shot
    "$PROGRAM" --shot "$path" --frames 1 --name f# --slots 1 --render 'echo pixels > "$OUTPUT"' \
      > "$top/log" 2>&1 || { cat "$top/log"; echo "$path was refused"; exit 1; }
    test "$(ls -A --ignore=old "$path/")" = f1
    test -d "$(realpath "$path").racer"
  done
done

# A link that's pointed at the next version during a run doesn't take the run's frames with it.
make_project
mkdir project/v2
"$PROGRAM" --shot project/latest --frames 1-3 --name f# --slots 1 --render '
  if [ "$FRAME" = 2 ]; then ln -sfn v2 "$LAUNCH_DIR/project/latest"; fi
  echo pixels > "$OUTPUT"'
test "$(ls -A project/v1 | xargs)" = 'f1 f2 f3'
test -z "$(ls -A project/v2)"
