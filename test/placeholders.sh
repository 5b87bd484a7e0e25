#!/bin/sh
# Gives the built program, $PROGRAM, shot folders that another tool has been in. It runs in an empty
# folder.
set -eu
. "$(dirname "$0")/helpers.sh"

mkdir -p shot/f.03.x
echo old > shot/f.01.x
touch shot/f.02.x shot/f.03.x/beauty
expect_run 1 --shot shot --frames 1-5 --name f.##.x --slots 2 --render 'echo ok > "$OUTPUT"'
test "$(head -n 1 log)" = 'Placeholders: 2-3'
test "$(cat shot/f.0[1245].x shot/f.03.x/* | xargs)" = 'old ok ok'

# Makes a thing of the kind $1 at $2.
make() {
  case $1 in
    file) echo pixels > "$2" ;;
    empty_file) touch "$2" ;;
    empty_folder) mkdir "$2" ;;
    pipe) mkfifo "$2" ;;
    dangling_link) ln -s nowhere "$2" ;;
    link_to_itself) ln -s "$(basename "$2")" "$2" ;;
    circular_folder) mkdir "$2"; ln -s . "$2/a"; ln -s . "$2/b" ;;
  esac
}

# However a thing is wrapped in folders and links, it's a frame only if it's a file with contents.
mkdir wrapped store
frame=0
for kind in file empty_file empty_folder pipe dangling_link link_to_itself circular_folder; do
  for wrappers in '' folder link 'folder folder' 'folder link' 'link folder' 'link link'; do
    frame=$((frame + 1))
    path=wrapped/f$frame
    for wrapper in $wrappers; do
      if [ $wrapper = folder ]; then
        mkdir "$path"
        touch "$path/a" "$path/z"
        path=$path/pass
      else
        target=$(mktemp -d "$PWD/store/XXXXXX")/thing
        ln -s "$target" "$path"
        path=$target
      fi
    done
    make $kind "$path"
  done
done

contents() { ls -lRi --full-time wrapped store; }
before=$(contents)
expect_run 1 --shot wrapped --frames 1-49 --name f# --slots 2 \
  --render 'touch "$LAUNCH_DIR/rendered"'
test ! -e rendered
test "$(contents)" = "$before"
grep -qx 'Placeholders: 8-49' log
test "$(head -n 3 report)" = 'INCOMPLETE: the shot folder has 7 of 49 frames (1-49).
Missing: 8-49
Placeholders: 8-49'
grep -q 'skipped 7 already there' report
