#!/bin/sh
# Tries the built program, $PROGRAM, on what only a real file system has. It runs in an empty folder.
# Each case makes its own tree, `up`, in a folder of its own.
set -eu

# Runs a command, saves what it prints in the files out and err, and checks its exit code.
expect_exit() {
  expected_code=$1
  shift
  code=0
  "$@" > out 2> err || code=$?
  if [ "$code" != "$expected_code" ]; then
    echo "$*: expected exit code $expected_code, but got $code: $(cat err)"
    exit 1
  fi
}

expect_text() {
  grep -qF -- "$2" "$1" || { echo "expected '$2' in $1, but got: $(cat "$1")"; exit 1; }
}

# Expects a family whose only file has this path, as JSON, and these members after its size.
expect_family() {
  expect_text out "\"verdict\":\"$1\",\"files\":[{\"path\":$2,\"bytes\":0${3-}}]"
}

now() { date -u +%Y-%m-%dT%H:%M:%S.%NZ; }

# Exports records with the ids 1, 2 and so on, once the files that were made so far are old.
export_paths() {
  sleep 2.1  # The survey always allows two seconds for coarse timestamps.
  started=$(now)
  echo id,path > export.csv
  id=0
  for path; do
    id=$((id + 1))
    printf '%s,%s\n' "$id" "$path" >> export.csv
  done
  finished=$(now)
}

survey() { "$PROGRAM" "$@" rules --started "$started" --finished "$finished" --margin 0s --settle 0s; }

# Starts a case in the background, so that the cases wait for their files to age together.
start_case() {
  mkdir "$1" "$1/up" "$1/hold"
  echo '{dir/}{name}.jpg -> {dir/}{name}_{width:digits}.jpg' > "$1/rules"
  (cd "$1"; "$1"; touch passed) &
}

latin1=$(printf 'caf\351')
two_lines=$(printf 'two\nlines')
deep=$(printf 'd/%.0s' $(seq 300))

odd_names_and_real_times() {
  mkdir -p up/staged/7 up/live "up/$deep"
  touch up/a.jpg up/a_200.jpg up/orphan.jpg up/chmod.jpg up/staged/7/b.jpg up/linked.jpg backup.jpg
  touch "up/$latin1.jpg" "up/${latin1}_200.jpg" "up/${latin1}2.jpg" "up/${deep}deep.jpg"
  touch "up/$two_lines.jpg"
  touch -d '+1 year' up/future.jpg
  mkfifo up/pipe export.pipe
  ln -s loop up/loop
  ln -s up alias
  ln -s "$PWD/alias/linked.jpg" up/round_trip.jpg
  export_paths "$PWD/up/a.jpg" "$latin1.jpg" round_trip.jpg pipe

  # None of these gives a file a new modification time.
  cp -p backup.jpg up/restored.jpg
  chmod 600 up/chmod.jpg
  mv up/staged/7 up/live/7

  snapshot() { ls -lR --full-time --time=ctime up; }
  snapshot > before
  expect_exit 1 survey up export.csv
  snapshot | cmp - before

  expect_family abandoned '"orphan.jpg"'
  expect_family abandoned '"two\nlines.jpg"'
  expect_family abandoned '{"hex":"636166e9322e6a7067"}'
  expect_family abandoned "\"${deep}deep.jpg\""
  expect_family too_recent '"restored.jpg"' ',"doubt":"changed"'
  expect_family too_recent '"chmod.jpg"' ',"doubt":"changed"'
  expect_family too_recent '"future.jpg"' ',"doubt":"changed"'
  expect_family too_recent '"live/7/b.jpg"' ',"doubt":"maybe_moved"'
  expect_text out '"verdict":"referenced","path":"linked.jpg"'
  expect_text out '"records":{"present":3,"not_a_file":1},"files":{"referenced":3,"thumbnail":2},'
  expect_text out '"families":{"abandoned":4,"too_recent":4}}'

  # The tree may be named by a link, and the export may come through a pipe.
  mv out expected
  cat export.csv | expect_exit 1 survey alias /dev/stdin
  cmp out expected

  # A named pipe may be older than the export that comes through it.
  timeout 20 sh -c 'sleep 0.5; cat export.csv > export.pipe' &
  expect_exit 1 survey up export.pipe
  wait
  cmp out expected
}
start_case odd_names_and_real_times

# A hard link doesn't hide its folder's move, even after an upload there.
hard_link_in_a_moved_folder() {
  mkdir -p up/staged/7 up/live
  touch up/a.jpg up/staged/7/b.jpg
  ln up/a.jpg up/staged/7/a.jpg
  export_paths a.jpg
  mv up/staged/7 up/live/7
  touch up/live/7/new.jpg
  expect_exit 0 survey up export.csv
  expect_family too_recent '"live/7/b.jpg"' ',"doubt":"maybe_moved"'
}
start_case hard_link_in_a_moved_folder

# A link out of the tree is only followed to a disk that the operator names.
link_to_another_disk() {
  mkdir elsewhere
  touch elsewhere/far.jpg up/orphan.jpg
  ln -s "$PWD/elsewhere" up/archive
  export_paths archive/far.jpg
  expect_exit 3 survey up export.csv
  expect_text out '"verdict":"unreadable","path":"archive/far.jpg"'

  export UPLOAD_DISKS="$PWD/elsewhere"
  expect_exit 1 survey up export.csv
  expect_text out '"verdict":"present","path":"archive/far.jpg"'
}
start_case link_to_another_disk

# A link on a record's way keeps its thumbnail, and an original on another disk keeps its other sizes.
thumbnails_behind_links() {
  mkdir up/blobs up/2019 up/2020 elsewhere
  touch up/blobs/9f up/2019/a_200.jpg up/far_200.jpg up/far_1600.jpg elsewhere/far.jpg
  touch up/gone_200.jpg up/gone_1600.jpg
  ln -s ../blobs/9f up/2019/a.jpg
  ln -s "$PWD/up/2019/a.jpg" up/2020/b.jpg
  ln -s ../elsewhere up/disk
  echo 'disk/{name}.jpg -> {name}_{width:digits}.jpg' >> rules
  export_paths 2020/b.jpg far_200.jpg gone_200.jpg
  expect_exit 0 survey up export.csv
  expect_text out '"verdict":"thumbnail","path":"2019/a_200.jpg"'
  expect_text out '"relative":2'

  export UPLOAD_DISKS="$PWD/elsewhere"
  expect_exit 1 survey up export.csv
  expect_text out '"verdict":"relative","path":"far_1600.jpg"'
  expect_family abandoned '"gone_1600.jpg"'
}
start_case thumbnails_behind_links

# Old photos are kept by a URL, even one that's too long for a name, and by a part of their path.
urls_and_partial_paths() {
  cdn=https://cdn.example
  signature=$(printf '%0300d' 0)
  mkdir -p up/originals/2019 up/reviews/17
  touch 'up/my cat.jpg' up/signed.jpg up/originals/2019/a.jpg up/originals/2019/a_200.jpg
  touch up/reviews/b.jpg up/reviews/17/1.jpg up/orphan.jpg
  ln -s up/reviews photos
  export_paths "$cdn/my%20cat.jpg#top" "$cdn/signed.jpg?signature=$signature" 2019/a.jpg \
    "$PWD/photos/b.jpg" reviews/17
  expect_exit 1 survey up export.csv --prefix "$cdn" --rows 5
  expect_family abandoned '"orphan.jpg"'
  expect_text out '"records":{"present":2,"missing":1,"outside":1,"not_a_file":1},'
  expect_text out '"files":{"referenced":2,"lookalike":4},"families":{"abandoned":1}}'

  # A lost photo behind a signed URL blocks no move.
  echo "6,$cdn/lost.jpg?$signature" >> export.csv
  echo "7,$cdn/lost.jpg?$(printf 'abc/%.0s' $(seq 1100))" >> export.csv
  expect_exit 1 survey up export.csv --prefix "$cdn" --rows 7 --set-aside hold
  expect_text out '"missing":3,'
  expect_family set_aside '"orphan.jpg"'
}
start_case urls_and_partial_paths

odd_names_there_and_back() {
  mkdir -p "up/$deep" "up/$latin1"
  touch "up/${deep}deep.jpg" "up/$latin1/$latin1.jpg" "up/$latin1/${latin1}_200.jpg"
  touch "up/$two_lines.jpg" hold/earlier.jpg
  export_paths
  expect_exit 1 survey up export.csv --rows 0 --set-aside hold
  expect_text out '"moves":{"set_aside":3}'
  [ -z "$(find up -type f)" ]

  rm -r up/d
  expect_exit 0 survey up export.csv --rows 0 --restore hold --all
  expect_text out '"moves":{"restored":4}'
  [ -f "up/${deep}deep.jpg" ]
  [ -f "up/$latin1/${latin1}_200.jpg" ]
}
start_case odd_names_there_and_back

# The shop's own files stay, and so do their thumbnails.
own_files() {
  survey_keeping() {
    survey up export.csv --rows 1 --keep '{dir/}.htaccess' --keep "$latin1/index.html" \
      --keep blank.jpg "$@"
  }

  mkdir up/2019 "up/$latin1"
  touch up/.htaccess up/2019/.htaccess "up/$latin1/index.html" up/2019/a.jpg up/2019/a_200.jpg
  touch up/orphan.jpg up/blank_200.jpg
  export_paths 2019/a.jpg
  touch up/blank.jpg
  expect_exit 1 survey_keeping --set-aside hold --keep '*.txt'
  expect_text err '--keep *.txt matches no file'
  expect_text out '"files":{"protected":5,"referenced":1,"thumbnail":1},'
  expect_text out '"verdict":"protected","path":"blank_200.jpg","pattern":"blank.jpg"'
  [ "$(ls -A hold)" = orphan.jpg ]

  # One that was carried off comes home without --all.
  mv up/.htaccess hold
  expect_exit 0 survey_keeping --restore hold
  expect_family restored '".htaccess"'
  expect_family held '"orphan.jpg"'
}
start_case own_files

refusals_and_usage() {
  mkdir up/live
  touch up/a.jpg
  ln -s up alias
  export_paths a.jpg
  for holding in '' nowhere rules . alias alias/live /proc; do
    expect_exit 2 survey up export.csv --restore="$holding"
  done
  [ ! -e nowhere ]

  expect_exit 2 survey nowhere export.csv
  expect_text err 'no such file or folder'

  expect_exit 0 "$PROGRAM" --help
  expect_text out usage
}
start_case refusals_and_usage

output_to_a_full_disk() {
  touch up/a.jpg up/a_200.jpg up/orphan.jpg
  export_paths a.jpg
  report_to_full_disk() { survey up export.csv > /dev/full; }
  expect_exit 3 report_to_full_disk
  expect_text err 'the report is incomplete'

  # A warning that can't be written changes neither the report nor the exit code.
  expect_exit 1 survey up export.csv
  mv out expected
  echo '{dir/}{name}.* -> {dir/}{name}_{width:digits}.jpg' >> rules
  expect_exit 1 survey up export.csv
  expect_text err 'warning: rules: line 2:'
  warn_to_full_disk() { survey up export.csv 2> /dev/full; }
  expect_exit 1 warn_to_full_disk
  cmp out expected
}
start_case output_to_a_full_disk

wait
for case in */; do
  [ -e "${case}passed" ] || { echo "${case%/} failed"; exit 1; }
done
