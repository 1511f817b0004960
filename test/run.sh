#!/bin/sh
# Tries the built program, $PROGRAM, on what only a real file system has. It runs in an empty folder.
set -eu

# Runs a command, saves what it prints in the files out and err, and checks its exit code.
expect_exit() {
  expected_code=$1
  shift
  code=0
  "$@" > out 2> err || code=$?
  if [ "$code" != "$expected_code" ]; then
    echo "$*: expected exit code $expected_code, but got $code: $(cat err)"
    exit 1
  fi
}

expect_text() {
  grep -qF -- "$2" "$1" || { echo "expected '$2' in $1, but got: $(cat "$1")"; exit 1; }
}

now() { date -u +%Y-%m-%dT%H:%M:%S.%NZ; }

survey() { "$PROGRAM" "$@" rules --started "$started" --finished "$finished" --margin 0s --settle 0s; }

# Expects a family whose only file has this path, as JSON, and these members after its size.
expect_family() {
  expect_text out "\"verdict\":\"$1\",\"files\":[{\"path\":$2,\"bytes\":0${3-}}]"
}

latin1=$(printf 'caf\351')
deep=$(printf 'd/%.0s' $(seq 300))
mkdir -p up/staged/7 up/live "up/$deep" elsewhere
touch up/a.jpg up/a_200.jpg up/orphan.jpg up/chmod.jpg up/future.jpg up/staged/7/b.jpg
touch "up/$latin1.jpg" "up/${latin1}_200.jpg" "up/${latin1}2.jpg" "up/${deep}deep.jpg"
touch "up/two
lines.jpg" up/linked.jpg elsewhere/far.jpg backup.jpg
touch -d '+1 year' up/future.jpg
mkfifo up/pipe export.pipe
ln -s loop up/loop
ln -s up alias
ln -s "$PWD/alias/linked.jpg" up/round_trip.jpg
mkdir -p shared/staged/7 shared/live
touch shared/a.jpg shared/staged/7/b.jpg
ln shared/a.jpg shared/staged/7/a.jpg
mkdir -p shop/originals/2019 shop/reviews/17
touch 'shop/my cat.jpg' shop/signed.jpg shop/originals/2019/a.jpg shop/originals/2019/a_200.jpg
touch shop/reviews/b.jpg shop/reviews/17/1.jpg shop/orphan.jpg
ln -s shop/reviews photos
mkdir -p "odd/$deep" "odd/$latin1"
touch "odd/${deep}deep.jpg" "odd/$latin1/$latin1.jpg" "odd/$latin1/${latin1}_200.jpg" "odd/two
lines.jpg"
mkdir -p own/2019 "own/$latin1" own_hold
touch own/.htaccess own/2019/.htaccess "own/$latin1/index.html" own/2019/a.jpg own/2019/a_200.jpg
touch own/orphan.jpg own/blank_200.jpg
mkdir -p linked/blobs linked/2019 linked/2020
touch linked/blobs/9f linked/2019/a_200.jpg linked/far_200.jpg linked/far_1600.jpg
touch linked/gone_200.jpg linked/gone_1600.jpg
ln -s ../blobs/9f linked/2019/a.jpg
ln -s "$PWD/linked/2019/a.jpg" linked/2020/b.jpg
ln -s ../elsewhere linked/disk
echo '{dir/}{name}.jpg -> {dir/}{name}_{width:digits}.jpg' > rules

sleep 2.1  # The survey always allows two seconds for coarse timestamps.
started=$(now)
printf 'id,path\n1,%s\n2,%s.jpg\n3,round_trip.jpg\n4,pipe\n' "$PWD/up/a.jpg" "$latin1" > export.csv
finished=$(now)

# None of these gives a file a new modification time.
cp -p backup.jpg up/restored.jpg
chmod 600 up/chmod.jpg
mv up/staged/7 up/live/7

snapshot() { ls -lR --full-time --time=ctime up; }
snapshot > before
expect_exit 1 survey up export.csv
snapshot | cmp - before

expect_family abandoned '"orphan.jpg"'
expect_family abandoned '"two\nlines.jpg"'
expect_family abandoned '{"hex":"636166e9322e6a7067"}'
expect_family abandoned "\"${deep}deep.jpg\""
expect_family too_recent '"restored.jpg"' ',"doubt":"changed"'
expect_family too_recent '"chmod.jpg"' ',"doubt":"changed"'
expect_family too_recent '"future.jpg"' ',"doubt":"changed"'
expect_family too_recent '"live/7/b.jpg"' ',"doubt":"maybe_moved"'
expect_text out '"verdict":"referenced","path":"linked.jpg"'
expect_text out '"records":{"present":3,"not_a_file":1},"files":{"referenced":3,"thumbnail":2},'
expect_text out '"families":{"abandoned":4,"too_recent":4}}'

# The tree may be named by a link, and the export may come through a pipe.
mv out expected
cat export.csv | expect_exit 1 survey alias /dev/stdin
cmp out expected

# A named pipe may be older than the export that comes through it.
timeout 20 sh -c 'sleep 0.5; cat export.csv > export.pipe' &
expect_exit 1 survey up export.pipe
wait
cmp out expected

# A hard link doesn't hide its folder's move, even after an upload there.
mv shared/staged/7 shared/live/7
touch shared/live/7/new.jpg
printf 'id,path\n1,a.jpg\n' > shared.csv
expect_exit 0 survey shared shared.csv
expect_family too_recent '"live/7/b.jpg"' ',"doubt":"maybe_moved"'

# A link out of the tree is only followed to a disk that the operator names.
ln -s "$PWD/elsewhere" up/archive
printf 'id,path\n1,archive/far.jpg\n' > far.csv
expect_exit 3 survey up far.csv
expect_text out '"verdict":"unreadable","path":"archive/far.jpg"'
(export UPLOAD_DISKS="$PWD/elsewhere"; expect_exit 1 survey up far.csv)
expect_text out '"verdict":"present","path":"archive/far.jpg"'

# A link on a record's way keeps its thumbnail, and an original on another disk keeps its other sizes.
printf 'id,path\n1,2020/b.jpg\n2,far_200.jpg\n3,gone_200.jpg\n' > linked.csv
cp rules usual_rules
echo 'disk/{name}.jpg -> {name}_{width:digits}.jpg' >> rules
expect_exit 0 survey linked linked.csv
expect_text out '"verdict":"thumbnail","path":"2019/a_200.jpg"'
expect_text out '"relative":2'
(export UPLOAD_DISKS="$PWD/elsewhere"; expect_exit 1 survey linked linked.csv)
expect_text out '"verdict":"relative","path":"far_1600.jpg"'
expect_family abandoned '"gone_1600.jpg"'
mv usual_rules rules

# Old photos are kept by a URL, even one that's too long for a name, and by a part of their path.
cat > shop.csv <<CSV
id,path
1,https://cdn.example/my%20cat.jpg#top
2,https://cdn.example/signed.jpg?signature=$(printf '%0300d' 0)
3,2019/a.jpg
4,$PWD/photos/b.jpg
5,reviews/17
CSV
expect_exit 1 survey shop shop.csv --prefix https://cdn.example --rows 5
expect_family abandoned '"orphan.jpg"'
expect_text out '"records":{"present":2,"missing":1,"outside":1,"not_a_file":1},'
expect_text out '"files":{"referenced":2,"lookalike":4},"families":{"abandoned":1}}'

# A lost photo behind a signed URL blocks no move, and odd names go there and back.
printf '6,https://cdn.example/lost.jpg?%0300d\n7,https://cdn.example/lost.jpg?%s\n' 0 \
  "$(printf 'abc/%.0s' $(seq 1100))" >> shop.csv
mkdir hold
expect_exit 1 survey shop shop.csv --prefix https://cdn.example --rows 7 --set-aside hold
expect_text out '"missing":3,'
expect_family set_aside '"orphan.jpg"'
printf 'id,path\n' > none.csv
expect_exit 1 survey odd none.csv --rows 0 --set-aside hold
expect_text out '"moves":{"set_aside":3}'
[ -z "$(find odd -type f)" ]
rm -r odd/d
expect_exit 0 survey odd none.csv --rows 0 --restore hold --all
expect_text out '"moves":{"restored":4}'
[ -f "odd/${deep}deep.jpg" ] && [ -f "odd/${latin1}/${latin1}_200.jpg" ] || exit 1

# The shop's own files stay, and so do their thumbnails.
survey_own() {
  survey own own.csv --rows 1 --keep '{dir/}.htaccess' --keep "$latin1/index.html" --keep blank.jpg "$@"
}

printf 'id,path\n1,2019/a.jpg\n' > own.csv
touch own/blank.jpg
expect_exit 1 survey_own --set-aside own_hold --keep '*.txt'
expect_text err '--keep *.txt matches no file'
expect_text out '"files":{"protected":5,"referenced":1,"thumbnail":1},'
expect_text out '"verdict":"protected","path":"blank_200.jpg","pattern":"blank.jpg"'
[ "$(ls -A own_hold)" = orphan.jpg ]

# One that was carried off comes home without --all.
mv own/.htaccess own_hold
expect_exit 0 survey_own --restore own_hold
expect_family restored '".htaccess"'
expect_family held '"orphan.jpg"'

for dir in '' nowhere rules . alias alias/live /proc; do
  expect_exit 2 survey up export.csv --restore="$dir"
done
[ ! -e nowhere ]

survey_to_full_disk() { survey up export.csv > /dev/full; }
expect_exit 3 survey_to_full_disk
expect_text err 'the report is incomplete'

# A warning that can't be written changes neither the report nor the exit code.
expect_exit 1 survey up export.csv
mv out expected
echo '{dir/}{name}.* -> {dir/}{name}_{width:digits}.jpg' >> rules
expect_exit 1 survey up export.csv
expect_text err 'warning: rules: line 2:'
warn_to_full_disk() { survey up export.csv 2> /dev/full; }
expect_exit 1 warn_to_full_disk
cmp out expected

expect_exit 2 survey nowhere export.csv
expect_text err 'no such file or folder'

expect_exit 0 "$PROGRAM" --help
expect_text out usage
