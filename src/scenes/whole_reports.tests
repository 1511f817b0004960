// Small shops whose reports are given in full.
import server/scenarios { CommandResult, run_command, write_file }
import ./support/commands { long_ago }
import ./support/shop { hold, with_shop }

// Surveys the shop by an export with this text, which is older than all of its files.
fn survey_by(export: Str, options: Str = "") -> CommandResult {
  write_file("export.csv", export)
  run_command("up export.csv rules {long_ago} {options}")
}

test "a repeated row is a record of its own, and a file names the first that leads to it"
    with scenarios {
  with_shop(["a.jpg", "b.jpg", "thumbs/a_200.jpg"], () => {
    run = survey_by("id,path\n7,./a.jpg\n7,./a.jpg\n8,x/..//a.jpg\n9,\n10,../z.jpg\n11,.\n")
    expect run.exit_code == 1
    expect run.stdout.lines() == [
      `{"kind":"record","verdict":"present","path":"./a.jpg","line":2,"id":"7"}`,
      `{"kind":"record","verdict":"present","path":"./a.jpg","line":3,"id":"7"}`,
      `{"kind":"record","verdict":"present","path":"x/..//a.jpg","line":4,"id":"8"}`,
      `{"kind":"record","verdict":"blank","path":"","line":5,"id":"9"}`,
      `{"kind":"record","verdict":"outside","path":"../z.jpg","line":6,"id":"10"}`,
      `{"kind":"record","verdict":"outside","path":".","line":7,"id":"11"}`,
      `{"kind":"file","verdict":"referenced","path":"a.jpg","line":2,"id":"7"}`,
      `{"kind":"file","verdict":"thumbnail","path":"thumbs/a_200.jpg","line":2,"id":"7"}`,
      `{"kind":"family","verdict":"too_recent",`
        + `"files":[{"path":"b.jpg","bytes":3,"doubt":"changed"}]}`,
      `{"kind":"summary","outcome":"drifted","records":{"present":3,"blank":1,"outside":2},`
        + `"files":{"referenced":1,"thumbnail":1},"families":{"too_recent":1}}`,
    ]
  })
}

test "a recorded thumbnail keeps its other sizes only while their original is there"
    with scenarios {
  files: List<Str> = [
    "a.png", "thumbs/a_200.jpg", "thumbs/a_800.jpg", "thumbs/lost_200.jpg", "thumbs/lost_800.jpg",
  ]
  with_shop(files, () => {
    run = survey_by("id,path\n1,thumbs/a_200.jpg\n2,thumbs/lost_200.jpg\n")
    expect run.exit_code == 0
    expect run.stdout.lines() == [
      `{"kind":"record","verdict":"present","path":"thumbs/a_200.jpg","line":2,"id":"1"}`,
      `{"kind":"record","verdict":"present","path":"thumbs/lost_200.jpg","line":3,"id":"2"}`,
      `{"kind":"file","verdict":"relative","path":"a.png","line":2,"id":"1"}`,
      `{"kind":"file","verdict":"referenced","path":"thumbs/a_200.jpg","line":2,"id":"1"}`,
      `{"kind":"file","verdict":"relative","path":"thumbs/a_800.jpg","line":2,"id":"1"}`,
      `{"kind":"file","verdict":"referenced","path":"thumbs/lost_200.jpg","line":3,"id":"2"}`,
      `{"kind":"family","verdict":"too_recent",`
        + `"files":[{"path":"thumbs/lost_800.jpg","bytes":3,"doubt":"changed"}]}`,
      `{"kind":"summary","outcome":"clean","records":{"present":2},`
        + `"files":{"relative":2,"referenced":2},"families":{"too_recent":1}}`,
    ]
  })
}

test "one rule may apply to another's thumbnails, and a size that isn't a choice is a stray"
    with scenarios {
  files: List<Str> = [
    "a-huge.jpg", "a-small.jpg", "a-small.jpg.webp", "a.jpg", "b-large.jpg", "b-large.jpg.webp",
  ]
  with_shop(files, () => {
    rules: List<Str> = [
      `# Sizes, and a WebP copy of anything`,
      `{dir/}{name}.jpg -> {dir/}{name}-{size:small|large}.jpg`,
      `{dir/}{file} -> {dir/}{file}.webp`,
    ]
    write_file("rules", rules.join("\n"))
    run = survey_by("id,path\n1,a.jpg\n")
    expect run.exit_code == 0
    expect run.stdout.lines() == [
      `{"kind":"record","verdict":"present","path":"a.jpg","line":2,"id":"1"}`,
      `{"kind":"file","verdict":"thumbnail","path":"a-small.jpg","line":2,"id":"1"}`,
      `{"kind":"file","verdict":"thumbnail","path":"a-small.jpg.webp","line":2,"id":"1"}`,
      `{"kind":"file","verdict":"referenced","path":"a.jpg","line":2,"id":"1"}`,
      `{"kind":"family","verdict":"too_recent",`
        + `"files":[{"path":"a-huge.jpg","bytes":3,"doubt":"changed"}]}`,
      `{"kind":"family","verdict":"too_recent",`
        + `"files":[{"path":"b-large.jpg","bytes":3,"doubt":"changed"},`
        + `{"path":"b-large.jpg.webp","bytes":3,"doubt":"changed"}]}`,
      `{"kind":"summary","outcome":"clean","records":{"present":1},`
        + `"files":{"thumbnail":2,"referenced":1},"families":{"too_recent":2}}`,
    ]
  })
}

test "an export may have a byte-order mark, CR LF, quotes, blank lines and other columns"
    with scenarios {
  with_shop(["a,b.jpg", "c.jpg", "thumbs/c_200.jpg"], () => {
    run = survey_by("\u{feff}path,stars,id\r\n\"a,b.jpg\",5,r1\r\n\r\nc.jpg,4,r2\r\n", "--rows 2")
    expect run.exit_code == 0
    expect run.stdout.lines() == [
      `{"kind":"record","verdict":"present","path":"a,b.jpg","line":2,"id":"r1"}`,
      `{"kind":"record","verdict":"present","path":"c.jpg","line":4,"id":"r2"}`,
      `{"kind":"file","verdict":"referenced","path":"a,b.jpg","line":2,"id":"r1"}`,
      `{"kind":"file","verdict":"referenced","path":"c.jpg","line":4,"id":"r2"}`,
      `{"kind":"file","verdict":"thumbnail","path":"thumbs/c_200.jpg","line":4,"id":"r2"}`,
      `{"kind":"summary","outcome":"clean","records":{"present":2},`
        + `"files":{"referenced":2,"thumbnail":1},"families":{}}`,
    ]
  })
}

test "an export that's cut within its last row is refused, even if --rows fits" with scenarios {
  with_shop(["a.jpg", "b.jpg", "thumbs/a_200.jpg"], () => {
    run = survey_by("id,path\n1,a.jpg\n2,b.j", "--rows 2")
    expect run.exit_code == 2 and run.stdout == "" and run.stderr.contains("line break")
  })
}

test "two originals of one name are only a family if they share a thumbnail" with scenarios {
  with_shop(["a.jpg", "a.png", "b.jpg", "b.png", "thumbs/a_200.jpg"], () => {
    run = survey_by("id,path\n", "--rows 0")
    expect run.exit_code == 0
    expect run.stdout.lines() == [
      `{"kind":"family","verdict":"too_recent",`
        + `"files":[{"path":"a.jpg","bytes":3,"doubt":"changed"},`
        + `{"path":"a.png","bytes":3,"doubt":"changed"},`
        + `{"path":"thumbs/a_200.jpg","bytes":3,"doubt":"changed"}]}`,
      `{"kind":"family","verdict":"too_recent",`
        + `"files":[{"path":"b.jpg","bytes":3,"doubt":"changed"}]}`,
      `{"kind":"family","verdict":"too_recent",`
        + `"files":[{"path":"b.png","bytes":3,"doubt":"changed"}]}`,
      `{"kind":"summary","outcome":"clean","records":{},"files":{},"families":{"too_recent":3}}`,
    ]
  })
}

test "a prefix without :// doesn't make a record a URL" with scenarios {
  with_shop(["a.jpg", "b c.jpg", "thumbs/a_200.jpg", "thumbs/b c_200.jpg"], () => {
    run = survey_by("id,path\n1,local:a.jpg\n2,local:b%20c.jpg\n", "--prefix local:")
    expect run.exit_code == 1
    expect run.stdout.lines() == [
      `{"kind":"record","verdict":"present","path":"local:a.jpg","line":2,"id":"1"}`,
      `{"kind":"record","verdict":"missing_or_deleted","path":"local:b%20c.jpg","line":3,"id":"2"}`,
      `{"kind":"file","verdict":"referenced","path":"a.jpg","line":2,"id":"1"}`,
      `{"kind":"file","verdict":"lookalike","path":"b c.jpg","line":3,"id":"2"}`,
      `{"kind":"file","verdict":"thumbnail","path":"thumbs/a_200.jpg","line":2,"id":"1"}`,
      `{"kind":"file","verdict":"lookalike","path":"thumbs/b c_200.jpg","line":3,"id":"2"}`,
      `{"kind":"summary","outcome":"drifted","records":{"present":1,"missing_or_deleted":1},`
        + `"files":{"referenced":1,"lookalike":2,"thumbnail":1},"families":{}}`,
    ]
  })
}

test "a restore brings back a recorded thumbnail's relatives, and the files of a recorded folder"
    with scenarios {
  with_shop(["thumbs/a_200.jpg"], () => {
    hold(["a.png", "thumbs/a_800.jpg", "reviews/17/1.jpg", "reviews/170/1.jpg"])
    run = survey_by("id,path\n1,thumbs/a_200.jpg\n2,reviews/17\n", "--restore hold")
    expect run.exit_code == 1
    expect run.stdout.lines() == [
      `{"kind":"record","verdict":"present","path":"thumbs/a_200.jpg","line":2,"id":"1"}`,
      `{"kind":"record","verdict":"not_a_file","path":"reviews/17","line":3,"id":"2"}`,
      `{"kind":"file","verdict":"relative","path":"a.png","line":2,"id":"1"}`,
      `{"kind":"file","verdict":"lookalike","path":"reviews/17/1.jpg","line":3,"id":"2"}`,
      `{"kind":"file","verdict":"referenced","path":"thumbs/a_200.jpg","line":2,"id":"1"}`,
      `{"kind":"file","verdict":"relative","path":"thumbs/a_800.jpg","line":2,"id":"1"}`,
      `{"kind":"move","verdict":"restored","files":[{"path":"a.png","bytes":3},`
        + `{"path":"thumbs/a_800.jpg","bytes":3}]}`,
      `{"kind":"move","verdict":"restored","files":[{"path":"reviews/17/1.jpg","bytes":3}]}`,
      `{"kind":"move","verdict":"held","files":[{"path":"reviews/170/1.jpg","bytes":3}]}`,
      `{"kind":"summary","outcome":"drifted","records":{"present":1,"not_a_file":1},`
        + `"files":{"relative":2,"lookalike":1,"referenced":1},"families":{},`
        + `"moves":{"restored":2,"held":1},"bytes_moved":9}`,
    ]
  })
}
