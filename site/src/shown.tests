import ./helpers { texts }

test "a run is the visible text between two tags" {
  expect texts("<p>one\n two <b>three</b> </p><p>&nbsp;<o:p>&#8203;</o:p></p>")
    == ["one two", "three"]
}

test "text that no reader sees isn't a run" {
  source = """
    <title>a</title><script>b</script><p hidden>c</p><p style="display:none"><b>d</b></p>
    <p style="visibility:hidden">e<b style="visibility:visible">f</b></p>
    <p style="font-size:0">g<b style="font-size:9pt">h</b></p>
    """
  expect texts(source) == ["f", "h"]
}

test "a video's fallback isn't a run, whatever its display" {
  expect texts("<video>Your browser can't play this.</video>a") == ["a"]
  expect texts(`<video style="display:block">Your browser can't play this.</video>a`) == ["a"]
}

test "ruby text is a run though the bracket before it has no end tag" {
  expect texts(`<ruby>A<rp>(<rt style="color:#ccc">a<rp>)</ruby>`) == ["A", "a"]
}
