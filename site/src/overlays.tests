import ./helpers { layers, on_theme }

test "a positioned backdrop lies behind its neighbors, and no further" {
  badge = `<b style="position:absolute;background:red">`
  expect layers("<p>a{badge}b</b></p><p>c")
    == ["position: absolute", "position: absolute; background: red", ""]
  expect layers(`<div style="position:relative">a<p style="position:relative">b` + badge)
    == ["", "position: absolute"]
  expect layers(`<p>a<b style="position:absolute">b</b><img hidden style="position:absolute">`)
    == ["", "position: absolute"]
}

test "a banner's heading is unknown over a picture that's positioned behind it" {
  source = """
    <div style="position:relative"><img src="night.jpg" style="position:absolute;inset:0">
    <h1 style="position:relative">a</h1></div>
    """
  expect on_theme(source, :light).status == :unknown
}
