import ./helpers { verdicts, white_on_page }

fn styled(css: Str) -> List<Text> { verdicts("<p style=\"{css}\">Hello</p>") }

// A color that a browser ignores changes nothing, and one that it takes counts.
test styled {
  "background:hsl(210,100,20);color:white"                 => [white_on_page]
  "background:rgb(0,20%,40%);color:white"                  => [white_on_page]
  "background:navy;background:hsl(210,100,20);color:white" => ["Passes, 16.00:1 / Passes, 16.00:1"]
  "background:hsl(210 100 20);color:white"                 => ["Passes, 12.60:1 / Passes, 12.60:1"]
  "color:#c00000;color:rgb(1,2)"                           => ["Passes, 6.47:1 / Below target, 2.74:1"]
  "color:rgb(var(--x))"                                    => ["Unknown / Unknown"]
}
