import ./helpers { verdicts }

test "a <table> that's displayed as a block paints behind its caption, and still has columns" {
  table = `<table style="display:block;background:navy;color:white">`
  expect verdicts(table + "<caption>a") == ["Passes, 16.00:1 / Passes, 16.00:1"]
  expect verdicts(table + "<col bgcolor=white><td>a") == ["Unknown / Unknown"]
}
