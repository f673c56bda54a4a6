test "text wraps at its spaces, and a word that can't wrap isn't cut off" {
  var page = Page { width: 200.0 }
  page.add_text("tine ".repeat(30), :body)
  expect page.width == 200.0 and page.body.size > 1

  page.add_text("軸".repeat(30), :body)
  expect page.width >= 30.0 * Style.body.size
}
