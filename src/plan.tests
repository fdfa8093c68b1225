const sites = "site a\nsite b\nsite c\nsite d\ngateway a\n"
const square = "link a b 90%\nlink b c 90%\nlink c d 90%\nlink d a 90%\n"

fn edition_of(text: Str) -> Text { Plan(valley.parse(text)).edition() }

test "the order of the lines doesn't change the edition, even where paths tie" {
  expect edition_of((sites + square).lines().reversed().join("\n")) == edition_of(sites + square)
}

test "the edition changes with the tables, and not with notes or villages" {
  original = edition_of(sites + square)
  expect edition_of(sites + square + "note a Hello\nserves b Tal") == original
  expect edition_of(sites + square + each("link a c 90%", "gateway c", "site e")) != original
}
