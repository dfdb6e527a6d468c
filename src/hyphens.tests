// Hyphens in a transcription, followed through the guesses, the screens and the lexicon.
import ./driver { Driver }
import ./export

fn exported(user: Driver) -> Text { export.aligned_text(user.app.desk, 200) }

test "a hyphen that was transcribed is a boundary, and is shown once" {
  var user = driver.start("amika ami-ka")
  expect user.screen("bll \rmother\rLOC\r")
    .contains(" amika        ami-ka\n ami   -ka    ami    -ka\n mother-LOC   ?mother-?LOC\n")

  user.press("\r")
  expect exported(user).ends_with("Lexicon\nami  mother  ami ×2\n-ka  LOC     -ka ×2\n\n")
  expect not exported(user).contains("--")
  expect user.screen(".c").contains("-ka ‘LOC’: 2 confirmed uses, as -ka ×2\n")
  expect user.screen("r\x15DAT\r\r").contains(" mother-DAT   mother-DAT\n")
}
