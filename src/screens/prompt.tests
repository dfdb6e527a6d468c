import /src/driver

test "a translation is typed below its sentence, and can be edited and undone" {
  var user = driver.start("ami su")
  expect user.screen("tMother drinks\r").contains(" ???   ???\n ‘Mother drinks’\n")
  expect user.screen("t\x1b[200~\rquickly.\r\x1b[201~\r").contains("‘Mother drinks quickly.’")
  expect user.screen("u").contains("‘Mother drinks’")
}
