test "a system reads back as it was written" {
  text = "jade-planet-1-40_rose-moon-7/5-30_azure-moonlet-16-0"
  expect write(known(text)) == text
}

test "a system that the page couldn't have built is refused" {
  text = each(
    "",
    "azure-moon-1-40",
    "azure-planet-1-51",
    "azure-planet-17-40",
    "azure-planet-1-40_azure-moon-1-9",
    "azure-planet-1-40_rose-moonlet-1-9",
    "azure-planet-1-40_rose-moon-1-9_jade-moon-1-9_amber-moon-1-9_pearl-moonlet-1-9",
  )
  expect parse(text) is none
}
