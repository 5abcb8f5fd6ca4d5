pub const sample = """
  # Marks on pages
  photo = photos = illus
    = *
  map = maps
  obit. = obituary
  note = n

  """

pub fn list_of(text: Str) -> Marks {
  var mistakes = List<Mistake>()
  list = read("m", text, edit mistakes)
  expect mistakes == []
  list
}

fn mistakes_in(text: Str) -> List<Text> {
  var mistakes = List<Mistake>()
  _ = read("m", text, edit mistakes)
  mistakes.map(mistake => mistake.describe())
}

test "a spelling matches in any case, with or without a final period" {
  list = list_of("{sample}Front Cover = première page")
  expect list.find(each("photo", "PHOTOS", "Illus.", "*"))?.name == "photo"
  expect list.find(each("obit", "Obit.", "obituary."))?.name == "obit."
  expect list.find(each("front cover", "PREMIÈRE PAGE"))?.name == "Front Cover"
  expect list.find(each("", "sketch", "phot", "obit..", "front", "premiere page")) is none
}

test "a mark can be listed again, and keeps its place" {
  list = list_of("photo = Photo.\nmap\nphoto = illus = photo")
  expect list.find("illus") == list.find("photo")
  expect list.find("illus") is some(photo)
    and list.find("map") is some(map)
    and photo.rank < map.rank
}

test "a spelling is a star or words of letters" {
  bad = each(
    "fig 2",
    "(photo)",
    "a-b",
    "n.b.",
    "obit..",
    "obit .",
    "**",
    "* n",
    "†",
    ".",
    "\{map}",
    "a,",
  )
  expect mistakes_in("map\n{each(bad, "photo = {bad}", "  = {bad}")}")
    == ["m:2: \"{bad}\" isn't * or words of letters, so it can't be a mark"]
}

test "a spelling can't have the word see" {
  bad = each("see", "See.", "see photo", "Holy SEE")
  expect mistakes_in("photo = {bad}")
    == ["m:1: \"{bad}\" has the word \"see\", which begins a reference"]
  expect mistakes_in("seed = Tennessee") == []
}

test "a spelling can't belong to two marks" {
  again = each("Illus.", "Photo", "photo.")
  expect mistakes_in("photo = illus\n{each(again, "drawing = {again}")}")
    == ["m:2: \"{again}\" is already a spelling of \"photo\""]
}

expect mistakes_in("= photo") == ["m:1: there's no mark above this line"]

expect mistakes_in("photo =\nmap = = maps")
  == ["m:1: a spelling is missing", "m:2: a spelling is missing"]
