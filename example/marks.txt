# Printed mark = spelling = spelling
photo = photos = illus = *
map = maps
obit. = obituary
note = n
