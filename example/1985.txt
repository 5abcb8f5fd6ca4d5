Volume 1 (1985)
# Each issue starts again at page 1, so pages are cited as ISSUE:PAGE.

Abbott, John, 1820-1890, 1:3, 4, 4*; 2:12-4
Flood, 1936, 3:1-2 (map, illus.)
Gristmills, see Water
    mills
Smyth, Anne, 2:7
Water mills, 1:8. See also Flood, 1936;
    Dams
  - owners, 1:9, 10
